// Checks an order against the rules themselves, without trusting how it was made.

import ./limits { Limit }
import ./rules { complies, count_in, holds, holds_at, is_stable }

// Whether every prefix of up to `covered` items meets every limit.
//
// Between two of a category's items its count stands still and its quotas only grow, so it's enough
// to test a limit just before and after each of them, and at the end.
pub fn meets_limits<Category: Key + Copy + Owned>(
  categories: [Category],
  limits: [Limit<Category>],
  covered: Size,
) -> Bool {
  require covered <= categories.size
  claim result == complies(categories, limits, covered)

  limits_on = limits.group_by(limit => limit.category)
  var counts = Map<Category, Int>()
  for depth in 0..covered {
    invariant every other: Category {
      (counts.get(other) else 0) == count_in(categories, other, depth)
    }

    invariant every limit in limits { holds_so_far(categories, limit, depth) }

    category = categories[depth]
    count = counts.get(category) else 0
    if limits_on.get(category) is some(own)
        and not own.all(
          limit => limit.allows(count, depth) and limit.allows(count + 1, depth + 1)
        ) {
      prove any limit in limits {
        not holds_at(categories, limit, depth) or not holds_at(categories, limit, depth + 1)
      }

      return false
    }

    // The limits that were just tested are all of this category's.
    prove every limit in limits {
      if limit.category == category {
        limit.is_met(count, depth) and limit.is_met(count + 1, depth + 1)
      }
    }

    prove every limit in limits { holds_so_far(categories, limit, depth + 1) } by {
      one_item_deeper(categories, limit, depth)
    }

    counts[category] = count + 1
  }

  prove every limit in limits {
    holds_at(categories, limit, covered) == limit.is_met(counts.get(limit.category) else 0, covered)
  }

  limits.all(limit => limit.allows(counts.get(limit.category) else 0, covered))
}

// Whether `order` holds only indexes of `categories`, and those of each category ascend.
pub fn keeps_category_order<Category: Key + Copy + Owned>(
  categories: [Category],
  order: [Int],
) -> Bool {
  claim result == is_stable(categories, order)

  var last_seen = Map<Category, Int>()
  for index, item in order {
    invariant every i in 0..index {
      last_seen.get(categories[order[i]]) is some(last) and order[i] <= last
    }

    invariant every other, last in last_seen {
      any i in 0..index { order[i] == last and categories[last] == other }
    }

    category = categories.get(item) else return false
    if last_seen.get(category) is some(last) and last >= item { return false }
    last_seen[category] = item
  }

  true
}

// A minimum that broke since its category's last item hasn't been noticed yet, but is still broken.
spec fn holds_so_far<Category: Key + Owned>(
  categories: [Category],
  limit: Limit<Category>,
  depth: Int,
) -> Bool {
  if limit.bound is :maximum or holds_at(categories, limit, depth) {
    holds(categories, limit, depth)
  }
}

proof fn one_item_deeper<Category: Key + Owned>(
  categories: [Category],
  limit: Limit<Category>,
  depth: Int,
) {
  require 0 <= depth < categories.size, holds_so_far(categories, limit, depth)
  require if limit.category == categories[depth] {
    holds_at(categories, limit, depth) and holds_at(categories, limit, depth + 1)
  }

  claim holds_so_far(categories, limit, depth + 1)
}
