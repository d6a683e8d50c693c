// The words in which the claims state the rules. None of this is ever run.

import ./limits { Limit }

// Whether `order` has only indexes of a list of this size, and none twice. It needn't have them
// all.
pub spec fn is_selection(order: [Int], size: Int) -> Bool {
  (every item in order { 0 <= item < size }) and order.all_distinct(item => item)
}

// The category at each place of an order.
pub spec fn categories_in<Category: Key + Owned>(
  categories: [Category],
  order: [Int],
) -> [Category] {
  require every item in order { 0 <= item < categories.size }

  order.map(item => categories[item])
}

// Whether `order` fills the first `depth` places with different items, and meets the limits there.
pub spec fn meets<Category: Key + Owned>(
  categories: [Category],
  limits: [Limit<Category>],
  order: [Int],
  depth: Int,
) -> Bool {
  is_selection(order, categories.size)
    and 0 <= depth <= order.size
    and complies(categories_in(categories, order), limits, depth)
}

// Any list of indexes, for `any` and `every` to range over.
pub spec data Order { items: List<Int> }

// Whether any order meets the limits through `depth`, even one that doesn't keep a category's.
pub spec fn can_meet<Category: Key + Owned>(
  categories: [Category],
  limits: [Limit<Category>],
  depth: Int,
) -> Bool {
  any order: Order { meets(categories, limits, order.items, depth) }
}

// Whether `rival` is the same as `order` above `index`, and has a better item there.
pub spec fn is_closer(rival: [Int], order: [Int], index: Int) -> Bool {
  0 <= index < min(rival.size, order.size)
    and rival[..index] == order[..index]
    and rival[index] < order[index]
}

// Whether no order that meets the limits is closer to merit order than this one.
pub spec fn is_best_order<Category: Key + Owned>(
  categories: [Category],
  limits: [Limit<Category>],
  order: [Int],
  through: Int,
) -> Bool {
  every rival: Order {
    if meets(categories, limits, rival.items, through) {
      every index in 0..order.size { not is_closer(rival.items, order, index) }
    }
  }
}

// Whether this is a minimum that calls for more items by `depth` than its category has.
pub spec fn runs_short<Category: Key + Owned>(
  categories: [Category],
  limit: Limit<Category>,
  depth: Int,
) -> Bool {
  limit.calls_for(limit.category, count_in(categories, limit.category, categories.size), depth)
}

// Whether `order` holds only indexes of `categories`, and those of each category ascend.
pub spec fn is_stable<Category: Key + Owned>(categories: [Category], order: [Int]) -> Bool {
  (every item in order { 0 <= item < categories.size }) and every j in 0..order.size {
    every i in 0..j {
      if categories[order[i]] == categories[order[j]] { order[i] < order[j] }
    }
  }
}

// Whether every prefix of up to `through` items meets every limit.
pub spec fn complies<Category: Key + Owned>(
  categories: [Category],
  limits: [Limit<Category>],
  through: Int,
) -> Bool {
  every limit in limits { holds(categories, limit, through) }
}

pub spec fn holds<Category: Key + Owned>(
  categories: [Category],
  limit: Limit<Category>,
  through: Int,
) -> Bool {
  every depth in 0..through + 1 { holds_at(categories, limit, depth) }
}

pub spec fn holds_at<Category: Key + Owned>(
  categories: [Category],
  limit: Limit<Category>,
  depth: Int,
) -> Bool {
  limit.is_met(count_in(categories, limit.category, depth), depth)
}

// How many of the first `depth` items are in the category.
pub spec fn count_in<Category: Key + Owned>(
  categories: [Category],
  category: Category,
  depth: Int,
) -> Int {
  opaque

  claim 0 <= result <= max(depth, 0)

  categories[..depth.clamp(0, categories.size)].count(other => other == category)
}

// How many items of its own category are better than this one.
pub spec fn rank_of<Category: Key + Owned>(categories: [Category], item: Int) -> Int {
  require 0 <= item < categories.size

  count_in(categories, categories[item], item)
}

proof fn count_never_falls<Category: Key + Owned>(
  categories: [Category],
  category: Category,
  depth: Int,
  deeper: Int,
) {
  about count_in(categories, category, depth), count_in(categories, category, deeper)
  claim if depth <= deeper {
    count_in(categories, category, depth) <= count_in(categories, category, deeper)
  }

  claim if 0 <= depth < categories.size and deeper == depth + 1 {
    count_in(categories, category, deeper)
      == count_in(categories, category, depth) + Int(categories[depth] == category)
  }
}
