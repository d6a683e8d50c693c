// Drops exact repeats of a limit, since each limit costs a pass over its category's items.

import ./limits { Limit }
import ./rules { Order, are_at }

// Ties between limits go to the one that's listed first, so a later copy would never be named.
pub fn without_repeats<Category: Key + Copy + Owned>(
  limits: [Limit<Category>],
) -> List<Limit<Category>> {
  claim are_first_copies(result, limits) and result.all_distinct(limit => limit)

  var seen = Set<Limit<Category>>(), distinct = List<Limit<Category>>()
  spec var indexes: List<Int> = []
  for index, limit in limits {
    invariant every other: Limit<Category> { seen.has(other) == distinct.has(other) }
    invariant distinct.all_distinct(other => other)
    invariant are_first_copies_at(distinct, limits[..index], indexes)

    if seen.add(limit) {
      distinct.push(limit)
      spec indexes = indexes + [index]
    }
  }

  distinct
}

// Whether `distinct` has the first copy of each of the limits, in the order that they were given.
pub spec fn are_first_copies<Category: Key + Owned>(
  distinct: [Limit<Category>],
  limits: [Limit<Category>],
) -> Bool {
  opaque

  any indexes: Order { are_first_copies_at(distinct, limits, indexes.items) }
}

pub spec fn are_first_copies_at<Category: Key + Owned>(
  distinct: [Limit<Category>],
  limits: [Limit<Category>],
  indexes: [Int],
) -> Bool {
  are_at(distinct, limits, indexes) and every index, limit in limits {
    any i, kept in distinct { kept == limit and indexes[i] <= index }
  }
}
