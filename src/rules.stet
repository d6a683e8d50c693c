// The words in which the claims state the rules. None of this is ever run.

import ./limits { Limit, Share }

// The last covered depth, which the whole package calls `covered`. It's the caller's `through` or
// the end of the list, whichever comes first.
pub spec fn covered_depth(through: Size?, size: Int) -> Int { min(through else size, size) }

// Whether `order` has only indexes of a list of this size, and none twice. It needn't have them
// all.
pub spec fn is_selection(order: [Int], size: Int) -> Bool {
  (every item in order { 0 <= item < size }) and order.all_distinct(item => item)
}

// The category at each place of an order.
pub spec fn categories_in<Category: Key + Owned>(
  categories: [Category],
  order: [Int],
) -> [Category] {
  require every item in order { 0 <= item < categories.size }

  order.map(item => categories[item])
}

// Whether `order` fills the first `depth` places with different items, and meets the limits there.
pub spec fn meets<Category: Key + Owned>(
  categories: [Category],
  limits: [Limit<Category>],
  order: [Int],
  depth: Int,
) -> Bool {
  is_selection(order, categories.size)
    and 0 <= depth <= order.size
    and complies(categories_in(categories, order), limits, depth)
}

// Any list of indexes, for `any` and `every` to range over.
pub spec data Order { items: List<Int> }

// Whether any order meets the limits through `depth`, even one that doesn't keep a category's.
pub spec fn can_meet<Category: Key + Owned>(
  categories: [Category],
  limits: [Limit<Category>],
  depth: Int,
) -> Bool {
  any order: Order { meets(categories, limits, order.items, depth) }
}

// Whether `rival` is the same as `order` above `index`, and has a better item there.
pub spec fn is_closer(rival: [Int], order: [Int], index: Int) -> Bool {
  0 <= index < min(rival.size, order.size)
    and rival[..index] == order[..index]
    and rival[index] < order[index]
}

// Whether no order that meets the limits is closer to merit order than this one.
pub spec fn is_best_order<Category: Key + Owned>(
  categories: [Category],
  limits: [Limit<Category>],
  order: [Int],
  covered: Int,
) -> Bool {
  every rival: Order {
    if meets(categories, limits, rival.items, covered) {
      every index in 0..order.size { not is_closer(rival.items, order, index) }
    }
  }
}

// Whether `order` has every item once, and breaks a limit only where a best effort may.
pub spec fn does_what_it_can<Category: Key + Owned>(
  categories: [Category],
  limits: [Limit<Category>],
  order: [Int],
  covered: Int,
) -> Bool {
  is_selection(order, categories.size)
    and order.size == categories.size
    and covered <= order.size
    and is_short_only_when_out(categories, categories_in(categories, order), limits, covered)
    and is_over_only_when_forced(categories, limits, order, covered)
}

// Whether a minimum is missed only where every item of its category has already been shown.
pub spec fn is_short_only_when_out<Category: Key + Owned>(
  categories: [Category],
  shown: [Category],
  limits: [Limit<Category>],
  covered: Int,
) -> Bool {
  every limit in limits {
    every depth in 0..covered + 1 {
      if limit.bound is :minimum and not holds_at(shown, limit, depth) {
        count_in(shown, limit.category, depth)
          == count_in(categories, limit.category, categories.size)
      }
    }
  }
}

// Whether an item goes over a maximum only when every remaining item would.
pub spec fn is_over_only_when_forced<Category: Key + Owned>(
  categories: [Category],
  limits: [Limit<Category>],
  order: [Int],
  covered: Int,
) -> Bool {
  require is_selection(order, categories.size), covered <= order.size

  shown = categories_in(categories, order)
  every index in 0..covered {
    if is_barred_after_shown(shown, limits, shown[index], index + 1) {
      every item, category in categories {
        order[..index].has(item) or is_barred_after_shown(shown, limits, category, index + 1)
      }
    }
  }
}

// Whether the category would be over a maximum if it had this place, after those shown above it.
pub spec fn is_barred_after_shown<Category: Key + Owned>(
  shown: [Category],
  limits: [Limit<Category>],
  category: Category,
  place: Int,
) -> Bool {
  any limit in limits {
    limit.bars(category, count_in(shown, category, place - 1), place)
  }
}

// Whether the item at `index` has a place that it's barred from.
pub spec fn is_shown_though_barred<Category: Key + Owned>(
  shown: [Category],
  limits: [Limit<Category>],
  covered: Int,
  index: Int,
) -> Bool {
  0 <= index < min(covered, shown.size)
    and is_barred_after_shown(shown, limits, shown[index], index + 1)
}

// Whether each place that goes over a maximum has the best of the remaining items that would have
// room soonest.
pub spec fn favors_soonest_room<Category: Key + Owned>(
  categories: [Category],
  limits: [Limit<Category>],
  order: [Int],
  covered: Int,
) -> Bool {
  if not is_selection(order, categories.size) { return false }
  shown = categories_in(categories, order)
  every index, chosen in order {
    every item, category in categories {
      if is_shown_though_barred(shown, limits, covered, index) and not order[..index].has(item) {
        not has_room_sooner(shown, limits, index, category, shown[index])
          and (chosen <= item or has_room_sooner(shown, limits, index, shown[index], category))
      }
    }
  }
}

// Whether there's a depth, however far down, with room for another item of `category` but not of
// `other`, besides those that they have in the first `size`. An Int wouldn't reach far enough, but
// a share that isn't zero has room for a whole list within an i128.
pub spec fn has_room_sooner<Category: Key + Owned>(
  shown: [Category],
  limits: [Limit<Category>],
  size: Int,
  category: Category,
  other: Category,
) -> Bool {
  any depth: i128 {
    depth >= 1
      and has_room_at(limits, category, count_in(shown, category, size), depth)
      and not has_room_at(limits, other, count_in(shown, other, size), depth)
  }
}

// Whether a category that has `count` items would be within all its maximums with one more.
pub spec fn has_room_at<Category: Key + Owned>(
  limits: [Limit<Category>],
  category: Category,
  count: Int,
  depth: Int,
) -> Bool {
  opaque

  every limit in limits { not limit.bars(category, count, depth) }
}

// Whether no order that does what it can is closer to merit order than this one, except at a place
// that goes over a maximum, which `favors_soonest_room` decides.
pub spec fn is_best_effort<Category: Key + Owned>(
  categories: [Category],
  limits: [Limit<Category>],
  order: [Int],
  covered: Int,
) -> Bool {
  is_selection(order, categories.size) and every rival: Order {
    if does_what_it_can(categories, limits, rival.items, covered) {
      every index in 0..order.size {
        is_shown_though_barred(categories_in(categories, order), limits, covered, index)
          or not is_closer(rival.items, order, index)
      }
    }
  }
}

// Whether this is the best of the items that aren't `above`.
pub spec fn is_best_left(above: [Int], item: Int) -> Bool {
  not above.has(item) and every better in 0..item { above.has(better) }
}

// Whether `limit`, at `depth`, is the reason that `item` came next after those `above`.
pub spec fn is_behind_promotion<Category: Key + Owned>(
  categories: [Category],
  limits: [Limit<Category>],
  above: [Int],
  item: Int,
  limit: Limit<Category>,
  depth: Int,
) -> Bool {
  if not (0 <= item < categories.size and limits.has(limit)) { return false }
  place = above.size + 1
  if every better in 0..item {
    above.has(better) or is_barred_after_better(categories, limits, better, place)
  } {
    // It's a maximum that bars the best remaining item from this place.
    depth == place and any best in 0..item {
      is_best_left(above, best) and limit.bars(categories[best], rank_of(categories, best), place)
    }
  } else {
    // It's a minimum that calls for the item by `depth`, and none calls for it earlier.
    rank = rank_of(categories, item)
    depth >= place
      and limit.calls_for(categories[item], rank, depth)
      and every other in limits { not other.calls_for(categories[item], rank, depth - 1) }
  }
}

// Whether the item would be over a maximum if it had this place, after the better ones of its
// category. Unlike `is_barred_after_shown`, this doesn't depend on any order.
pub spec fn is_barred_after_better<Category: Key + Owned>(
  categories: [Category],
  limits: [Limit<Category>],
  item: Int,
  place: Int,
) -> Bool {
  require 0 <= item < categories.size

  any limit in limits {
    limit.bars(categories[item], rank_of(categories, item), place)
  }
}

// Whether this is a minimum that calls for more items by `depth` than its category has.
pub spec fn runs_short<Category: Key + Owned>(
  categories: [Category],
  limit: Limit<Category>,
  depth: Int,
) -> Bool {
  limit.calls_for(limit.category, count_in(categories, limit.category, categories.size), depth)
}

// Whether the `named` maximums refuse the list at `depth` by themselves, and it takes them all.
pub spec fn is_all_capped<Category: Key + Owned>(
  categories: [Category],
  limits: [Limit<Category>],
  named: [Limit<Category>],
  depth: Int,
) -> Bool {
  opaque

  not can_meet(categories, named, depth)
    and (every index in 0..named.size { can_meet(categories, named.without(index), depth) })
    and every order: Order {
      if meets(categories, limits, order.items, depth - 1) {
        bars_what_is_left(categories, categories_in(categories, order.items), named, depth)
      }
    }
}

// Whether `named` has just one maximum for each category that has items left for the place at
// `depth`, and that category's next item would break it.
pub spec fn bars_what_is_left<Category: Key + Owned>(
  categories: [Category],
  shown: [Category],
  named: [Limit<Category>],
  depth: Int,
) -> Bool {
  named.all_distinct(limit => limit.category)
    and (every limit in named {
      count = count_in(shown, limit.category, depth - 1)
      count < count_in(categories, limit.category, categories.size)
        and limit.bars(limit.category, count, depth)
    })
    and every category in categories {
      if count_in(shown, category, depth - 1) < count_in(categories, category, categories.size) {
        any limit in named { limit.category == category }
      }
    }
}

// Whether the `named` limits can't all hold through `depth`, but could without any one of them.
pub spec fn is_conflict<Category: Key + Owned>(
  limits: [Limit<Category>],
  named: [Limit<Category>],
  depth: Int,
) -> Bool {
  opaque

  not can_hold(named, depth)
    and if has_spare_category(limits) {
      every index in 0..named.size { can_hold(named.without(index), depth) }
    }
}

// Whether `named` has some of the limits, in the order that they were given.
pub spec fn are_some_of<Category: Key + Owned>(
  named: [Limit<Category>],
  limits: [Limit<Category>],
) -> Bool {
  any indexes: Order { are_at(named, limits, indexes.items) }
}

pub spec fn are_at<Category: Key + Owned>(
  named: [Limit<Category>],
  limits: [Limit<Category>],
  indexes: [Int],
) -> Bool {
  named.size == indexes.size and every i, index in indexes {
    limits.get(index) == named[i] and (i == 0 or indexes[i - 1] < index)
  }
}

// A category for each place, as if there were no end to any category's items.
pub spec data Lineup<Category: Key + Owned> { shown: List<Category> }

pub spec fn Lineup.meets(self, limits: [Limit<Category>], depth: Int) -> Bool {
  @shown.size == depth and complies(@shown, limits, depth)
}

// Whether the limits can hold through `depth`, given plenty of items of every category.
pub spec fn can_hold<Category: Key + Owned>(limits: [Limit<Category>], depth: Int) -> Bool {
  any lineup: Lineup<Category> { lineup.meets(limits, depth) }
}

// Whether some category has no limit, as one always does if they're numbers or text.
pub spec fn has_spare_category<Category: Key + Owned>(limits: [Limit<Category>]) -> Bool {
  any spare: Category {
    every limit in limits { limit.category != spare }
  }
}

// The limits that a call answers to. Without a general cap, they're just the given ones.
pub spec fn limits_in_force<Category: Key + Owned>(
  categories: [Category],
  limits: [Limit<Category>],
  general_cap: Share?,
) -> [Limit<Category>] {
  claim if general_cap is some(share) {
    adds_only_caps(result, limits, share)
      and (every limit in limits { has_maximum(result, limit.category) })
      and every category in categories { has_maximum(result, category) }
  } else {
    result == limits
  }

  share = general_cap else return limits
  with_caps(with_caps(limits, limits.map(limit => limit.category), share), categories, share)
}

// The limits, and then a cap on each of these categories that has no maximum, as they first appear.
pub spec fn with_caps<Category: Key + Owned>(
  limits: [Limit<Category>],
  categories: [Category],
  share: Share,
) -> [Limit<Category>] {
  claim adds_only_caps(result, limits, share)
  claim every category in categories { has_maximum(result, category) }

  last = categories.last() else return limits
  before = with_caps(limits, categories[..categories.size - 1], share)
  if has_maximum(before, last) { before } else { before + [cap_on(last, share)] }
}

// Whether `all` is the limits and then only caps, none on a category that already has a maximum.
pub spec fn adds_only_caps<Category: Key + Owned>(
  all: [Limit<Category>],
  limits: [Limit<Category>],
  share: Share,
) -> Bool {
  all.size >= limits.size
    and (every index, limit in limits { all[index] == limit })
    and every index in limits.size..all.size {
      all[index] == cap_on(all[index].category, share)
        and every earlier in 0..index { not is_maximum_on(all[earlier], all[index].category) }
    }
}

pub spec fn cap_on<Category: Key + Owned>(category: Category, share: Share) -> Limit<Category> {
  Limit { category, bound: :maximum, share, rounding: :up }
}

pub spec fn has_maximum<Category: Key + Owned>(
  limits: [Limit<Category>],
  category: Category,
) -> Bool {
  any limit in limits { is_maximum_on(limit, category) }
}

pub spec fn is_maximum_on<Category: Key + Owned>(
  limit: Limit<Category>,
  category: Category,
) -> Bool {
  limit.category == category and limit.bound is :maximum
}

// Whether `order` holds only indexes of `categories`, and those of each category ascend.
pub spec fn is_stable<Category: Key + Owned>(categories: [Category], order: [Int]) -> Bool {
  (every item in order { 0 <= item < categories.size }) and every j in 0..order.size {
    every i in 0..j {
      if categories[order[i]] == categories[order[j]] { order[i] < order[j] }
    }
  }
}

// Whether every prefix of up to `last_depth` items meets every limit.
pub spec fn complies<Category: Key + Owned>(
  categories: [Category],
  limits: [Limit<Category>],
  last_depth: Int,
) -> Bool {
  every limit in limits { holds(categories, limit, last_depth) }
}

pub spec fn holds<Category: Key + Owned>(
  categories: [Category],
  limit: Limit<Category>,
  last_depth: Int,
) -> Bool {
  every depth in 0..last_depth + 1 { holds_at(categories, limit, depth) }
}

pub spec fn holds_at<Category: Key + Owned>(
  categories: [Category],
  limit: Limit<Category>,
  depth: Int,
) -> Bool {
  limit.is_met(count_in(categories, limit.category, depth), depth)
}

// How many items the limit is short or over by in the first `depth`.
pub spec fn missed_at<Category: Key + Owned>(
  categories: [Category],
  limit: Limit<Category>,
  depth: Int,
) -> Int {
  limit.missed_by(count_in(categories, limit.category, depth), depth)
}

// How many of the depths above `end` the limit is broken at.
pub spec fn count_broken<Category: Key + Owned>(
  categories: [Category],
  limit: Limit<Category>,
  end: Int,
) -> Int {
  range_list(0, end).count(depth => not holds_at(categories, limit, depth))
}

// How many of the first `depth` items are in the category.
pub spec fn count_in<Category: Key + Owned>(
  categories: [Category],
  category: Category,
  depth: Int,
) -> Int {
  opaque

  claim 0 <= result <= max(depth, 0)

  categories[..depth.clamp(0, categories.size)].count(other => other == category)
}

// How many items of its own category are better than this one.
pub spec fn rank_of<Category: Key + Owned>(categories: [Category], item: Int) -> Int {
  require 0 <= item < categories.size

  count_in(categories, categories[item], item)
}

proof fn count_never_falls<Category: Key + Owned>(
  categories: [Category],
  category: Category,
  depth: Int,
  deeper: Int,
) {
  about count_in(categories, category, depth), count_in(categories, category, deeper)
  claim if depth <= deeper {
    count_in(categories, category, depth) <= count_in(categories, category, deeper)
  }

  claim if 0 <= depth < categories.size and deeper == depth + 1 {
    count_in(categories, category, deeper)
      == count_in(categories, category, depth) + Int(categories[depth] == category)
  }
}
