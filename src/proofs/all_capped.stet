// Why the maximums that are named for `:all_capped` are enough to refuse the list, and each needed.

import ../blame { is_first_shut, names_barring_maximums }
import ../limits { Limit }
import ../rules {
  Lineup, Order, bars_what_is_left, can_hold, can_meet, categories_in, complies, count_in,
  has_spare_category, holds_at, is_all_capped, meets, rank_of, runs_short,
}
import ../windows { Window, are_windows_for }
import ./counting {
  count_against_best, count_at_most, each_place_is_one_turn, has_turn, has_turn_between,
  item_with_rank,
}
import ./fitting { has_opened, is_underbooked, window_at }

// Whether `named` has one maximum for each category that has a shut window, barring the first such.
spec fn bars_first_shut<Category: Key + Owned>(
  categories: [Category],
  windows: [Window],
  depth: Int,
  named: [Limit<Category>],
) -> Bool {
  named.all_distinct(limit => limit.category)
    and (every limit in named {
      any item, category in categories {
        is_first_shut(categories, windows, depth, item)
          and limit.bars(category, rank_of(categories, item), depth)
      }
    })
    and every item, category in categories {
      if is_first_shut(categories, windows, depth, item) {
        any limit in named { limit.bars(category, rank_of(categories, item), depth) }
      }
    }
}

pub proof fn maximums_are_right<Category: Key + Owned>(
  categories: [Category],
  limits: [Limit<Category>],
  covered: Int,
  windows: [Window],
  depth: Int,
  indexes: [Size],
  named: [Limit<Category>],
) {
  require are_windows_for(categories, limits, covered, windows), 1 <= depth <= covered
  require is_underbooked(windows, depth), can_meet(categories, limits, depth - 1)
  require names_barring_maximums(categories, windows, depth, indexes)
  require named.size == indexes.size, every i, index in indexes { limits.get(index) == named[i] }
  claim is_all_capped(categories, limits, named, depth)

  prove every order: Order { not meets(categories, named, order.items, depth) } by {
    maximums_are_enough(categories, windows, depth, named, order.items)
  }

  prove every order: Order {
    if meets(categories, limits, order.items, depth - 1) {
      bars_what_is_left(categories, categories_in(categories, order.items), named, depth)
    }
  } by {
    all_open_items_had_turns(categories, limits, covered, windows, depth, order.items)
    first_shut_is_next(categories, windows, depth, named, categories_in(categories, order.items))
  }

  prove every order: Order {
    every i in 0..named.size {
      if meets(categories, limits, order.items, depth - 1) {
        can_meet(categories, named.without(i), depth)
      }
    }
  } by {
    maximum_is_needed(categories, depth, named, order.items, i)
  }
}

proof fn all_open_items_had_turns<Category: Key + Owned>(
  categories: [Category],
  limits: [Limit<Category>],
  covered: Int,
  windows: [Window],
  depth: Int,
  order: [Int],
) {
  require are_windows_for(categories, limits, covered, windows), 1 <= depth <= covered
  require is_underbooked(windows, depth), meets(categories, limits, order, depth - 1)
  claim every item in 0..windows.size {
    has_turn(categories, categories_in(categories, order), item, depth - 1)
      == has_opened(windows, item, depth)
  }

  shown = categories_in(categories, order)
  each_place_is_one_turn(categories, order, 0, depth - 1)
  count_at_most(
    windows.size,
    item => has_turn_between(categories, shown, item, 0, depth - 1),
    item => has_opened(windows, item, depth),
  )
}

proof fn first_shut_is_next<Category: Key + Owned>(
  categories: [Category],
  windows: [Window],
  depth: Int,
  named: [Limit<Category>],
  shown: [Category],
) {
  require windows.size == categories.size, bars_first_shut(categories, windows, depth, named)
  require every item in 0..windows.size {
    has_turn(categories, shown, item, depth - 1) == has_opened(windows, item, depth)
  }

  claim bars_what_is_left(categories, shown, named, depth)

  prove every item, category in categories {
    if is_first_shut(categories, windows, depth, item) {
      rank_of(categories, item) == count_in(shown, category, depth - 1)
        and rank_of(categories, item) < count_in(categories, category, item + 1)
    }
  } by {
    next = item_with_rank(categories, category, count_in(shown, category, depth - 1), item + 1)
    prove not has_opened(windows, next, depth)
  }

  prove every category in categories {
    if count_in(shown, category, depth - 1) < count_in(categories, category, categories.size) {
      any limit in named { limit.category == category }
    }
  } by {
    next =
      item_with_rank(categories, category, count_in(shown, category, depth - 1), categories.size)
    prove every better in 0..next {
      if categories[better] == category {
        rank_of(categories, better) < count_in(categories, category, better + 1)
      }
    }

    prove is_first_shut(categories, windows, depth, next)
  }
}

proof fn maximums_are_enough<Category: Key + Owned>(
  categories: [Category],
  windows: [Window],
  depth: Int,
  named: [Limit<Category>],
  order: [Int],
) {
  require windows.size == categories.size, bars_first_shut(categories, windows, depth, named)
  require meets(categories, named, order, depth)
  claim not is_underbooked(windows, depth)

  shown = categories_in(categories, order)
  prove every limit in named { holds_at(shown, limit, depth) }
  prove every item in 0..windows.size {
    if has_turn(categories, shown, item, depth) { has_opened(windows, item, depth) }
  }

  each_place_is_one_turn(categories, order, 0, depth)
}

// Without a category's maximum, any item that it has left can fill the last place.
proof fn maximum_is_needed<Category: Key + Owned>(
  categories: [Category],
  depth: Int,
  named: [Limit<Category>],
  order: [Int],
  index: Int,
) {
  require 0 <= index < named.size, meets(categories, named, order, depth - 1)
  require bars_what_is_left(categories, categories_in(categories, order), named, depth)
  claim can_meet(categories, named.without(index), depth)

  (category, above) = (named[index].category, order[..depth - 1])
  count_against_best(categories, category, order, depth - 1, categories.size)
  next = range_list(0, categories.size)
      .find_where(item => categories[item] == category and not above.has(item))
    else never
  longer = Order { items: above + [next] }
  prove categories_in(categories, longer.items)
    == categories_in(categories, order)[..depth - 1] + [category]
  unlimited_can_follow(categories_in(categories, order), named.without(index), category, depth)
}

proof fn unlimited_can_follow<Category: Key + Owned>(
  shown: [Category],
  limits: [Limit<Category>],
  spare: Category,
  depth: Int,
) {
  require 1 <= depth <= shown.size + 1, complies(shown, limits, depth - 1)
  require every limit in limits {
    limit.category != spare
      and not limit.calls_for(limit.category, count_in(shown, limit.category, depth - 1), depth)
  }

  claim complies(shown[..depth - 1] + [spare], limits, depth)
}

// If nothing is late where every item is barred, an item that has no limit would have done.
pub proof fn all_capped_is_no_conflict<Category: Key + Owned>(
  categories: [Category],
  limits: [Limit<Category>],
  covered: Int,
  windows: [Window],
  depth: Int,
) {
  require are_windows_for(categories, limits, covered, windows), 1 <= depth <= covered
  require is_underbooked(windows, depth), can_meet(categories, limits, depth - 1)
  require every window in windows {
    if window.is_due(depth) { window.earliest <= depth }
  }

  require every limit in limits { not runs_short(categories, limit, depth) }
  claim if has_spare_category(limits) { can_hold(limits, depth) }

  prove every order: Order {
    every spare: Category {
      if meets(categories, limits, order.items, depth - 1)
          and (every limit in limits { limit.category != spare }) {
        can_hold(limits, depth)
      }
    }
  } by {
    shown = categories_in(categories, order.items)
    all_open_items_had_turns(categories, limits, covered, windows, depth, order.items)
    prove every limit in limits {
      not limit.calls_for(limit.category, count_in(shown, limit.category, depth - 1), depth)
    } by {
      next = item_with_rank(
        categories,
        limit.category,
        count_in(shown, limit.category, depth - 1),
        categories.size,
      )
      window_at(categories, limits, covered, windows, next, depth)
    }

    unlimited_can_follow(shown, limits, spare, depth)
    prove Lineup<Category> { shown: shown[..depth - 1] + [spare] }.meets(limits, depth)
  }
}
