// Why windows can stand in for limits. An order that keeps to the windows meets the limits, and if
// any order meets the limits, no run of places has too many windows or too few.

import ../limits { Limit }
import ../rules {
  Lineup, Order, can_hold, can_meet, categories_in, complies, holds_at, is_selection, meets,
  rank_of, runs_short,
}
import ../windows { Window, are_windows_for }
import ./counting {
  count_against_best, count_at_most, count_selected, each_place_is_one_turn,
  each_place_is_one_turn_at_most, has_turn, has_turn_between, never_more_than_supply,
}

// Whether `order` fills the first `depth` places, with no item early and none late.
pub spec fn keeps_windows(windows: [Window], order: [Int], depth: Int) -> Bool {
  keeps_deadlines(windows, order, depth)
    and every index in 0..depth { windows[order[index]].earliest <= index + 1 }
}

// Whether `order` fills the first `depth` places, with no item late.
pub spec fn keeps_deadlines(windows: [Window], order: [Int], depth: Int) -> Bool {
  is_selection(order, windows.size) and 0 <= depth <= order.size and every item, window in windows {
    if window.is_due(depth) {
      any index in 0..window.latest { order[index] == item }
    }
  }
}

pub spec fn has_opened(windows: [Window], item: Int, place: Int) -> Bool {
  0 <= item < windows.size and windows[item].earliest <= place
}

// Whether the limits confine the item to the places from `start` through `depth`.
pub spec fn is_inside(windows: [Window], item: Int, start: Int, depth: Int) -> Bool {
  0 <= item < windows.size and windows[item].earliest >= start and windows[item].is_due(depth)
}

pub spec fn count_inside(windows: [Window], start: Int, depth: Int) -> Int {
  range_list(0, windows.size).count(item => is_inside(windows, item, start, depth))
}

// Whether more items are confined to a run of places than it can take. The run may be empty.
pub spec fn is_overbooked(windows: [Window], start: Int, depth: Int) -> Bool {
  1 <= start <= depth + 1 and count_inside(windows, start, depth) > depth - start + 1
}

// Whether too few windows have opened to fill the first `depth` places.
pub spec fn is_underbooked(windows: [Window], depth: Int) -> Bool {
  range_list(0, windows.size).count(item => has_opened(windows, item, depth)) < depth
}

pub spec fn are_in_list(windows: [Window]) -> Bool {
  every window in windows { window.is_within(windows.size, windows.size) }
}

// Whether no run of places has too many windows, and the covered places don't have too few.
pub spec fn can_fit(windows: [Window], covered: Int) -> Bool {
  is_never_overbooked(windows)
    and every depth in 0..covered + 1 { not is_underbooked(windows, depth) }
}

pub spec fn is_never_overbooked(windows: [Window]) -> Bool {
  are_in_list(windows) and every depth in 0..windows.size + 1 {
    every start in 1..depth + 2 { not is_overbooked(windows, start, depth) }
  }
}

// Whether every item that's open for the next place has been placed already.
pub spec fn is_stuck(windows: [Window], order: [Int]) -> Bool {
  every item in 0..windows.size {
    if has_opened(windows, item, order.size + 1) { order.has(item) }
  }
}

pub proof fn stuck_is_underbooked(windows: [Window], order: [Int]) {
  require is_selection(order, windows.size), is_stuck(windows, order)
  claim is_underbooked(windows, order.size + 1)

  count_selected(order, windows.size)
}

// What a window says about one depth.
pub proof fn window_at<Category: Key + Owned>(
  categories: [Category],
  limits: [Limit<Category>],
  covered: Int,
  windows: [Window],
  item: Int,
  depth: Int,
) {
  spec rank = rank_of(categories, item)

  require are_windows_for(categories, limits, covered, windows)
  require 0 <= item < windows.size, 0 <= depth <= covered

  claim windows[item].is_due(depth)
    == any limit in limits { limit.calls_for(categories[item], rank, depth) }
  claim if depth >= 1 {
    (windows[item].earliest > depth)
      == any limit in limits { limit.bars(categories[item], rank, depth) }
  }
}

pub proof fn windows_are_enough<Category: Key + Owned>(
  categories: [Category],
  limits: [Limit<Category>],
  covered: Int,
  windows: [Window],
  order: [Int],
  depth: Int,
) {
  require are_windows_for(categories, limits, covered, windows), depth <= covered
  require keeps_windows(windows, order, depth)
  require every limit in limits { not runs_short(categories, limit, depth) }
  claim meets(categories, limits, order, depth)

  prove every limit in limits {
    every place in 0..depth + 1 { holds_at(categories_in(categories, order), limit, place) }
  } by {
    limit_is_kept(categories, limits, covered, windows, order, limit, place)
  }
}

proof fn limit_is_kept<Category: Key + Owned>(
  categories: [Category],
  limits: [Limit<Category>],
  covered: Int,
  windows: [Window],
  order: [Int],
  limit: Limit<Category>,
  depth: Int,
) {
  require are_windows_for(categories, limits, covered, windows), depth <= covered
  require keeps_windows(windows, order, depth)
  require limits.has(limit), not runs_short(categories, limit, depth)
  claim holds_at(categories_in(categories, order), limit, depth)

  quota = limit.exact_quota(depth)

  count_against_best(categories, limit.category, order, depth, quota)
}

pub proof fn turn_is_in_window<Category: Key + Owned>(
  categories: [Category],
  limits: [Limit<Category>],
  covered: Int,
  windows: [Window],
  shown: [Category],
  depth: Int,
) {
  require are_windows_for(categories, limits, covered, windows), 0 <= depth <= covered
  require every limit in limits { holds_at(shown, limit, depth) }
  claim every item, window in windows {
    if has_turn(categories, shown, item, depth) {
      window.earliest <= depth
    } else {
      not window.is_due(depth)
    }
  }
}

pub proof fn shown_can_hold<Category: Key + Owned>(
  shown: [Category],
  limits: [Limit<Category>],
  depth: Int,
) {
  require 0 <= depth <= shown.size, complies(shown, limits, depth)
  claim can_hold(limits, depth)

  prove Lineup<Category> { shown: shown[..depth] }.meets(limits, depth)
}

pub proof fn met_can_hold<Category: Key + Owned>(
  categories: [Category],
  limits: [Limit<Category>],
  depth: Int,
) {
  require can_meet(categories, limits, depth)
  claim can_hold(limits, depth)

  prove every order: Order {
    if meets(categories, limits, order.items, depth) { can_hold(limits, depth) }
  } by {
    shown_can_hold(categories_in(categories, order.items), limits, depth)
  }
}

proof fn overbooked_cannot_hold<Category: Key + Owned>(
  categories: [Category],
  limits: [Limit<Category>],
  covered: Int,
  windows: [Window],
  start: Int,
  depth: Int,
  deeper: Int,
) {
  require are_windows_for(categories, limits, covered, windows), 0 <= depth <= min(covered, deeper)
  require is_overbooked(windows, start, depth)
  claim not can_hold(limits, deeper)

  prove every lineup: Lineup<Category> { not lineup.meets(limits, deeper) } by {
    shown = lineup.shown

    // An item inside the run has had no turn above it.
    turn_is_in_window(categories, limits, covered, windows, shown, start - 1)

    // It has had one by the run's end.
    turn_is_in_window(categories, limits, covered, windows, shown, depth)
    each_place_is_one_turn_at_most(categories, shown, start - 1, depth)
    count_at_most(
      windows.size,
      item => is_inside(windows, item, start, depth),
      item => has_turn_between(categories, shown, item, start - 1, depth),
    )
  }
}

pub proof fn overbooked_is_unmet<Category: Key + Owned>(
  categories: [Category],
  limits: [Limit<Category>],
  covered: Int,
  windows: [Window],
  start: Int,
  depth: Int,
) {
  require are_windows_for(categories, limits, covered, windows), 0 <= depth <= covered
  require is_overbooked(windows, start, depth)
  claim not can_meet(categories, limits, depth)

  overbooked_cannot_hold(categories, limits, covered, windows, start, depth, depth)
  if can_meet(categories, limits, depth) { met_can_hold(categories, limits, depth) }
}

pub proof fn underbooked_is_unmet<Category: Key + Owned>(
  categories: [Category],
  limits: [Limit<Category>],
  covered: Int,
  windows: [Window],
  depth: Int,
) {
  require are_windows_for(categories, limits, covered, windows), 0 <= depth <= covered
  require is_underbooked(windows, depth)
  claim not can_meet(categories, limits, depth)

  prove every order: Order { not meets(categories, limits, order.items, depth) } by {
    shown = categories_in(categories, order.items)
    each_place_is_one_turn(categories, order.items, 0, depth)
    count_at_most(
      windows.size,
      item => has_turn_between(categories, shown, item, 0, depth),
      item => has_opened(windows, item, depth),
    )
  }
}

pub proof fn shortage_is_unmet<Category: Key + Owned>(
  categories: [Category],
  limits: [Limit<Category>],
  limit: Limit<Category>,
  depth: Int,
) {
  require limits.has(limit), runs_short(categories, limit, depth)
  claim not can_meet(categories, limits, depth)

  prove every order: Order { not meets(categories, limits, order.items, depth) } by {
    never_more_than_supply(categories, limit.category, order.items, depth)
  }
}

pub proof fn windows_can_fit<Category: Key + Owned>(
  categories: [Category],
  limits: [Limit<Category>],
  covered: Int,
  windows: [Window],
) {
  require are_windows_for(categories, limits, covered, windows),
    can_meet(categories, limits, covered)
  claim can_fit(windows, covered)
  claim every limit in limits { not runs_short(categories, limit, covered) }

  prove every depth in 0..covered + 1 { not is_underbooked(windows, depth) } by {
    underbooked_is_unmet(categories, limits, covered, windows, depth)
  }

  met_can_hold(categories, limits, covered)
  held_is_never_overbooked(categories, limits, covered, windows)
}

pub proof fn held_is_never_overbooked<Category: Key + Owned>(
  categories: [Category],
  limits: [Limit<Category>],
  covered: Int,
  windows: [Window],
) {
  require are_windows_for(categories, limits, covered, windows), can_hold(limits, covered)
  claim is_never_overbooked(windows)

  prove every depth in 0..windows.size + 1 {
    every start in 1..depth + 2 { not is_overbooked(windows, start, depth) }
  } by {
    (first, last) = (min(start, covered + 1), min(depth, covered))
    overbooked_cannot_hold(categories, limits, covered, windows, first, last, covered)
  }
}
