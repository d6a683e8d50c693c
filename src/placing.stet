// Fills the covered places from the top, each with the best item that keeps every window within
// reach. The rest follow in merit order.

part proofs/placing

import ./agenda { Agenda, has_time, has_time_through, is_needed, leaves_time }
import ./proofs/counting { count_selected }
import ./proofs/fitting {
  can_fit, has_opened, is_never_overbooked, is_overbooked, is_stuck, keeps_deadlines, keeps_windows,
  stuck_is_underbooked,
}
import ./remaining { Remaining, gets_room_first }
import ./rules { is_best_left, is_selection }
import ./windows { Openings, Window }

// An item, by its index in merit order. It has a reason if it went ahead of a better item.
pub data Pick { item: Size, reason: Reason? }

// A limit, by its index, and the depth at which it applied.
pub data Reason { limit: Size, depth: Size }

// Only latest places need any looking ahead. Whichever open item gets a place, as many are left
// open for each later one, so no choice can leave a later place with nothing to fill it.
internal fn place_all(windows: [Window], covered: Size) -> List<Pick> {
  proved require is_never_overbooked(windows) and covered <= windows.size
  claim never panics
  claim result.size == windows.size and keeps_deadlines(windows, order_of(result), covered)
  claim carries_on(windows, covered, order_of(result))
  claim if can_fit(windows, covered) { keeps_windows(windows, order_of(result), covered) }
  claim every index, pick in result { has_right_reason(windows, order_of(result)[..index], pick) }

  var openings = Openings(windows, covered), agenda = Agenda(windows)
  var remaining = Remaining(windows), picks = List<Pick>()
  spec var order: List<Int> = []
  proof start_is_on_course(windows)
  for place in 1..covered + 1 {
    invariant order.size == place - 1 and order == order_of(picks) and is_on_course(windows, order)
    invariant every index, pick in picks { has_right_reason(windows, order[..index], pick) }
    invariant remaining.windows == windows and remaining.is_placed == placed_in(order, windows.size)
    invariant openings.last_place == covered
    invariant is_in_step(windows, agenda, openings, remaining.is_placed, place)

    open_windows(edit agenda, edit openings, remaining, place)
    pick = next_pick(agenda, edit remaining, picks)
    proof best_stays_on_course(windows, order, pick.item)
    prove every index in 0..place { (order + [Int(pick.item)])[..index] == order[..index] }
    picks.push(pick)
    agenda.remove(pick.item)
    remaining.remove(pick.item)
    spec order = order + [Int(pick.item)]
  }

  proof if can_fit(windows, covered) { none_goes_early(windows, order) }
  spec top = picks
  add_the_rest(edit picks, edit remaining)
  proof rest_carries_on(windows, top, picks)
  picks
}

// Lets the agenda choose each remaining item whose window has opened by this place.
fn open_windows(edit agenda: Agenda, edit openings: Openings, remaining: Remaining, place: Size) {
  spec windows = remaining.windows

  proved require is_in_step(windows, agenda, openings, remaining.is_placed, place)
    and place <= openings.last_place

  claim is_in_step(windows, agenda, openings, remaining.is_placed, place)
  claim openings.last_place == old openings.last_place
  claim every item, window in windows { openings.has_given(item) == (window.earliest <= place) }

  while openings.next_by(place) is some(item) {
    decreases openings.count_left()

    if not remaining.is_placed[item] { agenda.open(item) }
  }
}

// Chooses the item that follows those `above`.
fn next_pick(agenda: Agenda, edit remaining: Remaining, above: [Pick]) -> Pick {
  spec windows = agenda.windows
  spec order = order_of(above)

  proved require is_never_overbooked(windows)
    and is_on_course(windows, order)
    and above.size < windows.size
  proved require remaining.windows == windows
    and remaining.is_placed == placed_in(order, windows.size)
  proved require agenda.removed() == remaining.is_placed
    and every item in 0..windows.size { agenda.is_open(item) == is_ready(windows, order, item) }

  claim never panics
  claim remaining.windows == windows and remaining.is_placed == old remaining.is_placed
  claim goes_next(windows, order, result.item) and has_right_reason(windows, order, result)

  proof some_item_is_left(order, windows.size)
  proof some_item_can_go(windows, order)
  place = above.size + 1
  best_open = agenda.best_open() else {
    // Every remaining item is barred, so one goes early. A window follows from the item's rank in
    // its category, so the next of that category still waits until its maximum has room.
    item = remaining.with_room_soonest()
    prove is_best_left(order, remaining.best)
    return pick_past_barred(remaining, item, place)
  }

  prove is_best_left(order, remaining.best)
  item = agenda.best_for(place) else panic("no places are overbooked, so some open item fits")
  if item == best_open {
    pick_past_barred(remaining, item, place)
  } else {
    pick_past_open(remaining, item)
  }
}

// Any better items that remain are barred, so the reason is the maximum that bars the best.
fn pick_past_barred(remaining: Remaining, item: Size, place: Size) -> Pick {
  if item == remaining.best { return Pick { item, reason: none } }
  limit = remaining.windows[remaining.best].held_by else panic("only a maximum keeps a window shut")
  Pick { item, reason: Reason { limit, depth: place } }
}

// A better item could have had the place, so the reason is the minimum that makes this one due.
fn pick_past_open(remaining: Remaining, item: Size) -> Pick {
  window = remaining.windows[item]
  limit = window.due_by else panic("only a minimum lets an item pass an open one")
  Pick { item, reason: Reason { limit, depth: window.latest } }
}

// Adds the remaining items in merit order.
fn add_the_rest(edit picks: List<Pick>, edit remaining: Remaining) {
  spec size = (old remaining).windows.size

  proved require is_selection(order_of(picks), size)
    and remaining.is_placed == placed_in(order_of(picks), size)
    and picks.size <= size

  claim picks.size == size and adds_by_merit(old picks, picks, size)

  while picks.size < remaining.windows.size {
    invariant picks.size <= size and adds_by_merit(old picks, picks, size)
    invariant remaining.windows.size == size
      and remaining.is_placed == placed_in(order_of(picks), size)

    proof some_item_is_left(order_of(picks), size)
    picks.push(Pick { item: remaining.best, reason: none })
    remaining.remove(remaining.best)
  }
}

pub spec fn order_of(picks: [Pick]) -> [Int] { picks.map(pick => Int(pick.item)) }

// For each item, whether it's in the order.
pub spec fn placed_in(order: [Int], size: Int) -> [Bool] {
  range_list(0, size).map(item => order.has(item))
}

// Whether the item is still waiting after `order`, and its window has opened.
pub spec fn is_ready(windows: [Window], order: [Int], item: Int) -> Bool {
  has_opened(windows, item, order.size + 1) and not order.has(item)
}

pub spec fn can_go_next(windows: [Window], order: [Int], item: Int) -> Bool {
  is_ready(windows, order, item)
    and leaves_time(windows, placed_in(order, windows.size), item, order.size + 1)
}

pub spec fn is_best_next(windows: [Window], order: [Int], item: Int) -> Bool {
  can_go_next(windows, order, item)
    and every better in 0..item { not can_go_next(windows, order, better) }
}

pub spec fn has_room_soonest(windows: [Window], order: [Int], item: Int) -> Bool {
  0 <= item < windows.size
    and not order.has(item)
    and every other in 0..windows.size { order.has(other) or gets_room_first(windows, item, other) }
}

// Whether it's the best item that can go next, or the one with room soonest if none is ready.
pub spec fn goes_next(windows: [Window], order: [Int], item: Int) -> Bool {
  is_best_next(windows, order, item)
    or (is_stuck(windows, order) and has_room_soonest(windows, order, item))
}

// Whether each covered place has the item that goes next, and the rest follow in merit order.
pub spec fn carries_on(windows: [Window], covered: Int, order: [Int]) -> Bool {
  every index, item in order {
    if index < covered {
      goes_next(windows, order[..index], item)
    } else {
      is_best_left(order[..index], item)
    }
  }
}

pub spec fn has_right_reason(windows: [Window], above: [Int], pick: Pick) -> Bool {
  opaque

  window = windows.get(pick.item) else return false
  reason = pick.reason else return is_best_left(above, pick.item)
  if any better in 0..pick.item { is_ready(windows, above, better) } {
    window.due_by == reason.limit and reason.depth == window.latest
  } else {
    reason.depth == above.size + 1 and any best in 0..pick.item {
      is_best_left(above, best) and windows[best].held_by == reason.limit
    }
  }
}
