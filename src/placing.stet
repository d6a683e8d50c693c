// Fills the covered places from the top, each with the best item that keeps every window within
// reach. The rest follow in merit order.

part proofs/placing

import ./agenda { Agenda, has_time, has_time_through, is_needed, leaves_time }
import ./proofs/counting { count_selected }
import ./proofs/fitting {
  can_fit, has_opened, is_never_overbooked, is_overbooked, is_stuck, keeps_deadlines, keeps_windows,
  stuck_is_underbooked,
}
import ./rules { is_best_left, is_selection }
import ./windows { Openings, Window }

// An item, by its index in merit order. It has a reason if it went ahead of a better item.
pub data Pick { item: Size, reason: Reason? }

// A limit, by its index, and the depth at which it applied.
pub data Reason { limit: Size, depth: Size }

// Only latest places need any looking ahead. Whichever open item gets a place, as many are left
// open for each later one, so no choice can leave a later place with nothing to fill it.
//
// If no window is open, the item that would have room soonest goes early. A window follows from the
// item's rank in its category, so the next of that category still waits until its maximum has room.
internal fn place_all(windows: [Window], covered: Size) -> List<Pick> {
  proved require is_never_overbooked(windows) and covered <= windows.size
  claim never panics
  claim result.size == windows.size and keeps_deadlines(windows, order_of(result), covered)
  claim carries_on(windows, covered, order_of(result))
  claim if can_fit(windows, covered) { keeps_windows(windows, order_of(result), covered) }
  claim every index, pick in result { has_right_reason(windows, order_of(result)[..index], pick) }

  var agenda = Agenda(windows), openings = Openings(windows, covered)
  var picks = List<Pick>(), is_placed = List.filled(windows.size, false), best_waiting: Size = 0
  var by_room = List<Size>(), soonest: Size = 0
  spec var order: List<Int> = []
  proof start_is_on_course(windows)
  for place in 1..covered + 1 {
    invariant order.size == place - 1 and order == order_of(picks) and is_on_course(windows, order)
    invariant every index, pick in picks { has_right_reason(windows, order[..index], pick) }
    invariant best_waiting <= windows.size and every better in 0..best_waiting { is_placed[better] }
    invariant is_placed == placed_in(order, windows.size)
    invariant is_in_step(windows, agenda, openings, is_placed, place)
    invariant by_room.is_empty() or is_by_room(windows, by_room)
    invariant soonest <= by_room.size and every index in 0..soonest { is_placed[by_room[index]] }

    while openings.next_by(place) is some(opened) {
      invariant is_in_step(windows, agenda, openings, is_placed, place)
      decreases openings.count_left()

      if not is_placed[opened] { agenda.open(opened) }
    }

    prove every other in 0..windows.size {
      agenda.is_open(other) == is_ready(windows, order, other)
    }

    proof some_item_is_left(order, windows.size)
    while is_placed[best_waiting] {
      invariant best_waiting < windows.size
        and every better in 0..best_waiting { is_placed[better] }

      best_waiting += 1
    }

    proof some_item_can_go(windows, order)
    item = if agenda.best_open() is none {
      // Most lists never get here, so the sorting waits until one does.
      if by_room.is_empty() { by_room = sorted_by_room(windows) }
      while is_placed[by_room[soonest]] {
        invariant soonest < by_room.size and every index in 0..soonest { is_placed[by_room[index]] }

        soonest += 1
      }

      prove has_room_soonest(windows, order, by_room[soonest])
      by_room[soonest]
    } else {
      agenda.best_for(place) else panic("no places are overbooked, so some open item fits")
    }

    proof best_stays_on_course(windows, order, item)
    reason: Reason? = if item == best_waiting {
      none
    } else if agenda.best_open() is none or agenda.best_open() == item {
      limit = windows[best_waiting].held_by else panic("only a maximum keeps a window shut")
      Reason { limit, depth: place }
    } else {
      limit = windows[item].due_by else panic("only a minimum lets an item pass an open one")
      Reason { limit, depth: windows[item].latest }
    }

    prove is_best_left(order, best_waiting)
    prove has_right_reason(windows, order, Pick { item, reason })
    prove every index in 0..place { (order + [item])[..index] == order[..index] }
    picks.push(Pick { item, reason })
    agenda.remove(item)
    is_placed[item] = true
    spec order = order + [item]
  }

  proof if can_fit(windows, covered) { none_goes_early(windows, order) }
  for item in 0..windows.size {
    if not is_placed[item] { picks.push(Pick { item, reason: none }) }
  }

  picks
}

// Every item, by how soon it would have room, and then by merit, since the sort is stable.
fn sorted_by_room(windows: [Window]) -> List<Size> {
  claim is_by_room(windows, result)

  var items = List.filled_by(windows.size, item => Size(item))
  items.sort_by(item => windows[item].earliest)
  items
}

pub spec fn order_of(picks: [Pick]) -> [Int] { picks.map(pick => Int(pick.item)) }

// For each item, whether it's in the order.
pub spec fn placed_in(order: [Int], size: Int) -> [Bool] {
  range_list(0, size).map(item => order.has(item))
}

// Whether the item is still waiting after `order`, and its window has opened.
pub spec fn is_ready(windows: [Window], order: [Int], item: Int) -> Bool {
  has_opened(windows, item, order.size + 1) and not order.has(item)
}

pub spec fn can_go_next(windows: [Window], order: [Int], item: Int) -> Bool {
  is_ready(windows, order, item)
    and leaves_time(windows, placed_in(order, windows.size), item, order.size + 1)
}

pub spec fn is_best_next(windows: [Window], order: [Int], item: Int) -> Bool {
  can_go_next(windows, order, item)
    and every better in 0..item { not can_go_next(windows, order, better) }
}

// Whether `item` would have room sooner than `other`, or as soon and is no worse.
pub spec fn gets_room_first(windows: [Window], item: Int, other: Int) -> Bool {
  0 <= item < windows.size
    and 0 <= other < windows.size
    and (windows[item].earliest < windows[other].earliest
      or (windows[item].earliest == windows[other].earliest and item <= other))
}

pub spec fn has_room_soonest(windows: [Window], order: [Int], item: Int) -> Bool {
  0 <= item < windows.size
    and not order.has(item)
    and every other in 0..windows.size { order.has(other) or gets_room_first(windows, item, other) }
}

// Whether it's the best item that can go next, or the one with room soonest if none is ready.
pub spec fn goes_next(windows: [Window], order: [Int], item: Int) -> Bool {
  is_best_next(windows, order, item)
    or (is_stuck(windows, order) and has_room_soonest(windows, order, item))
}

// Whether each covered place has the item that goes next, and the rest follow in merit order.
pub spec fn carries_on(windows: [Window], covered: Int, order: [Int]) -> Bool {
  every index, item in order {
    if index < covered {
      goes_next(windows, order[..index], item)
    } else {
      is_best_left(order[..index], item)
    }
  }
}

pub spec fn has_right_reason(windows: [Window], above: [Int], pick: Pick) -> Bool {
  opaque

  window = windows.get(pick.item) else return false
  reason = pick.reason else return is_best_left(above, pick.item)
  if any better in 0..pick.item { is_ready(windows, above, better) } {
    window.due_by == reason.limit and reason.depth == window.latest
  } else {
    reason.depth == above.size + 1 and any best in 0..pick.item {
      is_best_left(above, best) and windows[best].held_by == reason.limit
    }
  }
}
