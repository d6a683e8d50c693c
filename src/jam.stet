// Finds the first depth that no order can reach with every item inside its window.

part proofs/jam

import ./proofs/counting { count_at_most, count_selected }
import ./proofs/fitting {
  are_in_list, has_opened, is_inside, is_overbooked, is_stuck, is_underbooked, keeps_windows,
  stuck_is_underbooked,
}
import ./rules { Order, is_selection }
import ./windows { Openings, Window }

// At `depth`, either an item is late, or else no item may have the place.
pub data Jam { depth: Size, is_late: Bool }

// Gives each place to the open item that's due first. No order gets further than that one does,
// so the depth where it gets stuck is where the windows fail.
internal fn first_jam(windows: [Window], last_depth: Size) -> Jam? {
  proved require last_depth <= windows.size and are_in_list(windows)
  claim any order: Order {
    keeps_windows(
      windows,
      order.items,
      if result is some(jam) { jam.depth - 1 } else { last_depth },
    )
  }

  claim if result is some(jam) {
    1 <= jam.depth <= last_depth
      and if jam.is_late {
        any start in 1..jam.depth + 2 { is_overbooked(windows, start, jam.depth) }
      } else {
        is_underbooked(windows, jam.depth) and every window in windows {
          if window.is_due(jam.depth) { window.earliest <= jam.depth }
        }
      }
  }

  var due_at = List.filled(windows.size + 1, 0)
  for index, window in windows {
    invariant due_at.size == windows.size + 1
    invariant every place, count in due_at { count == count_due_at(windows, [], place, index) }

    if window.due_by is not none { due_at[window.latest] += 1 }
  }

  var openings = Openings(windows, last_depth), open = Heap<Size>()
  spec var order: List<Int> = []
  for depth in 1..last_depth + 1 {
    invariant order.size == depth - 1 and keeps_windows(windows, order, depth - 1)
    invariant is_in_due_order(windows, order)
    invariant due_at.size == windows.size + 1
    invariant every place, count in due_at {
      count == count_due_at(windows, order, place, windows.size)
    }

    invariant openings.windows == windows and openings.last_place == last_depth
    invariant is_queue(open.items(), openings, order, depth)
    invariant is_heap(open.items(), (a, b) => is_due_before(windows, a, b))

    while openings.next_by(depth) is some(item) {
      invariant openings.windows == windows and openings.last_place == last_depth
      invariant is_queue(open.items(), openings, order, depth)
      invariant is_heap(open.items(), (a, b) => is_due_before(windows, a, b))

      open.push(item, (a, b) => windows[a].latest < windows[b].latest)
    }

    prove every item in 0..windows.size {
      open.items().has(item) == (has_opened(windows, item, depth) and not order.has(item))
    }

    placed = pop_first_due(edit open, windows)
    if placed is some(item) {
      proof place_first_due(windows, order, item)
      spec order = order + [item]
      if windows[item].due_by is not none { due_at[windows[item].latest] -= 1 }
    }

    prove keeps_windows(windows, Order { items: order }.items, depth - 1)
    if due_at[depth] > 0 {
      proof late_is_overbooked(windows, order, depth)
      return Jam { depth, is_late: true }
    }

    if placed is none {
      prove every item in 0..windows.size { not is_left_for(windows, order, depth, item) }
      proof stuck_is_underbooked(windows, order)
      return Jam { depth, is_late: false }
    }

    proof none_is_late(windows, order)
  }

  prove keeps_windows(windows, Order { items: order }.items, last_depth)
  none
}

// Inside `first_jam`, a program that rules out panics can't prove that these indexes are in range.
fn pop_first_due(edit open: Heap<Size>, windows: [Window]) -> Size? {
  proved require every item in open.items() { item < windows.size }
  claim never panics

  open.pop((a, b) => windows[a].latest < windows[b].latest)
}
