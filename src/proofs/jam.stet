// Why placing the item that's due first only gets stuck where every order would.

part of jam

spec fn is_due_before(windows: [Window], item: Int, other: Int) -> Bool {
  0 <= item < windows.size
    and 0 <= other < windows.size
    and windows[item].latest < windows[other].latest
}

// Whether `queue` has each item that has been handed out and isn't yet in the order, just once.
spec fn is_queue(queue: [Size], openings: Openings, order: [Int], depth: Int) -> Bool {
  (every item in queue { item < openings.windows.size })
    and every item, window in openings.windows {
      queue.count_of(item) + Int(order.has(item)) == Int(openings.has_given(item))
        and if openings.has_given(item) { window.earliest <= depth }
    }
}

spec fn is_left_for(windows: [Window], order: [Int], place: Int, item: Int) -> Bool {
  0 <= item < windows.size
    and windows[item].due_by is not none
    and windows[item].latest == place
    and not order.has(item)
}

// How many of the first `size` items are due at just this place, and aren't in the order.
spec fn count_due_at(windows: [Window], order: [Int], place: Int, size: Int) -> Int {
  range_list(0, size).count(item => is_left_for(windows, order, place, item))
}

// Whether no item was placed while an open one that's due before it was waiting.
spec fn is_in_due_order(windows: [Window], order: [Int]) -> Bool {
  every index, placed in order {
    every item in 0..windows.size {
      if has_opened(windows, item, index + 1) and is_due_before(windows, item, placed) {
        order[..index].has(item)
      }
    }
  }
}

proof fn place_first_due(windows: [Window], order: [Int], next: Int) {
  require keeps_windows(windows, order, order.size), is_in_due_order(windows, order)
  require has_opened(windows, next, order.size + 1), not order.has(next)
  require every item in 0..windows.size {
    if has_opened(windows, item, order.size + 1) and is_due_before(windows, item, next) {
      order.has(item)
    }
  }

  claim keeps_windows(windows, order + [next], order.size), is_in_due_order(windows, order + [next])
  claim every place in 0..windows.size + 1 {
    count_due_at(windows, order + [next], place, windows.size)
      == count_due_at(windows, order, place, windows.size)
        - Int(is_left_for(windows, order, place, next))
  } by {
    count_differs_at(
      range_list(0, windows.size),
      next,
      item => is_left_for(windows, order, place, item),
      item => is_left_for(windows, order + [next], place, item),
    )
  }
}

proof fn none_is_late(windows: [Window], order: [Int]) {
  require order.size > 0, keeps_windows(windows, order, order.size - 1)
  require has_opened(windows, order[order.size - 1], order.size)
  require count_due_at(windows, order, order.size, windows.size) <= 0
  claim keeps_windows(windows, order, order.size)
}

proof fn late_is_overbooked(windows: [Window], order: [Int], depth: Int) {
  require are_in_list(windows),
    1 <= depth <= windows.size,
    is_selection(order, windows.size),
    is_in_due_order(windows, order)
  require order.size == depth or (order.size == depth - 1 and is_stuck(windows, order))
  require count_due_at(windows, order, depth, windows.size) > 0
  claim any start in 1..depth + 2 { is_overbooked(windows, start, depth) }

  late =
    range_list(0, windows.size).find_where(item => is_left_for(windows, order, depth, item)) else 0
  prove is_left_for(windows, order, depth, late)
  if order.size < depth {
    crowd_overbooks(windows, [late], depth + 1, depth)
  } else {
    // The run starts after the last item that could have waited. None of the crowd was open then.
    above = (order.find_last_where(item => is_due_before(windows, late, item)) else -1) + 1
    count_selected(order + [late], windows.size)
    prove depth < windows.size
    prove every index in above..depth { is_inside(windows, order[index], above + 1, depth) }
    crowd_overbooks(windows, order[above..] + [late], above + 1, depth)
  }
}

proof fn crowd_overbooks(windows: [Window], crowd: [Int], start: Int, depth: Int) {
  require 1 <= start <= depth + 1, crowd.size > depth - start + 1, is_selection(crowd, windows.size)
  require every item in crowd { is_inside(windows, item, start, depth) }
  claim is_overbooked(windows, start, depth)

  count_selected(crowd, windows.size)
  count_at_most(
    windows.size,
    item => crowd.has(item),
    item => is_inside(windows, item, start, depth),
  )
}
