// Why placing one item at a time never leaves a later place with nothing that fits.

part of placing

// Whether the agenda's open items are those that have been handed out and not yet placed.
spec fn is_in_step(
  windows: [Window],
  agenda: Agenda,
  openings: Openings,
  is_placed: [Bool],
  place: Int,
) -> Bool {
  agenda.windows == windows
    and openings.windows == windows
    and is_placed.size == windows.size
    and agenda.removed() == is_placed
    and every item, window in windows {
      agenda.is_open(item) == (openings.has_given(item) and not is_placed[item])
        and if openings.has_given(item) { window.earliest <= place }
    }
}

// Whether `picks` is `top`, and then each time the best item that's left, with no reason.
spec fn adds_by_merit(top: [Pick], picks: [Pick], size: Int) -> Bool {
  top.is_prefix_of(picks)
    and is_selection(order_of(picks), size)
    and every index in top.size..picks.size {
      picks[index].reason is none and is_best_left(order_of(picks)[..index], picks[index].item)
    }
}

// Whether `order` is a right start, and has left time for the other items.
spec fn is_on_course(windows: [Window], order: [Int]) -> Bool {
  keeps_deadlines(windows, order, order.size)
    and carries_on(windows, order.size, order)
    and has_time(windows, placed_in(order, windows.size), order.size + 1)
}

proof fn start_is_on_course(windows: [Window]) {
  require is_never_overbooked(windows), windows.size <= 1 << 56
  claim is_on_course(windows, [])

  placed = placed_in([], windows.size)
  prove every depth: Size { has_time_through(windows, placed, 1, depth) } by {
    if depth < windows.size { unopened_have_time(windows, placed, 1, depth) }
  }
}

proof fn unopened_have_time(windows: [Window], placed: [Bool], start: Int, depth: Int) {
  require is_never_overbooked(windows), 1 <= start <= depth + 1, depth < windows.size
  require every item, window in windows {
    if is_needed(windows, placed, item, depth) { window.earliest >= start }
  }

  claim has_time_through(windows, placed, start, depth)

  prove not is_overbooked(windows, start, depth)
}

proof fn some_item_is_left(order: [Int], size: Int) {
  require is_selection(order, size), order.size < size
  claim any item in 0..size { not order.has(item) }

  count_selected(order, size)
}

proof fn some_item_can_go(windows: [Window], order: [Int]) {
  require is_never_overbooked(windows), is_on_course(windows, order), order.size < windows.size
  claim is_stuck(windows, order)
    or any item in 0..windows.size { can_go_next(windows, order, item) }

  if range_list(0, windows.size).find_where(item => is_ready(windows, order, item)) is some(item) {
    first_due_can_go(windows, order, item)
  }
}

// Whatever is needed earlier than every ready item hasn't opened, so it had time from the start.
proof fn first_due_can_go(windows: [Window], order: [Int], ready: Int) {
  require is_never_overbooked(windows), is_ready(windows, order, ready)
  require has_time(windows, placed_in(order, windows.size), order.size + 1)
  decreases windows[ready].latest
  claim any item in 0..windows.size { can_go_next(windows, order, item) }

  placed = placed_in(order, windows.size)
  if range_list(0, windows.size).find_where(
    item => is_ready(windows, order, item) and windows[item].latest < windows[ready].latest
  ) is some(earlier) {
    first_due_can_go(windows, order, earlier)
  } else {
    prove every depth in 0..windows[ready].latest {
      has_time_through(windows, placed, order.size + 2, depth)
    } by {
      if depth > order.size { unopened_have_time(windows, placed, order.size + 2, depth) }
    }
  }
}

proof fn best_stays_on_course(windows: [Window], order: [Int], next: Int) {
  require is_never_overbooked(windows),
    is_on_course(windows, order),
    goes_next(windows, order, next)
  claim is_on_course(windows, order + [next])

  place = order.size + 1
  (earlier, later) = (placed_in(order, windows.size), placed_in(order + [next], windows.size))
  prove every depth in 0..windows[next].latest {
    has_time_through(windows, earlier, place + 1, depth)
  } by {
    if is_stuck(windows, order) and depth >= place {
      unopened_have_time(windows, earlier, place + 1, depth)
    }
  }

  prove every depth: Size { has_time_through(windows, later, place + 1, depth) } by {
    prove has_time_through(windows, earlier, place, depth)
    count_differs_at(
      range_list(0, windows.size),
      next,
      item => is_needed(windows, earlier, item, depth),
      item => is_needed(windows, later, item, depth),
    )
  }

  prove every item, window in windows {
    if window.latest <= place { later[item] }
  } by {
    prove has_time_through(windows, later, place + 1, window.latest)
  }
}

proof fn none_goes_early(windows: [Window], order: [Int]) {
  require can_fit(windows, order.size), is_on_course(windows, order)
  claim keeps_windows(windows, order, order.size)

  prove every index, item in order { is_best_next(windows, order[..index], item) } by {
    if is_stuck(windows, order[..index]) { stuck_is_underbooked(windows, order[..index]) }
  }
}

proof fn rest_carries_on(windows: [Window], top: [Pick], picks: [Pick]) {
  spec order = order_of(picks)

  require is_on_course(windows, order_of(top)), adds_by_merit(top, picks, windows.size)
  require every index, pick in top { has_right_reason(windows, order_of(top)[..index], pick) }

  claim keeps_deadlines(windows, order, top.size), carries_on(windows, top.size, order)
  claim if keeps_windows(windows, order_of(top), top.size) {
    keeps_windows(windows, order, top.size)
  }

  claim every index, pick in picks { has_right_reason(windows, order[..index], pick) }

  prove every index in 0..top.size { order[..index] == order_of(top)[..index] }
}
