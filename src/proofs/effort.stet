// Why an order that carries on only breaks a limit where it has to, why it then takes the item that
// would have room soonest, and why no other such order is closer to merit order elsewhere.

part of merit

// A category is barred just when its best remaining item's window is still shut.
proof fn barred_is_shut<Category: Key + Owned>(
  categories: [Category],
  limits: [Limit<Category>],
  covered: Int,
  windows: [Window],
  order: [Int],
  index: Int,
  item: Int,
) {
  require are_windows_for(categories, limits, covered, windows),
    is_selection(order, categories.size)
  require 0 <= index < covered <= order.size, skips_none(categories, order[..index])
  require 0 <= item < categories.size, not order[..index].has(item)
  claim if is_barred_after_shown(
    categories_in(categories, order),
    limits,
    categories[item],
    index + 1,
  ) {
    not is_ready(windows, order[..index], item)
  } else {
    not is_stuck(windows, order[..index])
  }

  (shown, category) = (categories_in(categories, order), categories[item])
  turns_are_places(categories, order, index, item)
  next = item_with_rank(categories, category, count_in(shown, category, index), item + 1)
  window_at(categories, limits, covered, windows, next, index + 1)
  better_window_is_no_later(categories, limits, covered, windows, next, item)
}

proof fn deadlines_use_up_category<Category: Key + Owned>(
  categories: [Category],
  limits: [Limit<Category>],
  covered: Int,
  windows: [Window],
  order: [Int],
) {
  require are_windows_for(categories, limits, covered, windows),
    keeps_deadlines(windows, order, covered)
  claim is_short_only_when_out(categories, categories_in(categories, order), limits, covered)

  shown = categories_in(categories, order)
  prove every limit in limits {
    every depth in 0..covered + 1 {
      if limit.bound is :minimum and not holds_at(shown, limit, depth) {
        count_in(shown, limit.category, depth)
          == count_in(categories, limit.category, categories.size)
      }
    }
  } by {
    count_against_best(categories, limit.category, order, depth, limit.exact_quota(depth))
  }
}

proof fn early_only_when_all_barred<Category: Key + Owned>(
  categories: [Category],
  limits: [Limit<Category>],
  covered: Int,
  windows: [Window],
  order: [Int],
) {
  require are_windows_for(categories, limits, covered, windows), carries_on(windows, covered, order)
  require order.size == categories.size, is_selection(order, categories.size)
  claim is_over_only_when_forced(categories, limits, order, covered)

  shown = categories_in(categories, order)
  none_is_skipped(categories, limits, covered, windows, order)
  prove every index in 0..covered {
    every item, category in categories {
      if is_barred_after_shown(shown, limits, shown[index], index + 1)
          and not order[..index].has(item) {
        is_barred_after_shown(shown, limits, category, index + 1)
      }
    }
  } by {
    barred_is_shut(categories, limits, covered, windows, order, index, order[index])
    barred_is_shut(categories, limits, covered, windows, order, index, item)
  }
}

proof fn rival_is_no_closer<Category: Key + Owned>(
  categories: [Category],
  limits: [Limit<Category>],
  covered: Int,
  windows: [Window],
  rival: [Int],
  index: Int,
  item: Int,
) {
  require are_windows_for(categories, limits, covered, windows),
    does_what_it_can(categories, limits, rival, covered)
  require 0 <= index < covered,
    skips_none(categories, rival[..index]),
    is_best_next(windows, rival[..index], item)
  claim item <= rival[index]

  barred_is_shut(categories, limits, covered, windows, rival, index, item)
  rival_could_go_next(categories, limits, covered, windows, rival, index)
}

// An item goes over a maximum just where no window is open.
proof fn shown_barred_is_stuck<Category: Key + Owned>(
  categories: [Category],
  limits: [Limit<Category>],
  covered: Int,
  windows: [Window],
  order: [Int],
  index: Int,
) {
  require are_windows_for(categories, limits, covered, windows),
    is_selection(order, categories.size)
  require order.size == categories.size, 0 <= index < covered
  require skips_none(categories, order[..index]), goes_next(windows, order[..index], order[index])
  claim if is_shown_though_barred(categories_in(categories, order), limits, covered, index) {
    has_room_soonest(windows, order[..index], order[index])
  } else {
    is_best_next(windows, order[..index], order[index])
  }

  barred_is_shut(categories, limits, covered, windows, order, index, order[index])
}

// The best item that's left of this one's category, whose window says when the category has room.
proof fn next_has_right_room<Category: Key + Owned>(
  categories: [Category],
  limits: [Limit<Category>],
  covered: Int,
  windows: [Window],
  order: [Int],
  index: Int,
  item: Int,
) {
  spec count = count_in(categories_in(categories, order), categories[item], index)
  spec next = item_with_rank(categories, categories[item], count, item + 1)

  require are_windows_for(categories, limits, covered, windows),
    is_selection(order, categories.size)
  require 0 <= index <= order.size, skips_none(categories, order[..index])
  require 0 <= item < categories.size, not order[..index].has(item)

  claim 0 <= next <= item and not order[..index].has(next)
  claim windows[next].earliest <= windows[item].earliest
  claim is_room_right(windows[next].earliest, limits, categories[item], count)

  turns_are_places(categories, order, index, item)
  better_window_is_no_later(categories, limits, covered, windows, next, item)
}

proof fn sooner_room_is_shallower<Category: Key + Owned>(
  shown: [Category],
  limits: [Limit<Category>],
  size: Int,
  category: Category,
  earliest: i128,
  other: Category,
  other_earliest: i128,
) {
  spec count = count_in(shown, category, size)
  spec other_count = count_in(shown, other, size)

  require is_room_right(earliest, limits, category, count)
  require is_room_right(other_earliest, limits, other, other_count)

  claim has_room_sooner(shown, limits, size, category, other) == (earliest < other_earliest)
}

proof fn soonest_room_is_favored<Category: Key + Owned>(
  categories: [Category],
  limits: [Limit<Category>],
  covered: Int,
  windows: [Window],
  order: [Int],
  index: Int,
  item: Int,
) {
  spec shown = categories_in(categories, order)

  require are_windows_for(categories, limits, covered, windows),
    is_selection(order, categories.size)
  require 0 <= index < order.size, skips_none(categories, order[..index])
  require has_room_soonest(windows, order[..index], order[index])
  require 0 <= item < categories.size, not order[..index].has(item)

  claim not has_room_sooner(shown, limits, index, categories[item], shown[index])
  claim order[index] <= item
    or has_room_sooner(shown, limits, index, shown[index], categories[item])

  (chosen, own, other) = (order[index], shown[index], categories[item])
  next_has_right_room(categories, limits, covered, windows, order, index, chosen)
  next_has_right_room(categories, limits, covered, windows, order, index, item)
  next = item_with_rank(categories, other, count_in(shown, other, index), item + 1)
  sooner_room_is_shallower(
    shown,
    limits,
    index,
    own,
    windows[chosen].earliest,
    other,
    windows[next].earliest,
  )
}

proof fn early_has_room_soonest<Category: Key + Owned>(
  categories: [Category],
  limits: [Limit<Category>],
  covered: Int,
  windows: [Window],
  order: [Int],
) {
  require are_windows_for(categories, limits, covered, windows), carries_on(windows, covered, order)
  require order.size == categories.size, is_selection(order, categories.size)
  claim favors_soonest_room(categories, limits, order, covered)

  shown = categories_in(categories, order)
  none_is_skipped(categories, limits, covered, windows, order)
  prove every index, chosen in order {
    every item, category in categories {
      if is_shown_though_barred(shown, limits, covered, index) and not order[..index].has(item) {
        not has_room_sooner(shown, limits, index, category, shown[index])
          and (chosen <= item or has_room_sooner(shown, limits, index, shown[index], category))
      }
    }
  } by {
    shown_barred_is_stuck(categories, limits, covered, windows, order, index)
    soonest_room_is_favored(categories, limits, covered, windows, order, index, item)
  }
}

proof fn others_are_best<Category: Key + Owned>(
  categories: [Category],
  limits: [Limit<Category>],
  covered: Int,
  windows: [Window],
  order: [Int],
) {
  require are_windows_for(categories, limits, covered, windows), carries_on(windows, covered, order)
  require order.size == categories.size, is_selection(order, categories.size)
  claim is_best_effort(categories, limits, order, covered)

  none_is_skipped(categories, limits, covered, windows, order)
  prove every rival: Order {
    every index in 0..order.size {
      if not is_shown_though_barred(categories_in(categories, order), limits, covered, index) {
        not (does_what_it_can(categories, limits, rival.items, covered)
          and is_closer(rival.items, order, index))
      }
    }
  } by {
    if index < covered {
      shown_barred_is_stuck(categories, limits, covered, windows, order, index)
      rival_is_no_closer(categories, limits, covered, windows, rival.items, index, order[index])
    } else {
      best_left_is_closest(rival.items, order, index, categories.size)
    }
  }
}

pub proof fn carrying_on_is_best<Category: Key + Owned>(
  categories: [Category],
  limits: [Limit<Category>],
  covered: Int,
  windows: [Window],
  order: [Int],
) {
  require are_windows_for(categories, limits, covered, windows), carries_on(windows, covered, order)
  require order.size == categories.size, keeps_deadlines(windows, order, covered)
  claim is_stable(categories, order), does_what_it_can(categories, limits, order, covered)
  claim favors_soonest_room(categories, limits, order, covered)
  claim is_best_effort(categories, limits, order, covered)

  none_is_skipped(categories, limits, covered, windows, order)
  deadlines_use_up_category(categories, limits, covered, windows, order)
  early_only_when_all_barred(categories, limits, covered, windows, order)
  early_has_room_soonest(categories, limits, covered, windows, order)
  others_are_best(categories, limits, covered, windows, order)
}
