// Why an order that carries on only breaks a limit where it has to, and why no other such order is
// closer to merit order.

part of merit

// A category is capped just when its best remaining item's window is still shut.
proof fn capped_is_shut<Category: Key + Owned>(
  categories: [Category],
  limits: [Limit<Category>],
  through: Int,
  windows: [Window],
  order: [Int],
  index: Int,
  item: Int,
) {
  require are_windows_for(categories, limits, through, windows),
    is_selection(order, categories.size)
  require 0 <= index < through <= order.size, skips_none(categories, order[..index])
  require 0 <= item < categories.size, not order[..index].has(item)
  claim if is_capped(categories_in(categories, order), limits, categories[item], index + 1) {
    not is_ready(windows, order[..index], item)
  } else {
    not is_stuck(windows, order[..index])
  }

  (shown, category) = (categories_in(categories, order), categories[item])
  turns_are_places(categories, order, index, item)
  next = item_with_rank(categories, category, count_in(shown, category, index), item + 1)
  turns_are_places(categories, order, index, next)
  window_at(categories, limits, through, windows, next, index + 1)
  better_item_is_sooner(categories, limits, through, windows, next, item)
}

proof fn deadlines_use_up_category<Category: Key + Owned>(
  categories: [Category],
  limits: [Limit<Category>],
  through: Int,
  windows: [Window],
  order: [Int],
) {
  require are_windows_for(categories, limits, through, windows),
    keeps_deadlines(windows, order, windows.size)
  claim is_short_only_when_out(categories, categories_in(categories, order), limits, through)

  shown = categories_in(categories, order)
  prove every limit in limits {
    every depth in 0..through + 1 {
      if limit.bound is :minimum and not holds_at(shown, limit, depth) {
        count_in(shown, limit.category, depth)
          == count_in(categories, limit.category, categories.size)
      }
    }
  } by {
    count_against_best(categories, limit.category, order, depth, limit.exact_quota(depth))
  }
}

proof fn early_only_when_all_capped<Category: Key + Owned>(
  categories: [Category],
  limits: [Limit<Category>],
  through: Int,
  windows: [Window],
  order: [Int],
) {
  require are_windows_for(categories, limits, through, windows), carries_on(windows, order)
  require order.size == categories.size, is_selection(order, categories.size)
  claim is_over_only_when_forced(categories, limits, order, through)

  shown = categories_in(categories, order)
  none_is_skipped(categories, limits, through, windows, order)
  prove every index in 0..through {
    every item, category in categories {
      if is_capped(shown, limits, shown[index], index + 1) and not order[..index].has(item) {
        is_capped(shown, limits, category, index + 1)
      }
    }
  } by {
    capped_is_shut(categories, limits, through, windows, order, index, order[index])
    capped_is_shut(categories, limits, through, windows, order, index, item)
  }
}

proof fn rival_is_no_closer<Category: Key + Owned>(
  categories: [Category],
  limits: [Limit<Category>],
  through: Int,
  windows: [Window],
  rival: [Int],
  index: Int,
  item: Int,
) {
  require are_windows_for(categories, limits, through, windows),
    does_what_it_can(categories, limits, rival, through)
  require 0 <= index < rival.size,
    skips_none(categories, rival[..index]),
    goes_next(windows, rival[..index], item)
  claim item <= rival[index]

  if is_best_next(windows, rival[..index], item) {
    if index < through {
      capped_is_shut(categories, limits, through, windows, rival, index, item)
    }

    rival_could_go_next(categories, limits, through, windows, rival, index)
  }
}

pub proof fn carrying_on_is_best<Category: Key + Owned>(
  categories: [Category],
  limits: [Limit<Category>],
  through: Int,
  windows: [Window],
  order: [Int],
) {
  require are_windows_for(categories, limits, through, windows), carries_on(windows, order)
  require order.size == categories.size, keeps_deadlines(windows, order, windows.size)
  claim is_stable(categories, order), does_what_it_can(categories, limits, order, through)
  claim is_best_effort(categories, limits, order, through)

  none_is_skipped(categories, limits, through, windows, order)
  deadlines_use_up_category(categories, limits, through, windows, order)
  early_only_when_all_capped(categories, limits, through, windows, order)
  prove every rival: Order {
    every index in 0..order.size {
      not (does_what_it_can(categories, limits, rival.items, through)
        and is_closer(rival.items, order, index))
    }
  } by {
    rival_is_no_closer(categories, limits, through, windows, rival.items, index, order[index])
  }
}

pub proof fn meeting_is_enough<Category: Key + Owned>(
  categories: [Category],
  limits: [Limit<Category>],
  order: [Int],
  through: Int,
) {
  require order.size == categories.size, meets(categories, limits, order, through)
  claim does_what_it_can(categories, limits, order, through)
}
