// Why the order that's placed keeps each category's, why no other is closer to merit order, and why
// its promotions name the right limits.

part effort

import ../agenda { has_time_through, is_needed }
import ../limits { Limit }
import ../placing {
  Pick, can_go_next, carries_on, goes_next, has_right_reason, has_room_soonest, is_best_next,
  is_ready, placed_in,
}
import ../rules {
  Order, categories_in, count_in, does_what_it_can, favors_soonest_room, has_room_sooner, holds_at,
  is_barred_after_better, is_barred_after_shown, is_behind_promotion, is_best_effort, is_best_left,
  is_best_order, is_closer, is_over_only_when_forced, is_selection, is_short_only_when_out,
  is_shown_though_barred, is_stable, meets, rank_of,
}
import ../windows { Window, are_windows_for, is_room_right }
import ./counting {
  count_against_best, count_at_most, each_place_is_one_turn, has_turn, has_turn_between,
  item_with_rank,
}
import ./fitting { is_stuck, keeps_deadlines, keeps_windows, window_at }

proof fn better_window_is_no_later<Category: Key + Owned>(
  categories: [Category],
  limits: [Limit<Category>],
  covered: Int,
  windows: [Window],
  better: Int,
  worse: Int,
) {
  require are_windows_for(categories, limits, covered, windows)
  require 0 <= better <= worse < categories.size, categories[better] == categories[worse]
  claim windows[better].earliest <= windows[worse].earliest
  claim windows[better].latest <= windows[worse].latest
}

// Whether `order` has, with each item, all the better ones of its category.
pub spec fn skips_none<Category: Key + Owned>(categories: [Category], order: [Int]) -> Bool {
  every item in order {
    item < categories.size and every better in 0..item {
      if categories[better] == categories[item] { order.has(better) }
    }
  }
}

proof fn turns_are_places<Category: Key + Owned>(
  categories: [Category],
  order: [Int],
  depth: Int,
  item: Int,
) {
  require is_selection(order, categories.size),
    0 <= depth <= order.size,
    skips_none(categories, order[..depth]),
    0 <= item < categories.size
  claim has_turn(categories, categories_in(categories, order), item, depth)
    == order[..depth].has(item)

  (category, rank) = (categories[item], rank_of(categories, item))
  prove count_in(categories, category, item + 1) == rank + 1
  if order[..depth].has(item) {
    count_against_best(categories, category, order, depth, rank + 1)
  } else {
    prove every better in 0..item {
      if categories[better] == category {
        rank_of(categories, better) < count_in(categories, category, better + 1)
      }
    }

    count_against_best(categories, category, order, depth, rank)
  }
}

proof fn due_items_have_turns<Category: Key + Owned>(
  categories: [Category],
  limits: [Limit<Category>],
  covered: Int,
  windows: [Window],
  shown: [Category],
  depth: Int,
) {
  require are_windows_for(categories, limits, covered, windows), 0 <= depth <= covered
  require is_short_only_when_out(categories, shown, limits, covered)
  claim every item, window in windows {
    if window.is_due(depth) { has_turn(categories, shown, item, depth) }
  } by {
    prove rank_of(categories, item) < count_in(categories, categories[item], item + 1)
  }
}

// Whatever item another order has at `index`, that one or a better one could have gone there.
proof fn rival_could_go_next<Category: Key + Owned>(
  categories: [Category],
  limits: [Limit<Category>],
  covered: Int,
  windows: [Window],
  rival: [Int],
  index: Int,
) {
  require are_windows_for(categories, limits, covered, windows),
    is_selection(rival, categories.size)
  require covered <= rival.size,
    is_short_only_when_out(categories, categories_in(categories, rival), limits, covered)
  require 0 <= index < covered, skips_none(categories, rival[..index])
  require not is_barred_after_shown(
    categories_in(categories, rival),
    limits,
    categories[rival[index]],
    index + 1,
  )

  claim any item in 0..rival[index] + 1 { can_go_next(windows, rival[..index], item) }

  size = categories.size
  shown = categories_in(categories, rival)
  placed = placed_in(rival[..index], size)
  prove every item in 0..size { has_turn(categories, shown, item, index) == placed[item] } by {
    turns_are_places(categories, rival, index, item)
  }

  next =
    item_with_rank(categories, shown[index], count_in(shown, shown[index], index), rival[index] + 1)
  window_at(categories, limits, covered, windows, next, index + 1)

  prove every depth in 0..windows[next].latest {
    has_time_through(windows, placed, index + 2, depth)
  } by {
    due_items_have_turns(categories, limits, covered, windows, shown, min(depth, covered))
    last = max(min(depth, covered), index + 1)
    each_place_is_one_turn(categories, rival, index + 1, last)
    count_at_most(
      size,
      item => is_needed(windows, placed, item, depth),
      item => has_turn_between(categories, shown, item, index + 1, last),
    )
  }

  // The rival's own order shows that its category's best remaining item leaves time for the rest.
  prove can_go_next(windows, rival[..index], next)
}

pub proof fn none_is_skipped<Category: Key + Owned>(
  categories: [Category],
  limits: [Limit<Category>],
  covered: Int,
  windows: [Window],
  order: [Int],
) {
  require are_windows_for(categories, limits, covered, windows), carries_on(windows, covered, order)
  require is_selection(order, categories.size)
  claim is_stable(categories, order)
  claim every index in 0..order.size { skips_none(categories, order[..index]) }

  prove every index, item in order {
    every better in 0..item {
      if categories[better] == categories[item] { order[..index].has(better) }
    }
  } by {
    // Wherever an item can go, so can a better one of its category.
    better_window_is_no_later(categories, limits, covered, windows, better, item)
  }
}

proof fn meeting_rival_is_no_closer<Category: Key + Owned>(
  categories: [Category],
  limits: [Limit<Category>],
  covered: Int,
  windows: [Window],
  rival: [Int],
  index: Int,
  item: Int,
) {
  require are_windows_for(categories, limits, covered, windows),
    meets(categories, limits, rival, covered)
  require 0 <= index < covered,
    skips_none(categories, rival[..index]),
    is_best_next(windows, rival[..index], item)
  claim item <= rival[index]

  rival_could_go_next(categories, limits, covered, windows, rival, index)
}

proof fn best_left_is_closest(rival: [Int], order: [Int], index: Int, size: Int) {
  require is_selection(rival, size),
    0 <= index < order.size,
    is_best_left(order[..index], order[index])
  claim not is_closer(rival, order, index)
}

pub proof fn best_first_is_best<Category: Key + Owned>(
  categories: [Category],
  limits: [Limit<Category>],
  covered: Int,
  windows: [Window],
  order: [Int],
) {
  require are_windows_for(categories, limits, covered, windows), carries_on(windows, covered, order)
  require keeps_windows(windows, order, covered)
  require order.size == categories.size, meets(categories, limits, order, covered)
  claim is_stable(categories, order), is_best_order(categories, limits, order, covered)

  none_is_skipped(categories, limits, covered, windows, order)
  prove every rival: Order {
    every index in 0..order.size {
      not (meets(categories, limits, rival.items, covered) and is_closer(rival.items, order, index))
    }
  } by {
    if index >= covered {
      // Past the covered depths, each place has the best item that's left.
      best_left_is_closest(rival.items, order, index, categories.size)
    } else if is_closer(rival.items, order, index)
        and meets(categories, limits, rival.items, covered) {
      meeting_rival_is_no_closer(
        categories,
        limits,
        covered,
        windows,
        rival.items,
        index,
        order[index],
      )
    }
  }
}

pub spec fn is_explained<Category: Key + Owned>(
  categories: [Category],
  limits: [Limit<Category>],
  covered: Int,
  above: [Int],
  pick: Pick,
) -> Bool {
  (pick.reason is none) == is_best_left(above, pick.item)
    and if pick.reason is some(reason) {
      reason.limit < limits.size
        and reason.depth <= covered
        and is_behind_promotion(
          categories,
          limits,
          above,
          pick.item,
          limits[reason.limit],
          reason.depth,
        )
    }
}

pub proof fn right_reason_explains<Category: Key + Owned>(
  categories: [Category],
  limits: [Limit<Category>],
  covered: Int,
  windows: [Window],
  order: [Int],
  index: Int,
  pick: Pick,
) {
  require are_windows_for(categories, limits, covered, windows),
    keeps_deadlines(windows, order, covered)
  require carries_on(windows, covered, order)
  require order.get(index) == Int(pick.item), has_right_reason(windows, order[..index], pick)
  claim is_explained(categories, limits, covered, order[..index], pick)

  if index < covered {
    prove every item in 0..windows.size {
      is_barred_after_better(categories, limits, item, index + 1)
        == (windows[item].earliest > index + 1)
    }
  }
}
