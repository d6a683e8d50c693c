// Finds the new order of a list of categories, or why there's none.

import ./audit
import ./conflicts { Conflict, first_conflict }
import ./feasibility { Unmet, has_right_cause }
import ./limits { Limit }
import ./placing { Pick, order_of }
import ./proofs/fitting
import ./proofs/merit
import ./proofs/renaming
import ./rules {
  Order, can_hold, can_meet, categories_in, complies, does_what_it_can, favors_soonest_room,
  has_spare_category, is_best_effort, is_best_order, is_stable, meets,
}
import ./windows { windows_for }

pub fn arrange<Category: Key + Copy + Owned>(
  categories: [Category],
  limits: [Limit<Category>],
  covered: Size,
) -> List<Pick> fails Unmet<Category> {
  require covered <= categories.size
  claim terminates
  claim never panics
  claim if succeeds {
    result.size == categories.size
      and meets(categories, limits, order_of(result), covered)
      and is_stable(categories, order_of(result))
      and is_best_order(categories, limits, order_of(result), covered)
      and every index, pick in result {
        merit.is_explained(categories, limits, covered, order_of(result)[..index], pick)
      }
  }

  claim if complies(categories, limits, covered) {
    succeeds and every index, pick in result { pick.item == index and pick.reason is none }
  }

  claim succeeds == can_meet(categories, limits, covered)
  claim if fails unmet {
    1 <= unmet.depth <= covered
      and can_meet(categories, limits, unmet.depth - 1)
      and not can_meet(categories, limits, unmet.depth)
      and has_right_cause(categories, limits, unmet)
  }

  // No order is returned unchecked, since that's all that guards the other types of category.
  claim if succeeds {
    confirm<Category>(categories, limits, covered, result) returned _
      or audit.meets_limits<Category>(categories, limits, covered) returned true
  }

  if audit.meets_limits(categories, limits, covered) {
    spec unchanged = Order { items: range_list(0, categories.size) }
    prove categories_in(categories, unchanged.items) == categories
    return List.filled_by(categories.size, item => Pick { item, reason: none })
  }

  windows = windows_for(categories, limits, covered)
  if feasibility.first_unmet(categories, limits, covered, windows) is some(unmet) { fail unmet }
  proof fitting.windows_can_fit(categories, limits, covered, windows)
  picks = placing.place_all(windows, covered)
  proof fitting.windows_are_enough(categories, limits, covered, windows, order_of(picks), covered)
  proof merit.best_first_is_best(categories, limits, covered, windows, order_of(picks))
  prove every index, pick in picks {
    merit.is_explained(categories, limits, covered, order_of(picks)[..index], pick)
  } by {
    merit.right_reason_explains(categories, limits, covered, windows, order_of(picks), index, pick)
  }

  confirm(categories, limits, covered, picks)
  picks
}

// Like `arrange`, but fails only if the limits conflict. Only the items that there are get windows,
// so a minimum never calls for more than its category has.
pub fn arrange_best_effort<Category: Key + Copy + Owned>(
  categories: [Category],
  limits: [Limit<Category>],
  covered: Size,
) -> List<Pick> fails Conflict<Category> {
  require covered <= categories.size
  claim terminates
  claim never panics
  claim if succeeds {
    result.size == categories.size
      and does_what_it_can(categories, limits, order_of(result), covered)
      and is_stable(categories, order_of(result))
      and favors_soonest_room(categories, limits, order_of(result), covered)
      and is_best_effort(categories, limits, order_of(result), covered)
      and every index, pick in result {
        merit.is_explained(categories, limits, covered, order_of(result)[..index], pick)
      }
  }

  claim if can_meet(categories, limits, covered) { succeeds }
  claim if succeeds and has_spare_category(limits) { can_hold(limits, covered) }
  claim if fails conflict {
    conflict.depth <= covered and conflict.is_first_of(limits) and not can_hold(limits, covered)
  }

  claim if succeeds {
    confirm<Category>(categories, limits, 0, result) returned _
      or audit.meets_limits<Category>(categories, limits, covered) returned true
  }

  if audit.meets_limits(categories, limits, covered) {
    prove categories_in(categories, range_list(0, categories.size)) == categories
    proof fitting.shown_can_hold(categories, limits, covered)
    proof merit.meeting_is_enough(categories, limits, range_list(0, categories.size), covered)
    return List.filled_by(categories.size, item => Pick { item, reason: none })
  }

  proof if can_meet(categories, limits, covered) {
    fitting.met_can_hold(categories, limits, covered)
  }

  if first_conflict(limits, covered) is some(conflict) { fail conflict }
  windows = windows_for(categories, limits, covered)
  proof renaming.no_conflict_is_never_overbooked(categories, limits, covered, windows)
  picks = placing.place_all(windows, covered)
  proof merit.carrying_on_is_best(categories, limits, covered, windows, order_of(picks))
  prove every index, pick in picks {
    merit.is_explained(categories, limits, covered, order_of(picks)[..index], pick)
  } by {
    merit.right_reason_explains(categories, limits, covered, windows, order_of(picks), index, pick)
  }

  // A broken limit is for the report to find, so this only checks the items.
  confirm(categories, limits, 0, picks)
  picks
}

// The proofs are only for the types of category that proved.stet has, so this checks the order for
// the sake of the others. No claim rests on it, since its caller has to prove that it will pass.
fn confirm<Category: Key + Copy + Owned>(
  categories: [Category],
  limits: [Limit<Category>],
  covered: Size,
  picks: [Pick],
) {
  proved require picks.size == categories.size
    and meets(categories, limits, order_of(picks), covered)
    and is_stable(categories, order_of(picks))

  is_right = picks.size == categories.size
    and audit.keeps_category_order(categories, picks.map(pick => Int(pick.item)))
    and audit.meets_limits(picks.map(pick => categories[pick.item]), limits, covered)
  if not is_right {
    panic("the new order breaks a rule, which is a bug in variety")
  }
}
