// Finds the new order of a list of categories, or why there's none.

import ./audit
import ./conflicts { Conflict, first_conflict }
import ./feasibility { Unmet, has_right_cause }
import ./limits { Limit }
import ./placing { Pick, carries_on, order_of }
import ./proofs/fitting { can_fit, is_never_overbooked, keeps_deadlines, keeps_windows }
import ./proofs/merit
import ./proofs/renaming
import ./rules {
  Order, can_hold, can_meet, categories_in, complies, does_what_it_can, favors_soonest_room,
  has_spare_category, is_best_effort, is_best_order, is_stable, meets,
}
import ./windows { Window, are_windows_for, windows_for }

pub fn arrange<Category: Key + Copy + Owned>(
  categories: [Category],
  limits: [Limit<Category>],
  covered: Size,
) -> List<Pick> fails Unmet<Category> {
  require covered <= categories.size
  claim terminates
  claim never panics
  claim if succeeds {
    is_arrangement(categories, limits, covered, result)
      and meets(categories, limits, order_of(result), covered)
      and is_best_order(categories, limits, order_of(result), covered)
  }

  claim if complies(categories, limits, covered) {
    succeeds and every index, pick in result { pick.item == index and pick.reason is none }
  }

  claim succeeds == can_meet(categories, limits, covered)
  claim if fails unmet {
    1 <= unmet.depth <= covered
      and can_meet(categories, limits, unmet.depth - 1)
      and not can_meet(categories, limits, unmet.depth)
      and has_right_cause(categories, limits, unmet)
  }

  // No order is returned unchecked, since that's all that guards the other types of category.
  claim if succeeds {
    audit.meets_limits<Category>(categories, limits, covered) returned true
      or (confirm_items<Category>(categories, result) returned _
        and confirm_limits<Category>(categories, limits, covered, result) returned _)
  }

  if audit.meets_limits(categories, limits, covered) { return unchanged(categories) }
  windows = windows_for(categories, limits, covered)
  if feasibility.first_unmet(categories, limits, covered, windows) is some(unmet) { fail unmet }

  proof fitting.windows_can_fit(categories, limits, covered, windows)
  picks = reordered(categories, windows, covered, proof_only(limits))
  proof fitting.windows_are_enough(categories, limits, covered, windows, order_of(picks), covered)
  proof merit.best_first_is_best(categories, limits, covered, windows, order_of(picks))
  confirm_limits(categories, limits, covered, picks)
  picks
}

// Like `arrange`, but fails only if the limits conflict. Only the items that there are get windows,
// so a minimum never calls for more than its category has.
pub fn arrange_best_effort<Category: Key + Copy + Owned>(
  categories: [Category],
  limits: [Limit<Category>],
  covered: Size,
) -> List<Pick> fails Conflict<Category> {
  require covered <= categories.size
  claim terminates
  claim never panics
  claim if succeeds {
    is_arrangement(categories, limits, covered, result)
      and does_what_it_can(categories, limits, order_of(result), covered)
      and favors_soonest_room(categories, limits, order_of(result), covered)
      and is_best_effort(categories, limits, order_of(result), covered)
  }

  claim if can_meet(categories, limits, covered) { succeeds }
  claim if succeeds and has_spare_category(limits) { can_hold(limits, covered) }
  claim if fails conflict {
    conflict.depth <= covered and conflict.is_first_of(limits) and not can_hold(limits, covered)
  }

  // A broken limit is for the report to find, so only the items are checked.
  claim if succeeds {
    audit.meets_limits<Category>(categories, limits, covered) returned true
      or confirm_items<Category>(categories, result) returned _
  }

  if audit.meets_limits(categories, limits, covered) {
    proof fitting.shown_can_hold(categories, limits, covered)
    return unchanged(categories)
  }

  proof if can_meet(categories, limits, covered) {
    fitting.met_can_hold(categories, limits, covered)
  }

  if first_conflict(limits, covered) is some(conflict) { fail conflict }
  windows = windows_for(categories, limits, covered)

  proof renaming.no_conflict_is_never_overbooked(categories, limits, covered, windows)
  picks = reordered(categories, windows, covered, proof_only(limits))
  proof merit.carrying_on_is_best(categories, limits, covered, windows, order_of(picks))
  picks
}

// Whether `picks` has every item, keeps each category's order, and has the right reasons.
pub spec fn is_arrangement<Category: Key + Owned>(
  categories: [Category],
  limits: [Limit<Category>],
  covered: Int,
  picks: [Pick],
) -> Bool {
  picks.size == categories.size
    and is_stable(categories, order_of(picks))
    and every index, pick in picks {
      merit.is_explained(categories, limits, covered, order_of(picks)[..index], pick)
    }
}

// The answer for a list that already complies.
fn unchanged<Category: Key + Copy + Owned>(categories: [Category]) -> List<Pick> {
  claim order_of(result) == Order { items: range_list(0, categories.size) }.items
  claim categories_in(categories, order_of(result)) == categories

  List.filled_by(categories.size, item => Pick { item, reason: none })
}

// Gives every item a place by its window.
fn reordered<Category: Key + Copy + Owned>(
  categories: [Category],
  windows: [Window],
  covered: Size,
  limits: ProofOnly<List<Limit<Category>>>,
) -> List<Pick> {
  proved require are_windows_for(categories, limits, covered, windows)
    and is_never_overbooked(windows)
  claim is_arrangement(categories, limits, covered, result)
  claim carries_on(windows, covered, order_of(result))
    and keeps_deadlines(windows, order_of(result), covered)
  claim if can_fit(windows, covered) { keeps_windows(windows, order_of(result), covered) }

  picks = placing.place_all(windows, covered)
  proof merit.none_is_skipped(categories, limits, covered, windows, order_of(picks))
  prove every index, pick in picks {
    merit.is_explained(categories, limits, covered, order_of(picks)[..index], pick)
  } by {
    merit.right_reason_explains(categories, limits, covered, windows, order_of(picks), index, pick)
  }

  confirm_items(categories, picks)
  picks
}

// The proofs are only for the types of category that proved.stet has, so this and `confirm_limits`
// check the order for the sake of the others. No claim rests on them, since their callers have to
// prove that they will pass.
fn confirm_items<Category: Key + Copy + Owned>(categories: [Category], picks: [Pick]) {
  proved require picks.size == categories.size and is_stable(categories, order_of(picks))

  is_right = picks.size == categories.size
    and audit.keeps_category_order(categories, picks.map(pick => Int(pick.item)))
  if not is_right { panic(broken_rule) }
}

fn confirm_limits<Category: Key + Copy + Owned>(
  categories: [Category],
  limits: [Limit<Category>],
  covered: Size,
  picks: [Pick],
) {
  proved require meets(categories, limits, order_of(picks), covered)

  shown = picks.map(pick => categories[pick.item])
  if not audit.meets_limits(shown, limits, covered) { panic(broken_rule) }
}

const broken_rule = "the new order breaks a rule, which is a bug in variety"
