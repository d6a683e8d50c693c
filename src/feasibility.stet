// Decides whether any order meets the limits, and if none does, finds where they fail and why.

import ./blame
import ./conflicts
import ./jam { Jam, first_jam }
import ./limits { Limit, first_depth_with_quota, listed }
import ./proofs/all_capped { all_capped_is_no_conflict, maximums_are_right }
import ./proofs/fitting { is_overbooked, keeps_windows }
import ./rules {
  Order, are_some_of, can_hold, can_meet, count_in, has_spare_category, is_all_capped, is_conflict,
  meets, runs_short,
}
import ./windows { Window, are_windows_for }

// No order meets the limits through `depth`, though some order does through the depth before it.
pub data Unmet<Category: Owned> { depth: Size, cause: Cause<Category> }

// If there are several causes at one depth, the first of these is given.
pub type Cause<Category: Owned> =
  // A category has fewer items than its minimum asks for.
  | runs_short(Shortage<Category>)
  // These limits can't all hold at once, even with an endless supply of items. Without any one of
  // them, the others can hold through this depth.
  | conflict(List<Limit<Category>>)
  // For each category that has items left, one maximum that its next item would break.
  | all_capped(List<Limit<Category>>)

pub data Shortage<Category: Owned> { limit: Limit<Category>, needed: Size, available: Size }

pub Unmet<Category: Owned + Shown> is Shown {
  fn text(self) -> Text {
    match @cause {
      :runs_short(Shortage { limit, needed, available }) => "{limit.category} runs short at depth {@depth}: {limit} needs {needed}, and the list has {available}"
      :conflict(limits) => conflicts.conflict_text(@depth, limits)
      :all_capped(limits) =>
        "every item that's left is over a limit at depth {@depth}: {listed(limits)}"
    }
  }
}

// Returns none if the limits can be met.
internal fn first_unmet<Category: Key + Copy + Owned>(
  categories: [Category],
  limits: [Limit<Category>],
  covered: Size,
  windows: [Window],
) -> Unmet<Category>? {
  proved require are_windows_for(categories, limits, covered, windows)
  claim if result is some(unmet) {
    1 <= unmet.depth <= covered
      and can_meet(categories, limits, unmet.depth - 1)
      and not can_meet(categories, limits, unmet.depth)
  } else {
    can_meet(categories, limits, covered)
  }

  claim if result is some(unmet) { has_right_cause(categories, limits, unmet) }

  shortage = first_shortage(categories, limits, covered)
  proof if shortage is some(Unmet { depth, cause: :runs_short(short) }) {
    fitting.shortage_is_unmet(categories, limits, short.limit, depth)
  }

  supplied = if shortage is some(unmet) { unmet.depth - 1 } else { covered }
  prove every order: Order {
    every depth in 0..supplied + 1 {
      if keeps_windows(windows, order.items, depth) {
        meets(categories, limits, order.items, depth)
      }
    }
  } by {
    fitting.windows_are_enough(categories, limits, covered, windows, order.items, depth)
  }

  Jam { depth, is_late } = first_jam(windows, supplied) else return shortage
  if is_late {
    prove every start in 1..depth + 2 {
      if is_overbooked(windows, start, depth) { not can_meet(categories, limits, depth) }
    } by {
      fitting.overbooked_is_unmet(categories, limits, covered, windows, start, depth)
    }

    blamed = blame.conflicting_limits(categories, limits, depth, windows, proof_only(covered))
    Unmet { depth, cause: :conflict(blame.limits_at(limits, blamed)) }
  } else {
    proof fitting.underbooked_is_unmet(categories, limits, covered, windows, depth)
    barring = blame.barring_maximums(categories, depth, windows)
    named = blame.limits_at(limits, barring)
    proof maximums_are_right(categories, limits, covered, windows, depth, barring, named)
    proof all_capped_is_no_conflict(categories, limits, covered, windows, depth)
    Unmet { depth, cause: :all_capped(named) }
  }
}

// Whether the cause is the first that applies, and names the right ones of the caller's limits.
pub spec fn has_right_cause<Category: Key + Owned>(
  categories: [Category],
  limits: [Limit<Category>],
  unmet: Unmet<Category>,
) -> Bool {
  is_supplied = every limit in limits { not runs_short(categories, limit, unmet.depth) }
  match unmet.cause {
    :runs_short(shortage) => is_shortage(categories, limits, unmet.depth, shortage)
    :conflict(named) =>
      is_supplied and are_some_of(named, limits) and is_conflict(limits, named, unmet.depth)
    :all_capped(named) => is_supplied
      and are_some_of(named, limits)
      and is_all_capped(categories, limits, named, unmet.depth)
      and if has_spare_category(limits) { can_hold(limits, unmet.depth) }
  }
}

fn first_shortage<Category: Key + Copy + Owned>(
  categories: [Category],
  limits: [Limit<Category>],
  covered: Size,
) -> Unmet<Category>? {
  claim is_first_shortage(categories, limits, covered, result)

  var supply = Map<Category, Int>()
  for index, category in categories {
    invariant every other: Category {
      (supply.get(other) else 0) == count_in(categories, other, index)
    }

    supply.increment(category)
  }

  var first: Unmet<Category>? = none
  for index, limit in limits {
    invariant is_first_shortage(categories, limits[..index], covered, first)

    if limit.bound is not :minimum { continue }
    available = supply.get(limit.category) else 0
    needed = available + 1
    depth = first_depth_with_quota(limit, needed)
    if depth > covered or (first is some(earlier) and earlier.depth <= depth) { continue }
    first = Unmet { depth: Size(depth), cause: :runs_short(Shortage { limit, needed, available }) }
  }

  first
}

spec fn is_first_shortage<Category: Key + Owned>(
  categories: [Category],
  limits: [Limit<Category>],
  covered: Int,
  first: Unmet<Category>?,
) -> Bool {
  unmet = first else return every limit in limits { not runs_short(categories, limit, covered) }
  1 <= unmet.depth <= covered
    and (every limit in limits { not runs_short(categories, limit, unmet.depth - 1) })
    and unmet.cause is :runs_short(shortage)
    and is_shortage(categories, limits, unmet.depth, shortage)
}

// Whether this names the first of the limits that run short at `depth`, with the right numbers.
pub spec fn is_shortage<Category: Key + Owned>(
  categories: [Category],
  limits: [Limit<Category>],
  depth: Int,
  shortage: Shortage<Category>,
) -> Bool {
  limits.first_where(limit => runs_short(categories, limit, depth)) == shortage.limit
    and shortage.available == count_in(categories, shortage.limit.category, categories.size)
    and shortage.needed == shortage.limit.exact_quota(depth)
}
