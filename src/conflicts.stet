// Finds where limits conflict, whatever list they're used on. It tries them on a made-up stock of
// items, which has all that the minimums call for, and spare ones that no limit applies to.

part proofs/stock

import ./blame
import ./jam { first_jam }
import ./limits { Limit, listed }
import ./proofs/counting { count_at_least }
import ./proofs/fitting { has_opened, is_inside, keeps_windows }
import ./proofs/renaming {
  alike_can_hold, alike_conflict, are_alike, can_hold_with_spare, is_spare,
}
import ./rules {
  Lineup, Order, are_some_of, can_hold, can_meet, count_in, has_spare_category, is_conflict, meets,
  rank_of, runs_short,
}
import ./windows { Window, are_windows_for, windows_for }

// These limits can't all hold through `depth`, even with an endless supply of items. Without any
// one of them, the others can.
pub data Conflict<Category: Owned> { depth: Size, limits: List<Limit<Category>> }

pub Conflict<Category: Owned + Shown> is Shown {
  fn text(self) -> Text { conflict_text(@depth, @limits) }
}

pub fn conflict_text<Category: Owned + Shown>(depth: Size, limits: [Limit<Category>]) -> Text {
  "the limits conflict at depth {depth}: {listed(limits)}"
}

// Whether this is the first depth at which the limits conflict, and names the right ones of them.
pub spec fn Conflict.is_first_of<Category: Key + Owned>(self, limits: [Limit<Category>]) -> Bool {
  @depth >= 1
    and not can_hold(limits, @depth)
    and (if has_spare_category(limits) { can_hold(limits, @depth - 1) })
    and are_some_of(@limits, limits)
    and is_conflict(limits, @limits, @depth)
}

// The stock's categories are numbers, since the caller's type may have no value to spare.
const spare = -1

// Returns none if the limits can all hold as far as `covered`.
pub fn first_conflict<Category: Key + Copy + Owned>(
  limits: [Limit<Category>],
  covered: Size,
) -> Conflict<Category>? {
  claim if result is some(conflict) {
    conflict.depth <= covered and conflict.is_first_of(limits) and not can_hold(limits, covered)
  } else {
    can_hold_with_spare(limits, covered)
      and if has_spare_category(limits) { can_hold(limits, covered) }
  }

  numbered = number_categories(limits)
  prove is_spare(numbered, spare) and has_spare_category(numbered)
  proof alike_can_hold(numbered, limits, covered)

  // Many large minimums could call for far more items by `covered` than memory holds. There's no
  // need to look past a depth that they overfill, so the stock is grown only until they do.
  var horizon: Size = 0, stock = List<Int>()
  while horizon < covered and stock.size <= horizon {
    // Every item is due by the horizon, which is why more items than places must be a conflict.
    invariant horizon <= covered and is_called_stock(stock, numbered, horizon)
    decreases covered - horizon

    horizon = min(2 * horizon + 1, covered)
    stock = called_for(numbered, horizon)
  }

  // Limits that can hold need only enough spare items to fill the places, and more would slow every
  // call. Others may use those up before they get to their conflict, and are then given plenty.
  spec called = stock
  stock.grow_to(horizon, spare)
  var windows = windows_for(stock, numbered, horizon)
  proof stock_tells_what_holds(called, stock, numbered, horizon, covered, windows)
  var jam = try first_jam(windows, horizon)
  if not jam.is_late {
    stock.grow_by(horizon, spare)
    windows = windows_for(stock, numbered, horizon)
    proof stock_tells_what_holds(called, stock, numbered, horizon, covered, windows)
    jam = try first_jam(windows, horizon)
    proof count_at_least(
      windows.size,
      windows.size - horizon,
      windows.size,
      item => has_opened(windows, item, jam.depth),
    )
  }

  blamed = blame.conflicting_limits(stock, numbered, jam.depth, windows, proof_only(horizon))
  proof {
    alike_conflict(numbered, limits, blamed, jam.depth)
    conflict_cannot_hold(limits, blamed.map(index => limits[index]), jam.depth, jam.depth)
  }

  Conflict { depth: jam.depth, limits: blame.limits_at(limits, blamed) }
}

// Replaces each category with the index of its first limit.
fn number_categories<Category: Key + Copy + Owned>(limits: [Limit<Category>]) -> List<Limit<Int>> {
  claim are_alike(limits, result) and are_numbered(result)

  var numbers = Map<Category, Int>(), numbered = List<Limit<Int>>()
  for index, limit in limits {
    invariant every done in 0..index {
      numbers.get(limits[done].category) == numbered[done].category
    }

    invariant every other, number in numbers {
      0 <= number < index and limits[number].category == other
    }

    category = numbers.get_or_insert(limit.category, index)
    numbered.push(Limit {
      category,
      bound: limit.bound,
      share: limit.share,
      rounding: limit.rounding,
    })
  }

  numbered
}

// The category of each item that the minimums call for by `depth`.
fn called_for(numbered: [Limit<Int>], depth: Size) -> List<Int> {
  proved require are_numbered(numbered)
  claim is_called_stock(result, numbered, depth)

  var stock = List<Int>(), counts = List.filled(numbered.size, 0)
  for index, limit in numbered {
    invariant every other in numbered {
      counts[other.category] == count_in(stock, other.category, stock.size)
    }

    invariant every done in 0..index { not runs_short(stock, numbered[done], depth) }

    if limit.bound is not :minimum { continue }
    lacking = limit.quota(depth) - counts[limit.category]
    if lacking > 0 {
      spec before = stock
      stock.grow_by(lacking, limit.category)
      proof topped_up(before, stock, numbered, limit, depth)
      counts[limit.category] += lacking
    }
  }

  stock
}
