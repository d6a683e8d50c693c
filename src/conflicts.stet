// Finds where limits conflict, whatever list they're used on. It tries them on a made-up stock of
// items, which has all that the minimums call for, and spare ones that no limit applies to.

import ./blame
import ./feasibility { Unmet, chosen }
import ./jam { first_jam }
import ./limits { Limit }
import ./windows { windows_for }

// These limits can't all hold through `depth`, even with an endless supply of items. Without any
// one of them, the others can.
pub data Conflict<Category: Owned> { depth: Size, limits: List<Limit<Category>> }

pub Conflict<Category: Owned + Shown> is Shown {
  fn text(self) -> Text { feasibility.conflict_text(@depth, @limits) }
}

// The stock's categories are numbers, since the caller's type may have no value to spare.
const spare = -1

// Returns none if the limits can all hold as far as `through`.
pub fn first_conflict<Category: Key + Copy + Owned>(
  limits: [Limit<Category>],
  through: Size,
) -> Conflict<Category>? {
  numbered = number_categories(limits)

  // Many large minimums could call for far more items by `through` than memory holds. There's no
  // need to look past a depth that they overfill, so the stock is grown only until they do.
  var horizon: Size = 0, stock = List<Int>()
  while horizon < through and stock.size <= horizon {
    horizon = min(2 * horizon + 1, through)
    stock = called_for(numbered, horizon)
  }

  // Limits that can hold need only enough spare items to fill the places, and more would slow every
  // call. Others may use those up before they get to their conflict, and are then given plenty.
  stock.grow_to(horizon, spare)
  var windows = windows_for(stock, numbered, horizon)
  var jam = try first_jam(windows, horizon)
  if not jam.is_late {
    stock.grow_by(horizon, spare)
    windows = windows_for(stock, numbered, horizon)
    jam = try first_jam(windows, horizon)
  }

  blamed = blame.conflicting_limits(stock, numbered, jam.depth, windows, proof_only(horizon))
  Conflict { depth: jam.depth, limits: chosen(limits, blamed) }
}

// Replaces each category with the index of its first limit.
fn number_categories<Category: Key + Copy + Owned>(limits: [Limit<Category>]) -> List<Limit<Int>> {
  var numbers = Map<Category, Int>(), numbered = List<Limit<Int>>()
  for index, limit in limits {
    category = numbers.get_or_insert(limit.category, index)
    numbered.push(Limit {
      category,
      bound: limit.bound,
      share: limit.share,
      rounding: limit.rounding,
    })
  }

  numbered
}

// The category of each item that the minimums call for by `depth`.
fn called_for(numbered: [Limit<Int>], depth: Size) -> List<Int> {
  var stock = List<Int>(), counts = List.filled(numbered.size, 0)
  for limit in numbered {
    if limit.bound is not :minimum { continue }
    lacking = limit.quota(depth) - counts[limit.category]
    if lacking > 0 {
      stock.grow_by(lacking, limit.category)
      counts[limit.category] += lacking
    }
  }

  stock
}
