// Why the made-up stock jams just where the limits conflict.

part of conflicts

// Whether some minimum calls for the item by `depth`.
spec fn is_called_for<Category: Key + Owned>(
  stock: [Category],
  limits: [Limit<Category>],
  item: Int,
  depth: Int,
) -> Bool {
  0 <= item < stock.size
    and any limit in limits { limit.calls_for(stock[item], rank_of(stock, item), depth) }
}

spec fn are_numbered(limits: [Limit<Int>]) -> Bool {
  every limit in limits { 0 <= limit.category < limits.size }
}

// Whether the stock has just the items that the minimums call for by `depth`.
spec fn is_called_stock<Category: Key + Owned>(
  stock: [Category],
  limits: [Limit<Category>],
  depth: Int,
) -> Bool {
  (every limit in limits { not runs_short(stock, limit, depth) })
    and every item in 0..stock.size { is_called_for(stock, limits, item, depth) }
}

// Whether nothing runs short by `horizon`, and that's `covered` unless the minimums overfill it.
spec fn is_stocked<Category: Key + Owned>(
  stock: [Category],
  limits: [Limit<Category>],
  horizon: Int,
  covered: Int,
) -> Bool {
  0 <= horizon <= covered
    and (every limit in limits { not runs_short(stock, limit, horizon) })
    and (horizon == covered
      or (stock.size > horizon
        and every item in 0..horizon + 1 { is_called_for(stock, limits, item, horizon) }))
}

proof fn added_counts<Category: Key + Owned>(
  stock: [Category],
  longer: [Category],
  added: Category,
  category: Category,
  depth: Int,
) {
  require stock.is_prefix_of(longer), 0 <= depth <= longer.size
  require every item in stock.size..longer.size { longer[item] == added }
  claim count_in(longer, category, depth)
    == count_in(stock, category, min(depth, stock.size))
      + if category == added { max(depth - stock.size, 0) } else { 0 }

  if depth > stock.size { added_counts(stock, longer, added, category, depth - 1) }
}

proof fn topped_up<Category: Key + Owned>(
  stock: [Category],
  longer: [Category],
  limits: [Limit<Category>],
  limit: Limit<Category>,
  depth: Int,
) {
  spec added = longer.size - stock.size

  require stock.is_prefix_of(longer),
    every item in stock.size..longer.size { longer[item] == limit.category }
  require limits.has(limit), limit.bound is :minimum
  require count_in(stock, limit.category, stock.size) + added == limit.exact_quota(depth)
  require every item in 0..stock.size { is_called_for(stock, limits, item, depth) }

  claim every other in limits {
    count_in(longer, other.category, longer.size)
      == count_in(stock, other.category, stock.size)
        + if other.category == limit.category { added } else { 0 }
  } by {
    added_counts(stock, longer, limit.category, other.category, longer.size)
  }

  claim every item in 0..longer.size { is_called_for(longer, limits, item, depth) } by {
    added_counts(stock, longer, limit.category, longer[item], item)
  }
}

proof fn more_is_stocked<Category: Key + Owned>(
  stock: [Category],
  longer: [Category],
  limits: [Limit<Category>],
  horizon: Int,
  covered: Int,
) {
  require is_stocked(stock, limits, horizon, covered), stock.is_prefix_of(longer)
  claim is_stocked(longer, limits, horizon, covered)
}

proof fn kept_windows_hold<Category: Key + Owned>(
  stock: [Category],
  limits: [Limit<Category>],
  horizon: Int,
  covered: Int,
  windows: [Window],
  depth: Int,
) {
  require is_stocked(stock, limits, horizon, covered),
    are_windows_for(stock, limits, horizon, windows),
    depth <= horizon
  require any order: Order { keeps_windows(windows, order.items, depth) }
  claim can_meet(stock, limits, depth), can_hold(limits, depth), depth < horizon or depth == covered

  prove every order: Order {
    if keeps_windows(windows, order.items, depth) { meets(stock, limits, order.items, depth) }
  } by {
    fitting.windows_are_enough(stock, limits, horizon, windows, order.items, depth)
  }

  fitting.met_can_hold(stock, limits, depth)
  if horizon < covered {
    count_at_least(windows.size, 0, horizon + 1, item => is_inside(windows, item, 1, horizon))
    fitting.overbooked_is_unmet(stock, limits, horizon, windows, 1, horizon)
  }
}

proof fn stock_tells_what_holds<Category: Key + Owned>(
  called: [Category],
  stock: [Category],
  limits: [Limit<Category>],
  horizon: Int,
  covered: Int,
  windows: [Window],
) {
  require is_stocked(called, limits, horizon, covered), called.is_prefix_of(stock)
  require are_windows_for(stock, limits, horizon, windows)
  claim every order: Order {
    every depth in 0..horizon + 1 {
      if keeps_windows(windows, order.items, depth) {
        can_meet(stock, limits, depth)
          and can_hold(limits, depth)
          and (depth < horizon or depth == covered)
      }
    }
  } by {
    kept_windows_hold(stock, limits, horizon, covered, windows, depth)
  }

  claim every limit in limits { not runs_short(stock, limit, horizon) }

  more_is_stocked(called, stock, limits, horizon, covered)
}

proof fn conflict_cannot_hold<Category: Key + Owned>(
  limits: [Limit<Category>],
  named: [Limit<Category>],
  depth: Int,
  deeper: Int,
) {
  require is_conflict(limits, named, depth),
    0 <= depth <= deeper,
    every limit in named { limits.has(limit) }
  claim not can_hold(limits, deeper)

  prove every lineup: Lineup<Category> { not lineup.meets(limits, deeper) } by {
    fitting.shown_can_hold(lineup.shown, named, depth)
  }
}
