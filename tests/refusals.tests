// Worked examples of when each call is refused, and what the refusal names.
import variety { BestEffort, Conflict, Limit, Miss, Share, Unmet, rerank, rerank_best_effort }
import ./calls { Call, half, miss, order, third }

test "limits that fail further down can still hold at the top" {
  items = "a1 a2 a3 a4 b1"
  limits = [Limit.at_least('b', half)]
  expect Call(items, limits, through: each(none, 4, 1000)).unmet()
    is some(Unmet { depth: 4, cause: :runs_short(_) })
  expect order(Call(items, limits, through: 3).met()) == "a1 b1 a2 a3 a4"
  expect order(Call(items, limits, through: 0).met()) == items
}

test "maximums alone are never a conflict, even if they cover every value of the type" {
  items = [true, false, true, false]
  limits = [Limit.at_most(true, third), Limit.at_most(false, third)]
  _ = rerank(items, is_local => is_local, limits) catch unmet {
    expect unmet == Unmet { depth: 3, cause: :all_capped(limits) }
    return
  }

  panic("neither category may have the third place")
}

test "maximums that cover every value of the type are carried on with" {
  limits = [Limit.at_most(true, third), Limit.at_most(false, third)]
  page = rerank_best_effort([true, false, true, false], is_local => is_local, limits)
  expect page.placements.all(placed => placed.displacement == 0)
  expect page.misses
    == [Miss { limit: limits[0], first_depth: 3, depths_broken: 1, most_missed: 1 }]
}

const conflicting: List<Limit<Char>> = [
  Limit.at_least('a', Share(2, 3)),
  Limit.at_most('o', half),
  Limit.at_least('b', Share(2, 3)),
]

test "a conflict is refused whatever the list holds, even if a category runs short sooner" {
  call = Call(each("o1 o2 o3", "b1 a1 o1", "a1 a2 a3 b1 b2 b3"), conflicting)
  expect call.conflict() == Conflict { depth: 3, limits: [conflicting[0], conflicting[2]] }
}

test "the strict call gives a shortage that comes before a conflict" {
  expect Call("o1 o2 o3", conflicting).unmet()
      is some(Unmet { depth: 2, cause: :runs_short(short) })
    and short.limit == conflicting[0]
}

test "a conflict below the covered depths isn't refused" {
  (items, through) = each(("o1 o2 o3", 2), ("o1 o2", 100))
  page = Call(items, conflicting, through).best_effort()
  expect order(page.placements) == items
    and page.misses == conflicting.map(limit => miss(limit, 2, 1, 1))
}

test "no items give no placements and no misses" {
  expect Call("", conflicting, through: each(none, 2)).best_effort()
    == BestEffort { placements: [], misses: [] }
}
