// Worked examples of the best-effort report.
import variety { Limit, Share, Shortage, Unmet }
import ./calls { Call, half, miss, order }

test "misses are sorted by first depth and then as given, and end at `through`" {
  (l, c, z) =
    (Limit.at_least('l', Share(1, 4)), Limit.at_most('c', half), Limit.at_least('z', half))
  page = Call("c1 c2 c3 c4 c5 o1", [l, c, z], through: 5).best_effort()
  expect order(page.placements) == "c1 o1 c2 c3 c4 c5"
  expect page.misses == [miss(z, 2, 4, 2), miss(l, 4, 2, 1), miss(c, 4, 2, 1)]
}

test "the report has the cap after a given limit that breaks at the same depth" {
  local = Limit.at_least('l', half)
  call = Call("a1 a2 a3 l1", [local], cap: half)
  shortage = Shortage { limit: local, needed: 2, available: 1 }
  expect call.unmet() == Unmet { depth: 4, cause: :runs_short(shortage) }

  page = call.best_effort()
  expect order(page.placements) == "a1 l1 a2 a3"
  expect page.misses == [miss(local, 4, 1, 1), miss(Limit.at_most('a', half), 4, 1, 1)]
}

test "a cap of zero is no conflict, and the report has an entry for each category" {
  cap = Share(0, 1)
  call = Call("b1 a1", cap: cap)
  (a, b) = (Limit.at_most('a', cap), Limit.at_most('b', cap))
  expect call.unmet() == Unmet { depth: 1, cause: :all_capped([b, a]) }
  expect call.best_effort().misses == [miss(b, 1, 2, 1), miss(a, 2, 1, 1)]
}
