// Worked examples of limits that are given more than once.
import variety { Conflict, Limit, Promotion, Share, Unmet }
import ./calls { Call, half, miss, order, promotion_of }

test "a broken limit that's given twice is reported twice, each in its place" {
  (a, l) = (Limit.at_most('a', half), Limit.at_least('l', Share(1, 4)))
  page = Call("a1 a2 a3 b1", [a, l, a]).best_effort()
  expect order(page.placements) == "a1 b1 a2 a3"
  expect page.misses == [miss(a, 4, 1, 1), miss(l, 4, 1, 1), miss(a, 4, 1, 1)]
}

test "equal shares are each reported, but a promotion or a refusal names only the first" {
  (tenths, fifth) = (Limit.at_most('a', Share(2, 10)), Limit.at_most('a', Share(1, 5)))
  call = Call("a1 a2 a3 b1", [tenths, fifth, tenths])
  expect call.unmet() == Unmet { depth: 3, cause: :all_capped([tenths]) }

  page = call.best_effort()
  expect order(page.placements) == "a1 b1 a2 a3"
  expect promotion_of(page.placements, "b1") == Promotion { limit: tenths, depth: 2 }
  expect page.misses == [miss(tenths, 3, 2, 2), miss(fifth, 3, 2, 2), miss(tenths, 3, 2, 2)]
}

test "each copy of a limit is reported ahead of the general cap" {
  local = Limit.at_least('l', half)
  page = Call("a1 a2 a3 l1", [local, local], cap: half).best_effort()
  expect order(page.placements) == "a1 l1 a2 a3"
  expect page.misses
    == [miss(local, 4, 1, 1), miss(local, 4, 1, 1), miss(Limit.at_most('a', half), 4, 1, 1)]
}

test "a conflict names a repeated limit once" {
  (a, b) = (Limit.at_least('a', Share(2, 3)), Limit.at_least('b', Share(2, 3)))
  call = Call("a1 a2 b1 b2 o1", [a, b, a, b])
  expect call.unmet() == Unmet { depth: 3, cause: :conflict([a, b]) }
  expect call.conflict() == Conflict { depth: 3, limits: [a, b] }
}
