// Worked examples of which limit a promotion names.
import variety { Limit, Promotion, Share, Unmet }
import ./calls { Call, half, miss, order, promotion_of, promotions, third }

test "an item that passes a better one has a reason, even if it ends up no higher" {
  result = Call("a1 b1 c1", [Limit.at_least('c', third, :up), Limit.at_least('b', half)]).met()
  expect result[1].item == "b1" and result[1].displacement == 0
  expect result[1].promotion == Promotion { limit: Limit.at_least('b', half), depth: 2 }
}

test "of two minimums that call for an item at the same depth, the first is named" {
  (loose, strict) = (Limit.at_least('a', half), Limit.at_least('a', Share(2, 3)))
  (first, second) = each((loose, strict), (strict, loose))
  expect Call("b1 b2 a1", [first, second], through: 2).met()[1].promotion
    == Promotion { limit: first, depth: 2 }
}

test "of two maximums that bar an item for as long, the first is named" {
  (loose, strict) = (Limit.at_most('a', half), Limit.at_most('a', third))
  (first, second) = each((loose, strict), (strict, loose))
  expect Call("a1 a2 b1", [first, second], through: 2).met()[1].promotion
    == Promotion { limit: first, depth: 2 }
}

test "a barred item that passes a better one names the maximum that barred the best" {
  cap = Share(1, 10)
  call = Call("a1 a2 a3 b1 b2 b3", through: 4, cap: cap)
  (a, b) = (Limit.at_most('a', cap), Limit.at_most('b', cap))
  expect call.unmet() == Unmet { depth: 3, cause: :all_capped([a, b]) }

  page = call.best_effort()
  expect order(page.placements) == "a1 b1 a2 b2 a3 b3" and page.placements[3].displacement == 1
  expect promotions(page.placements) == [
    "b1: at most 1/10 a (rounded up) in the first 2",
    "b2: at most 1/10 a (rounded up) in the first 4",
  ]

  expect page.misses == [miss(a, 3, 2, 1), miss(b, 4, 1, 1)]
}

test "room is judged by all of a category's maximums, but a promotion looks only to `through`" {
  (loose, tight) = (Limit.at_most('a', Share(1, 10)), Limit.at_most('a', Share(1, 30)))
  limits = [loose, tight, Limit.at_most('b', Share(1, 20))]
  page = Call("a1 a2 b1 b2", limits, through: 3).best_effort()
  expect order(page.placements) == "a1 b1 b2 a2"
  expect promotion_of(page.placements, "b2") == Promotion { limit: loose, depth: 3 }
}

test "an item that's barred from the first place still names the maximum that barred the best" {
  (a, b) = (Limit.at_most('a', third, :down), Limit.at_most('b', half, :down))
  page = Call("a1 a2 b1 b2", [a, b]).best_effort()
  expect order(page.placements) == "b1 a1 b2 a2"
  expect promotions(page.placements) == [
    "b1: at most 1/3 a (rounded down) in the first 1",
    "b2: at most 1/3 a (rounded down) in the first 3",
  ]

  expect page.misses == [miss(b, 1, 2, 1), miss(a, 2, 2, 1)]
}
