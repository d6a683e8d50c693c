// Worked examples of the order that both calls give when the limits can be met.
import variety { Limit, Promotion, Share }
import ./calls { Call, half, order, promotions, third }

test "a list that already complies comes back unchanged" {
  expect order(Call("b1 a1 a2 b2", [Limit.at_least('b', half), Limit.at_most('a', half)]).met())
    == "b1 a1 a2 b2"
  expect order(Call("a1 a2 b1").met()) == "a1 a2 b1"
  expect order(Call("a1 a2", [Limit.at_most('z', Share(0, 1)), Limit.at_least('z', third)]).met())
    == "a1 a2"
  expect order(Call("", [Limit.at_least('z', Share(1, 1))]).met()) == ""
}

test "a minimum promotes an item no further than it has to" {
  limit = Limit.at_least('b', third)
  result = Call("a1 a2 a3 a4 b1 b2", [limit]).met()
  expect result.map(placement => placement.item) == ["a1", "a2", "b1", "a3", "a4", "b2"]
  expect result.map(placement => placement.displacement) == [0, 0, 2, -1, -1, 0]
  expect result[2].promotion == Promotion { limit, depth: 3 }
  expect result.count(placement => placement.promotion is not none) == 1
}

test "a maximum promotes whatever comes next" {
  limit = Limit.at_most('a', half)
  result = Call("a1 a2 b1 c1", [limit]).met()
  expect result.map(placement => placement.item) == ["a1", "b1", "a2", "c1"]
  expect result[1].promotion == Promotion { limit, depth: 2 }
}

test "minimums that fall due together are started on early" {
  limits = ['b', 'c', 'd'].map(category => Limit.at_least(category, Share(1, 4)))
  result = Call("a1 a2 a3 d1 c1 b1", limits).met()
  expect order(result) == "a1 d1 c1 b1 a2 a3"
  expect result[1].promotion.map(promotion => "{promotion}")
    == "at least 1/4 d (rounded down) in the first 4"
}

test "stricter rounding acts from the first place" {
  expect order(Call("a1 a2 b1", [Limit.at_least('b', third, :up)]).met()) == "b1 a1 a2"
  expect order(Call("a1 b1 b2", [Limit.at_most('a', third, :down)]).met()) == "b1 b2 a1"
}

test "a share of zero keeps a category out of the top, and loses none of it" {
  expect order(Call("a1 b1 a2 b2 b3", [Limit.at_most('a', Share(0, 1))], through: 2).met())
    == "b1 b2 a1 a2 b3"
}

test "limits that can be met give the strict call's placements, and no misses" {
  limits = [Limit.at_least('l', third)]
  page = Call("c1 c2 c3 l1", limits).best_effort()
  expect order(page.placements) == "c1 c2 l1 c3"
  expect page.placements == Call("c1 c2 c3 l1", limits).strict() and page.misses == []
}

test "with no depth covered, even limits that conflict leave the list unchanged" {
  limits = [Limit.at_least('a', Share(1, 1)), Limit.at_most('a', Share(0, 1))]
  placements = Call("a1 a2 b1", limits, through: 0, cap: Share(0, 1)).met()
  expect order(placements) == "a1 a2 b1" and promotions(placements) == []
}
