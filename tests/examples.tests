// Worked examples of the strict call.
import variety { Limit, Promotion, Share, Unmet, rerank }
import ./calls { Call, half, order, third }

test "a minimum promotes an item no further than it has to" {
  limit = Limit.at_least('b', third)
  result = Call("a1 a2 a3 a4 b1 b2", [limit]).met()
  expect result.map(placement => placement.item) == ["a1", "a2", "b1", "a3", "a4", "b2"]
  expect result.map(placement => placement.displacement) == [0, 0, 2, -1, -1, 0]
  expect result[2].promotion == Promotion { limit, depth: 3 }
  expect result.count(placement => placement.promotion is not none) == 1
}

test "a maximum promotes whatever comes next" {
  limit = Limit.at_most('a', half)
  result = Call("a1 a2 b1 c1", [limit]).met()
  expect result.map(placement => placement.item) == ["a1", "b1", "a2", "c1"]
  expect result[1].promotion == Promotion { limit, depth: 2 }
}

test "minimums that fall due together are started on early" {
  limits = ['b', 'c', 'd'].map(category => Limit.at_least(category, Share(1, 4)))
  result = Call("a1 a2 a3 d1 c1 b1", limits).met()
  expect order(result) == "a1 d1 c1 b1 a2 a3"
  expect result[1].promotion.map(promotion => "{promotion}")
    == "at least 1/4 d (rounded down) in the first 4"
}

test "an item that passes a better one has a reason, even if it ends up no higher" {
  result = Call("a1 b1 c1", [Limit.at_least('c', third, :up), Limit.at_least('b', half)]).met()
  expect result[1].item == "b1" and result[1].displacement == 0
  expect result[1].promotion == Promotion { limit: Limit.at_least('b', half), depth: 2 }
}

test "of two minimums that call for an item at the same depth, the first is named" {
  (loose, strict) = (Limit.at_least('a', half), Limit.at_least('a', Share(2, 3)))
  (first, second) = each((loose, strict), (strict, loose))
  expect Call("b1 b2 a1", [first, second], through: 2).met()[1].promotion
    == Promotion { limit: first, depth: 2 }
}

test "of two maximums that bar an item for as long, the first is named" {
  (loose, strict) = (Limit.at_most('a', half), Limit.at_most('a', third))
  (first, second) = each((loose, strict), (strict, loose))
  expect Call("a1 a2 b1", [first, second], through: 2).met()[1].promotion
    == Promotion { limit: first, depth: 2 }
}

test "stricter rounding acts from the first place" {
  expect order(Call("a1 a2 b1", [Limit.at_least('b', third, :up)]).met()) == "b1 a1 a2"
  expect order(Call("a1 b1 b2", [Limit.at_most('a', third, :down)]).met()) == "b1 b2 a1"
}

test "a list that already complies comes back unchanged" {
  expect order(Call("b1 a1 a2 b2", [Limit.at_least('b', half), Limit.at_most('a', half)]).met())
    == "b1 a1 a2 b2"
  expect order(Call("a1 a2 b1").met()) == "a1 a2 b1"
  expect order(Call("a1 a2", [Limit.at_most('z', Share(0, 1)), Limit.at_least('z', third)]).met())
    == "a1 a2"
  expect order(Call("", [Limit.at_least('z', Share(1, 1))]).met()) == ""
}

test "limits that fail further down can still hold at the top" {
  items = "a1 a2 a3 a4 b1"
  limits = [Limit.at_least('b', half)]
  expect Call(items, limits, through: each(none, 4, 1000)).unmet()
    is some(Unmet { depth: 4, cause: :runs_short(_) })
  expect order(Call(items, limits, through: 3).met()) == "a1 b1 a2 a3 a4"
  expect order(Call(items, limits, through: 0).met()) == items
}

test "a share of zero keeps a category out of the top, and loses none of it" {
  expect order(Call("a1 b1 a2 b2 b3", [Limit.at_most('a', Share(0, 1))], through: 2).met())
    == "b1 b2 a1 a2 b3"
}

test "each item is asked for its category once, whatever the outcome" {
  items: List<Int> = [0, 2, 1]
  limits: List<Limit<Int>> = [Limit.at_least(1, each(third, half, Share(1, 1)))]
  var asked = List<Int>()
  _ = rerank(items, item => {
    asked.push(item)
    item % 2
  }, limits) catch _ {}

  expect asked.sorted() == [0, 1, 2]
}

test "maximums alone are never a conflict, even if they cover every value of the type" {
  items = [true, false, true, false]
  limits = [Limit.at_most(true, third), Limit.at_most(false, third)]
  _ = rerank(items, is_local => is_local, limits) catch unmet {
    expect unmet == Unmet { depth: 3, cause: :all_capped(limits) }
    return
  }

  panic("neither category may have the third place")
}

type Initial { byte: u8 }

test "items may be borrowed, and a category needn't be printable" {
  limits = [Limit.at_least(Initial { byte: 'b' }, half)]
  result = rerank("a1 a2 b1".words().list(), word => Initial { byte: word[0] }, limits)
  expect result[1].item == "b1"
}
