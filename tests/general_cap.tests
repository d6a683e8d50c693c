// Worked examples of the general cap.
import variety { Conflict, Limit, Promotion, Share, Shortage, Unmet }
import ./calls { Call, half, miss, order, promotion_of, promotions, quarter, third }

test "the cap works with no limits, and a promotion names it as an ordinary maximum" {
  placements = Call("a1 a2 a3 b1 b2 c1", cap: half).met()
  expect order(placements) == "a1 b1 a2 b2 a3 c1"
  expect placements.map(placed => placed.displacement) == [0, 2, -1, 1, -2, 0]
  expect promotions(placements) == [
    "b1: at most 1/2 a (rounded up) in the first 2",
    "b2: at most 1/2 a (rounded up) in the first 4",
  ]
}

test "a list that's within the cap comes back unchanged, even an empty one" {
  call = Call(each("a1 b1 c1 a2 b2 c2", ""), cap: third)
  expect order(call.met()) == call.items and promotions(call.met()) == []
}

test "the cap ends at `through`" {
  call = Call("a1 a2 a3 b1 b2 c1 d1", through: 4, cap: third)
  expect order(call.met()) == "a1 b1 c1 a2 a3 b2 d1"
}

test "a looser maximum replaces the cap for its own category only" {
  limits = [Limit.at_most('a', half)]
  placements = Call("a1 a2 b1 b2 a3 a4 c1 d1", limits, through: 6, cap: quarter).met()
  expect order(placements) == "a1 b1 a2 c1 b2 a3 a4 d1"
  expect promotions(placements) == [
    "b1: at most 1/2 a (rounded up) in the first 2",
    "c1: at most 1/4 b (rounded up) in the first 4",
  ]
}

test "a tighter maximum replaces the cap, so only it is reported" {
  own = Limit.at_most('a', quarter)
  expect Call("a1 a2 a3", [own], cap: half).best_effort().misses == [miss(own, 2, 2, 2)]
}

test "a maximum of 1/1 exempts a category" {
  limits = [Limit.at_most('a', Share(1, 1))]
  call = Call("a1 a2 a3 a4 b1 b2", limits, through: 5, cap: quarter)
  expect order(call.met()) == call.items
}

test "a category with only minimums is still capped" {
  limits = [Limit.at_least('l', quarter)]
  placements = Call("l1 l2 a1 b1 c1 d1", limits, cap: third).met()
  expect order(placements) == "l1 a1 b1 l2 c1 d1"
  expect promotions(placements) == [
    "a1: at most 1/3 l (rounded up) in the first 2",
    "b1: at most 1/3 l (rounded up) in the first 3",
  ]
}

test "with too few categories, the strict call is refused and best effort reports the cap" {
  call = Call("a1 a2 a3 b1 b2", cap: third)
  (a, b) = (Limit.at_most('a', third), Limit.at_most('b', third))
  expect call.unmet() == Unmet { depth: 3, cause: :all_capped([a, b]) }

  page = call.best_effort()
  expect order(page.placements) == "a1 b1 a2 b2 a3"
  expect page.misses == [miss(a, 3, 2, 1)]
}

// Twenty items of a, then of b, then of c.
fn three_sellers(cap: Share) -> Call {
  items = "abc".char_list().flat_map(seller => List.filled_by(20, rank => "{seller}{rank + 1}"))
  Call(items.join(" "), through: 20, cap: cap)
}

test "too few sellers take turns, however tight the cap is" {
  call = three_sellers(each(third, Share(1, 5), Share(1, 20)))
  top = "a1 b1 c1 a2 b2 c2 a3 b3 c3 a4 b4 c4 a5 b5 c5 a6 b6 c6 a7 b7"
  rest = call.words().filter(item => not top.words().has(item))
  expect order(call.best_effort().placements) == "{top} {rest.join(" ")}"
}

test "sellers that take turns over the cap are each reported" {
  cap = Share(1, 5)
  call = three_sellers(cap)
  expect call.best_effort().misses == [
    miss(Limit.at_most('a', cap), 4, 16, 3),
    miss(Limit.at_most('b', cap), 5, 14, 3),
    miss(Limit.at_most('c', cap), 9, 11, 2),
  ]
}

test "a refusal names given limits, then caps on the categories they mention, then caps by merit" {
  rare = Share(1, 9)
  limits = [Limit.at_least('d', rare), Limit.at_least('c', rare), Limit.at_most('e', rare)]
  named = "edcba".char_list().map(category => Limit.at_most(category, rare))
  expect Call("b1 a1 a2 b2 c1 c2 d1 d2 e1 e2", limits, cap: rare).unmet()
    == Unmet { depth: 6, cause: :all_capped(named) }
}

test "a minimum above the cap is a conflict, even if the list lacks its category" {
  local = Limit.at_least('l', half)
  call = Call(each("l1 l2 a1 b1", "l1 a1 b1 c1", "a1 b1 c1 d1"), [local], cap: quarter)

  expect call.conflict() == Conflict { depth: 4, limits: [local, Limit.at_most('l', quarter)] }
}

test "a category goes over the cap before any goes over a maximum of zero" {
  (y, z) = (Limit.at_most('y', Share(0, 1)), Limit.at_most('z', Share(0, 1)))
  a = Limit.at_most('a', quarter)
  call = Call("z1 y1 z2 a1 a2", [y, z], through: 4, cap: quarter)
  expect call.unmet() == Unmet { depth: 2, cause: :all_capped([y, z, a]) }

  page = call.best_effort()
  expect order(page.placements) == "a1 a2 z1 y1 z2"
  expect promotions(page.placements) == [
    "a1: at most 0/1 z (rounded up) in the first 1",
    "a2: at most 0/1 z (rounded up) in the first 2",
  ]

  expect page.misses == [miss(a, 2, 3, 1), miss(z, 3, 2, 1), miss(y, 4, 1, 1)]
}

test "sellers take turns over the cap while an exempt category runs short" {
  (local, cap) = (Limit.at_least('l', third), Share(1, 6))
  (a, b) = (Limit.at_most('a', cap), Limit.at_most('b', cap))
  limits = [local, Limit.at_most('l', Share(1, 1))]
  call = Call("a1 a2 a3 b1 b2 b3 l1", limits, through: 6, cap: cap)
  expect call.unmet() == Unmet { depth: 4, cause: :all_capped([a, b]) }

  page = call.best_effort()
  expect order(page.placements) == "a1 b1 l1 a2 b2 a3 b3" and page.placements[4].displacement == 0
  expect promotion_of(page.placements, "b2") == Promotion { limit: a, depth: 5 }
  expect page.misses == [miss(a, 4, 3, 2), miss(b, 5, 2, 1), miss(local, 6, 1, 1)]
}
