// Worked examples of the order that best effort gives when the limits can't be met.
import variety { Limit, Promotion, Share, Unmet }
import ./calls { Call, half, miss, order, promotion_of, third }

test "a maximum goes on holding after another category has run out" {
  items = "c1 c2 c3 c4 c5 o1 o2 o3 l1"
  (local, chain) = (Limit.at_least('l', third), Limit.at_most('c', half))
  page = Call(items, [local, chain]).best_effort()
  expect order(page.placements) == "c1 o1 l1 c2 c3 o2 c4 o3 c5"
  expect page.placements[2].displacement == 6
  expect promotion_of(page.placements, "l1") == Promotion { limit: local, depth: 3 }
  for (item, depth) in [("o1", 2), ("o2", 6), ("o3", 8)] {
    expect promotion_of(page.placements, item) == Promotion { limit: chain, depth }
  }

  expect page.misses == [miss(local, 6, 4, 2)]
  expect Call(items, [local, chain]).strict() fails Unmet { depth: 6, .. }
}

test "a minimum goes on holding after another category has run out" {
  (a, b) = (Limit.at_least('a', third), Limit.at_least('b', third))
  page = Call("o1 o2 o3 o4 a1 b1 b2", [a, b]).best_effort()
  expect order(page.placements) == "o1 a1 b1 o2 o3 b2 o4"
  expect promotion_of(page.placements, "b2") == Promotion { limit: b, depth: 6 }
  expect page.misses == [miss(a, 6, 2, 1)]
}

test "when every item is barred, one gets the place and counts toward its category" {
  (a, b) = (Limit.at_most('a', third), Limit.at_most('b', third))
  page = Call("a1 a2 a3 a4 b1 b2 b3 b4", [b, a]).best_effort()
  expect order(page.placements) == "a1 b1 a2 b2 a3 b3 a4 b4"
  promoted = page.placements.filter(placed => placed.promotion is not none)
  expect promoted.map(placed => placed.item) == ["b1", "b2", "b3"]
  expect page.misses == [miss(a, 3, 5, 1), miss(b, 6, 2, 1)]
}

test "a barred place goes to the item that would have room soonest, and a tie to the better" {
  (a, b) = (Limit.at_most('a', Share(1, 4)), Limit.at_most('b', half))
  page = Call("a1 a2 a3 a4 b1 b2 b3 b4", [a, b], through: 6).best_effort()
  expect order(page.placements) == "a1 b1 b2 a2 b3 b4 a3 a4"
  expect page.misses == [miss(a, 4, 1, 1), miss(b, 6, 1, 1)]
}

test "room is found however far past the covered depths it lies" {
  (a, b) = (Share(1, 9223372036854775807), Share(1, 9223372036854775806))
  page = Call("a1 a2 a3 b1 b2 b3", [Limit.at_most('a', a), Limit.at_most('b', b)], through: 4)
    .best_effort()
  expect order(page.placements) == "a1 b1 b2 a2 a3 b3"
}

test "a maximum of zero never has room, so its items come after all that would" {
  (z, a) = (Limit.at_most('z', Share(0, 1)), Limit.at_most('a', Share(1, 4)))
  page = Call("z1 z2 a1 a2 a3", [z, a], through: 4).best_effort()
  expect order(page.placements) == "a1 a2 a3 z1 z2"
  expect page.misses == [miss(a, 2, 3, 2), miss(z, 4, 1, 1)]
}

test "a share of zero gives way only when nothing else is left" {
  ban = Limit.at_most('a', Share(0, 1))
  page = Call("a1 a2 b1 b2", [ban], through: 3).best_effort()
  expect order(page.placements) == "b1 b2 a1 a2" and page.misses == [miss(ban, 3, 1, 1)]
}
