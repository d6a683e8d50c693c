// Worked examples of the best-effort call.
import variety { BestEffort, Conflict, Limit, Miss, Promotion, Share, Unmet, rerank_best_effort }
import ./calls { Call, half, miss, order, promotion_of, third }

test "limits that can be met give the strict call's placements, and no misses" {
  limits = [Limit.at_least('l', third)]
  page = Call("c1 c2 c3 l1", limits).best_effort()
  expect order(page.placements) == "c1 c2 l1 c3"
  expect page.placements == Call("c1 c2 c3 l1", limits).strict() and page.misses == []
}

test "a maximum goes on holding after another category has run out" {
  items = "c1 c2 c3 c4 c5 o1 o2 o3 l1"
  (local, chain) = (Limit.at_least('l', third), Limit.at_most('c', half))
  page = Call(items, [local, chain]).best_effort()
  expect order(page.placements) == "c1 o1 l1 c2 c3 o2 c4 o3 c5"
  expect page.placements[2].displacement == 6
  expect promotion_of(page.placements, "l1") == Promotion { limit: local, depth: 3 }
  for (item, depth) in [("o1", 2), ("o2", 6), ("o3", 8)] {
    expect promotion_of(page.placements, item) == Promotion { limit: chain, depth }
  }

  expect page.misses == [miss(local, 6, 4, 2)]
  expect Call(items, [local, chain]).strict() fails Unmet { depth: 6, .. }
}

test "a minimum goes on holding after another category has run out" {
  (a, b) = (Limit.at_least('a', third), Limit.at_least('b', third))
  page = Call("o1 o2 o3 o4 a1 b1 b2", [a, b]).best_effort()
  expect order(page.placements) == "o1 a1 b1 o2 o3 b2 o4"
  expect promotion_of(page.placements, "b2") == Promotion { limit: b, depth: 6 }
  expect page.misses == [miss(a, 6, 2, 1)]
}

test "when every item is barred, one gets the place and counts toward its category" {
  (a, b) = (Limit.at_most('a', third), Limit.at_most('b', third))
  page = Call("a1 a2 a3 a4 b1 b2 b3 b4", [b, a]).best_effort()
  expect order(page.placements) == "a1 b1 a2 b2 a3 b3 a4 b4"
  promoted = page.placements.filter(placed => placed.promotion is not none)
  expect promoted.map(placed => placed.item) == ["b1", "b2", "b3"]
  expect page.misses == [miss(a, 3, 5, 1), miss(b, 6, 2, 1)]
}

test "a barred place goes to the item that would have room soonest, and a tie to the better" {
  (a, b) = (Limit.at_most('a', Share(1, 4)), Limit.at_most('b', half))
  page = Call("a1 a2 a3 a4 b1 b2 b3 b4", [a, b], through: 6).best_effort()
  expect order(page.placements) == "a1 b1 b2 a2 b3 b4 a3 a4"
  expect page.misses == [miss(a, 4, 1, 1), miss(b, 6, 1, 1)]
}

test "room is found however far past the covered depths it lies" {
  (a, b) = (Share(1, 9223372036854775807), Share(1, 9223372036854775806))
  page = Call("a1 a2 a3 b1 b2 b3", [Limit.at_most('a', a), Limit.at_most('b', b)], through: 4)
    .best_effort()
  expect order(page.placements) == "a1 b1 b2 a2 a3 b3"
}

test "a maximum of zero never has room, so its items come after all that would" {
  (z, a) = (Limit.at_most('z', Share(0, 1)), Limit.at_most('a', Share(1, 4)))
  page = Call("z1 z2 a1 a2 a3", [z, a], through: 4).best_effort()
  expect order(page.placements) == "a1 a2 a3 z1 z2"
  expect page.misses == [miss(a, 2, 3, 2), miss(z, 4, 1, 1)]
}

test "room is judged by all of a category's maximums, but a promotion looks only to `through`" {
  (loose, tight) = (Limit.at_most('a', Share(1, 10)), Limit.at_most('a', Share(1, 30)))
  limits = [loose, tight, Limit.at_most('b', Share(1, 20))]
  page = Call("a1 a2 b1 b2", limits, through: 3).best_effort()
  expect order(page.placements) == "a1 b1 b2 a2"
  expect promotion_of(page.placements, "b2") == Promotion { limit: loose, depth: 3 }
}

test "misses are sorted by first depth and then as given, and end at `through`" {
  (l, c, z) =
    (Limit.at_least('l', Share(1, 4)), Limit.at_most('c', half), Limit.at_least('z', half))
  page = Call("c1 c2 c3 c4 c5 o1", [l, c, z], through: 5).best_effort()
  expect order(page.placements) == "c1 o1 c2 c3 c4 c5"
  expect page.misses == [miss(z, 2, 4, 2), miss(l, 4, 2, 1), miss(c, 4, 2, 1)]
}

test "a broken limit that's given twice is reported twice, each in its place" {
  (a, l) = (Limit.at_most('a', half), Limit.at_least('l', Share(1, 4)))
  page = Call("a1 a2 a3 b1", [a, l, a]).best_effort()
  expect order(page.placements) == "a1 b1 a2 a3"
  expect page.misses == [miss(a, 4, 1, 1), miss(l, 4, 1, 1), miss(a, 4, 1, 1)]
}

test "a share of zero gives way only when nothing else is left" {
  ban = Limit.at_most('a', Share(0, 1))
  page = Call("a1 a2 b1 b2", [ban], through: 3).best_effort()
  expect order(page.placements) == "b1 b2 a1 a2" and page.misses == [miss(ban, 3, 1, 1)]
}

const conflicting: List<Limit<Char>> = [
  Limit.at_least('a', Share(2, 3)),
  Limit.at_most('o', half),
  Limit.at_least('b', Share(2, 3)),
]

test "a conflict is refused whatever the list holds, even if a category runs short sooner" {
  call = Call(each("o1 o2 o3", "b1 a1 o1", "a1 a2 a3 b1 b2 b3"), conflicting)
  expect call.conflict() == Conflict { depth: 3, limits: [conflicting[0], conflicting[2]] }
}

test "the strict call gives a shortage that comes before a conflict" {
  expect Call("o1 o2 o3", conflicting).unmet()
      is some(Unmet { depth: 2, cause: :runs_short(short) })
    and short.limit == conflicting[0]
}

test "a conflict below the covered depths isn't refused" {
  (items, through) = each(("o1 o2 o3", 2), ("o1 o2", 100))
  page = Call(items, conflicting, through).best_effort()
  expect order(page.placements) == items
    and page.misses == conflicting.map(limit => miss(limit, 2, 1, 1))
}

test "no items give no placements and no misses" {
  expect Call("", conflicting, through: each(none, 2)).best_effort()
    == BestEffort { placements: [], misses: [] }
}

test "maximums that cover every value of the type are carried on with" {
  limits = [Limit.at_most(true, third), Limit.at_most(false, third)]
  page = rerank_best_effort([true, false, true, false], is_local => is_local, limits)
  expect page.placements.all(placed => placed.displacement == 0)
  expect page.misses
    == [Miss { limit: limits[0], first_depth: 3, depths_broken: 1, most_missed: 1 }]
}

test "each item is asked for its category once, whether the limits are met, missed or in conflict" {
  items: List<Int> = [0, 2, 1]
  limits: List<Limit<Int>> = [
    Limit.at_least(1, each(third, half, Share(1, 1))),
    Limit.at_most(1, each(half, Share(1, 1))),
  ]
  var asked = List<Int>()
  _ = rerank_best_effort(items, item => {
    asked.push(item)
    item % 2
  }, limits) catch _ {}

  expect asked.sorted() == [0, 1, 2]
}

type Initial { byte: u8 }

test "items may be borrowed, and a category needn't be printable" {
  limits = [Limit.at_least(Initial { byte: 'b' }, half)]
  page = rerank_best_effort("a1 a2 a3 b1".words().list(), word => Initial { byte: word[0] }, limits)
  expect page.placements[1].item == "b1" and page.misses.size == 1
}
