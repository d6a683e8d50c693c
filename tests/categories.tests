// Worked examples of what the calls ask of a caller's items and categories.
import variety { Limit, Share, rerank, rerank_best_effort }
import ./calls { half, third }

test "the strict call asks each item for its category once, whatever the outcome" {
  items: List<Int> = [0, 2, 1]
  limits: List<Limit<Int>> = [Limit.at_least(1, each(third, half, Share(1, 1)))]
  var asked = List<Int>()
  _ = rerank(items, item => {
    asked.push(item)
    item % 2
  }, limits) catch _ {}

  expect asked.sorted() == [0, 1, 2]
}

test "best effort asks each item for its category once, whatever the outcome" {
  items: List<Int> = [0, 2, 1]
  limits: List<Limit<Int>> = [
    Limit.at_least(1, each(third, half, Share(1, 1))),
    Limit.at_most(1, each(half, Share(1, 1))),
  ]
  var asked = List<Int>()
  _ = rerank_best_effort(items, item => {
    asked.push(item)
    item % 2
  }, limits) catch _ {}

  expect asked.sorted() == [0, 1, 2]
}

type Initial { byte: u8 }

test "the strict call takes borrowed items, and a category that isn't printable" {
  limits = [Limit.at_least(Initial { byte: 'b' }, half)]
  result = rerank("a1 a2 b1".words().list(), word => Initial { byte: word[0] }, limits)
  expect result[1].item == "b1"
}

test "best effort takes borrowed items, and a category that isn't printable" {
  limits = [Limit.at_least(Initial { byte: 'b' }, half)]
  page = rerank_best_effort("a1 a2 a3 b1".words().list(), word => Initial { byte: word[0] }, limits)
  expect page.placements[1].item == "b1" and page.misses.size == 1
}
