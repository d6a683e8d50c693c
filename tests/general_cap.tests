// Worked examples of the general cap. An item such as "b2" is in the category 'b'.
import variety {
  BestEffort, Conflict, Limit, Miss, Placement, Share, Shortage, Unmet, rerank, rerank_best_effort,
}

const half = Share(1, 2)
const third = Share(1, 3)
const quarter = Share(1, 4)

data Call { items: Text, limits: List<Limit<Char>> = [], through: Size? = none, cap: Share }

fn Call.strict(self) -> List<Placement<Text, Char>> {
  rerank(@words(), item => Char(item[0]), @limits, @through, general_cap: @cap)
}

fn Call.best_effort(self) -> BestEffort<Text, Char> {
  rerank_best_effort(@words(), item => Char(item[0]), @limits, @through, general_cap: @cap)
}

fn Call.words(self) -> List<Text> { @items.words().map(word => "{word}") }

// The placements that both calls give, with nothing missed.
fn Call.met(self) -> List<Placement<Text, Char>> {
  placements = @strict()
  expect @best_effort() == BestEffort { placements, misses: [] }
  placements
}

fn Call.unmet(self) -> Unmet<Char>? {
  _ = @strict() catch unmet { return unmet }
  none
}

fn Call.conflict(self) -> Conflict<Char>? {
  _ = @best_effort() catch conflict { return conflict }
  none
}

fn order(placements: [Placement<Text, Char>]) -> Text {
  placements.map(placed => placed.item).join(" ")
}

fn promotions(placements: [Placement<Text, Char>]) -> List<Text> {
  placements.filter_map(placed => placed.promotion.map(promotion => "{placed.item}: {promotion}"))
}

test "the cap works with no limits, and a promotion names it as an ordinary maximum" {
  placements = Call { items: "a1 a2 a3 b1 b2 c1", cap: half }.met()
  expect order(placements) == "a1 b1 a2 b2 a3 c1"
  expect placements.map(placed => placed.displacement) == [0, 2, -1, 1, -2, 0]
  expect promotions(placements) == [
    "b1: at most 1/2 a (rounded up) in the first 2",
    "b2: at most 1/2 a (rounded up) in the first 4",
  ]
}

test "the cap ends at `through`" {
  call = Call { items: "a1 a2 a3 b1 b2 c1 d1", through: 4, cap: third }
  expect order(call.met()) == "a1 b1 c1 a2 a3 b2 d1"
}

test "a looser maximum replaces the cap for its own category only" {
  limits = [Limit.at_most('a', half)]
  placements = Call { items: "a1 a2 b1 b2 a3 a4 c1 d1", limits, through: 6, cap: quarter }.met()
  expect order(placements) == "a1 b1 a2 c1 b2 a3 a4 d1"
  expect promotions(placements) == [
    "b1: at most 1/2 a (rounded up) in the first 2",
    "c1: at most 1/4 b (rounded up) in the first 4",
  ]
}

test "a maximum of 1/1 exempts a category" {
  limits = [Limit.at_most('a', Share(1, 1))]
  call = Call { items: "a1 a2 a3 a4 b1 b2", limits, through: 5, cap: quarter }
  expect order(call.met()) == call.items
}

test "a tighter maximum replaces the cap, so only it is reported" {
  own = Limit.at_most('a', quarter)
  expect Call { items: "a1 a2 a3", limits: [own], cap: half }.best_effort().misses
    == [Miss { limit: own, first_depth: 2, depths_broken: 2, most_missed: 2 }]
}

test "a category with only minimums is still capped" {
  limits = [Limit.at_least('l', quarter)]
  placements = Call { items: "l1 l2 a1 b1 c1 d1", limits, cap: third }.met()
  expect order(placements) == "l1 a1 b1 l2 c1 d1"
  expect promotions(placements) == [
    "a1: at most 1/3 l (rounded up) in the first 2",
    "b1: at most 1/3 l (rounded up) in the first 3",
  ]
}

test "with too few categories, the strict call is refused and best effort reports the cap" {
  call = Call { items: "a1 a2 a3 b1 b2", cap: third }
  (a, b) = (Limit.at_most('a', third), Limit.at_most('b', third))
  expect call.unmet() == Unmet { depth: 3, cause: :all_capped([a, b]) }

  page = call.best_effort()
  expect order(page.placements) == "a1 b1 a2 b2 a3"
  expect page.misses == [Miss { limit: a, first_depth: 3, depths_broken: 2, most_missed: 1 }]
}

// Twenty items of a, then of b, then of c.
fn three_sellers(cap: Share) -> Call {
  items = "abc".char_list().flat_map(seller => List.filled_by(20, rank => "{seller}{rank + 1}"))
  Call { items: items.join(" "), through: 20, cap }
}

test "too few sellers take turns, however tight the cap is" {
  call = three_sellers(each(third, Share(1, 5), Share(1, 20)))
  top = "a1 b1 c1 a2 b2 c2 a3 b3 c3 a4 b4 c4 a5 b5 c5 a6 b6 c6 a7 b7"
  rest = call.words().filter(item => not top.words().has(item))
  expect order(call.best_effort().placements) == "{top} {rest.join(" ")}"
}

test "sellers that take turns over the cap are each reported" {
  call = three_sellers(Share(1, 5))
  expect call.best_effort().misses == [
    Miss { limit: Limit.at_most('a', call.cap), first_depth: 4, depths_broken: 16, most_missed: 3 },
    Miss { limit: Limit.at_most('b', call.cap), first_depth: 5, depths_broken: 14, most_missed: 3 },
    Miss { limit: Limit.at_most('c', call.cap), first_depth: 9, depths_broken: 11, most_missed: 2 },
  ]
}

test "a barred item that passes a better one names the maximum that barred the best" {
  call = Call { items: "a1 a2 a3 b1 b2 b3", through: 4, cap: Share(1, 10) }
  (a, b) = (Limit.at_most('a', call.cap), Limit.at_most('b', call.cap))
  expect call.unmet() == Unmet { depth: 3, cause: :all_capped([a, b]) }

  page = call.best_effort()
  expect order(page.placements) == "a1 b1 a2 b2 a3 b3" and page.placements[3].displacement == 1
  expect promotions(page.placements) == [
    "b1: at most 1/10 a (rounded up) in the first 2",
    "b2: at most 1/10 a (rounded up) in the first 4",
  ]

  expect page.misses == [
    Miss { limit: a, first_depth: 3, depths_broken: 2, most_missed: 1 },
    Miss { limit: b, first_depth: 4, depths_broken: 1, most_missed: 1 },
  ]
}

test "the report has the cap after a given limit that breaks at the same depth" {
  local = Limit.at_least('l', half)
  call = Call { items: "a1 a2 a3 l1", limits: [local], cap: half }
  shortage = Shortage { limit: local, needed: 2, available: 1 }
  expect call.unmet() == Unmet { depth: 4, cause: :runs_short(shortage) }

  page = call.best_effort()
  expect order(page.placements) == "a1 l1 a2 a3"
  expect page.misses == [
    Miss { limit: local, first_depth: 4, depths_broken: 1, most_missed: 1 },
    Miss { limit: Limit.at_most('a', half), first_depth: 4, depths_broken: 1, most_missed: 1 },
  ]
}

test "a list that's within the cap comes back unchanged, even an empty one" {
  call = Call { items: each("a1 b1 c1 a2 b2 c2", ""), cap: third }
  expect order(call.met()) == call.items and promotions(call.met()) == []
}

test "a refusal names given limits, then caps on the categories they mention, then caps by merit" {
  rare = Share(1, 9)
  limits = [Limit.at_least('d', rare), Limit.at_least('c', rare), Limit.at_most('e', rare)]
  named = "edcba".char_list().map(category => Limit.at_most(category, rare))
  expect Call { items: "b1 a1 a2 b2 c1 c2 d1 d2 e1 e2", limits, cap: rare }.unmet()
    == Unmet { depth: 6, cause: :all_capped(named) }
}

test "a minimum above the cap is a conflict, even if the list lacks its category" {
  local = Limit.at_least('l', half)
  call = Call {
    items: each("l1 l2 a1 b1", "l1 a1 b1 c1", "a1 b1 c1 d1"),
    limits: [local],
    cap: quarter,
  }

  expect call.conflict() == Conflict { depth: 4, limits: [local, Limit.at_most('l', quarter)] }
}

test "a cap of zero is no conflict, and the report has an entry for each category" {
  call = Call { items: "b1 a1", cap: Share(0, 1) }
  (a, b) = (Limit.at_most('a', call.cap), Limit.at_most('b', call.cap))
  expect call.unmet() == Unmet { depth: 1, cause: :all_capped([b, a]) }
  expect call.best_effort().misses == [
    Miss { limit: b, first_depth: 1, depths_broken: 2, most_missed: 1 },
    Miss { limit: a, first_depth: 2, depths_broken: 1, most_missed: 1 },
  ]
}
