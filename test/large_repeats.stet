// Repeats limits on large lists, and checks that the repeats cost little more than reading them,
// whatever the call's outcome is. A pass over a category's items for each repeat takes minutes.
import random
import variety { Conflict, Limit, Miss, Placement, Share, Unmet, rerank, rerank_best_effort }

const size = 1_000_000
const seller_count = 100_000

// The best items are all from seller 0.
const top_count = 150_000

// This leaves room for noise, and for a report that has an entry for every repeat.
const max_slowdown = 3

type Call = strict | best_effort
type Answer = placed(List<Placement<Int, Int>>) | unmet(Unmet<Int>) | conflict(Conflict<Int>)

data Outcome { answer: Answer, misses: List<Miss<Int>> = [] }
data Problem { name: Text, limits: List<Limit<Int>>, through: Size = size, cap: Share? = none }

data WrongAnswer { name: Text }
data TooSlow { name: Text }

fn Call.outcome(self, items: [Int], problem: Problem) -> Outcome {
  Problem { limits, through, cap, .. } = problem
  match self {
    :strict => {
      placements = rerank(items, seller => seller, limits, through, cap) catch unmet {
        return Outcome { answer: :unmet(unmet) }
      }

      Outcome { answer: :placed(placements) }
    }
    :best_effort => {
      page = rerank_best_effort(items, seller => seller, limits, through, cap) catch conflict {
        return Outcome { answer: :conflict(conflict) }
      }

      Outcome { answer: :placed(page.placements), misses: page.misses }
    }
  }
}

// The limits, and then each of them again for every item of its seller, in no particular order.
fn Problem.repeated(self, items: [Int]) -> Problem {
  limits_on = @limits.group_by(limit => limit.category)
  var repeats = items.flat_map(seller => copy (limits_on.get(seller) else [])), rng = random.new(1)
  rng.shuffle(edit repeats)
  Problem { ..self, limits: @limits + repeats }
}

// A busy machine can stall any one run, so it takes several slow ones in a row to fail.
fn Call.compare(self, items: [Int], once: Problem) {
  (name, repeated) = ("{@name}, {once.name}", once.repeated(items))
  for _ in 0..5 {
    start = Clock.monotonic()
    expected = @outcome(items, once)
    distinct = Set.of(repeated.limits)
    middle = Clock.monotonic()
    found = @outcome(items, repeated)
    (fair, taken) = (middle - start, Clock.monotonic() - middle)
    is_right = distinct.size == once.limits.size
      and found.answer == expected.answer
      and Set.of(found.misses) == Set.of(expected.misses)
    if not is_right { fail WrongAnswer { name } }
    Console.print(
      "{name}: {taken.ms()} ms, against {fair.ms()} ms to call once and read the repeats"
    )
    if taken <= fair * max_slowdown { return }
  }

  fail TooSlow { name }
}

fn problems() -> List<Problem> {
  sellers = List.filled_by(seller_count, seller => Int(seller))
  tenth: List<Limit<Int>> = [Limit.at_least(0, Share(1, 10))]
  [
    Problem { name: "unchanged", limits: caps_on(sellers, Share(1, 1)) },
    Problem { name: "maximums", limits: caps_on(sellers, Share(1, 5)), through: 100 },
    Problem { name: "minimums", limits: tenth + [Limit.at_least(1, Share(1, 50))], through: 100 },
    Problem { name: "general cap", limits: tenth, cap: Share(1, 5) },
    Problem { name: "short", limits: [Limit.at_least(0, Share(1, 2))] },
    Problem { name: "all over", limits: caps_on(sellers, Share(1, 2 * seller_count)) },
    Problem { name: "conflict", limits: tenth + caps_on([0], Share(99_999, size)) },
  ]
}

fn caps_on(sellers: [Int], share: Share) -> List<Limit<Int>> {
  sellers.map(seller => Limit.at_most(seller, share))
}

// A maximum is written once for each item, where once for each seller would do.
fn five_sellers() {
  (name, fifth) = ("five sellers", Share(1, 5))
  items = List.filled_by(100_000, index => Int(index / 20_000))
  expected = rerank(items, seller => seller, caps_on([0, 1, 2, 3, 4], fifth), through: 100)
  start = Clock.monotonic()
  placements = rerank(items, seller => seller, caps_on(items, fifth), through: 100)
  page = rerank_best_effort(items, seller => seller, caps_on(items, fifth), through: 100)
  taken = Clock.monotonic() - start
  if placements != expected or page.placements != expected { fail WrongAnswer { name } }
  Console.print("{name}: {taken.ms()} ms for both calls")
  if taken > 1s { fail TooSlow { name } }
}

fn main() {
  items = List.filled_by(size, index => if index < top_count { 0 } else { index % seller_count })
  for problem in problems() {
    for call in Call.all { call.compare(items, problem) }
  }

  five_sellers()
}
