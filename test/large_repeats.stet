// Repeats limits on large lists, and checks that the repeats cost little more than reading them,
// whatever the call's outcome is. A pass over a category's items for each repeat takes minutes.
import random
import variety { Limit, Share }
import ./helpers/calls { Answer, Call }
import ./helpers/inputs { many, maximums, size }
import ./helpers/timing { Attempt, TooSlow, WrongAnswer, check_attempts, timed }

// The best items are all from seller 0.
const top_count = 150_000

data Problem { name: Text, limits: List<Limit<Int>>, through: Size = size, cap: Share? = none }

// The limits, and then each of them again for every item of its seller, in no particular order.
fn Problem.repeated(self, items: [Int]) -> List<Limit<Int>> {
  limits_on = @limits.group_by(limit => limit.category)
  var repeats = items.flat_map(seller => copy (limits_on.get(seller) else [])), rng = random.new(1)
  rng.shuffle(edit repeats)
  @limits + repeats
}

fn compare(call: Call, items: [Int], once: Problem) {
  repeated = once.repeated(items)
  check_attempts("{call.name}, {once.name}", "to call once and read the repeats", () => {
    (expected, calling) = timed(() => call.answer(items, once.limits, once.through, once.cap))
    (distinct, reading) = timed(() => Set.of(repeated))
    (found, taken) = timed(() => call.answer(items, repeated, once.through, once.cap))
    is_right = distinct.size == once.limits.size and are_same_but_for_repeats(found, expected)
    Attempt { is_right, taken, baseline: calling + reading }
  })
}

// A report has an entry for every repeat.
fn are_same_but_for_repeats(found: Answer<Int>, expected: Answer<Int>) -> Bool {
  if found is :page(page) and expected is :page(other) {
    page.placements == other.placements and Set.of(page.misses) == Set.of(other.misses)
  } else {
    found == expected
  }
}

fn problems() -> List<Problem> {
  tenth: List<Limit<Int>> = [Limit.at_least(0, Share(1, 10))]
  [
    Problem { name: "unchanged", limits: maximums(many, Share(1, 1)) },
    Problem { name: "maximums", limits: maximums(many, Share(1, 5)), through: 100 },
    Problem { name: "minimums", limits: tenth + [Limit.at_least(1, Share(1, 50))], through: 100 },
    Problem { name: "general cap", limits: tenth, cap: Share(1, 5) },
    Problem { name: "short", limits: [Limit.at_least(0, Share(1, 2))] },
    Problem { name: "all over", limits: maximums(many, Share(1, 2 * many)) },
    Problem { name: "conflict", limits: tenth + maximums(1, Share(99_999, size)) },
  ]
}

// A maximum is written once for each item, where once for each seller would do.
fn five_sellers() {
  (name, fifth) = ("five sellers", Share(1, 5))
  items = List.filled_by(100_000, index => Int(index / 20_000))
  once = Call.strict.answer(items, maximums(5, fifth), through: 100)
  ((strict, best_effort), taken) = timed(() => {
    limits = items.map(seller => Limit.at_most(seller, fifth))
    (Call.strict.answer(items, limits, 100), Call.best_effort.answer(items, limits, 100))
  })

  is_right = strict == once and best_effort is :page(page) and once == :placed(page.placements)
  if not is_right { fail WrongAnswer { name } }
  Console.print("{name}: {taken.ms()} ms for both calls")
  if taken > 1s { fail TooSlow { name } }
}

fn main() {
  items = List.filled_by(size, index => if index < top_count { 0 } else { index % many })
  for problem in problems() {
    for call in Call.all { compare(call, items, problem) }
  }

  five_sellers()
}
