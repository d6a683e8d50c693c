// Compares the package with the model in model/search.tests, on many problems.
import random
import variety { Limit, Share, rerank_best_effort }
import ./model/checks {
  Effort, Outcome, best_effort_reply, check_best_effort, check_cap, check_strict, strict_reply,
}
import ./model/problems {
  banded_problem, best_effort_problems, problems_to_cap, tight_problem, with_repeats,
}
import ./model/search { Problem, category_count, with_plenty }

test "tight limits give the search's answer, and every outcome comes up often" {
  set_time_limit(120s)
  (max_size, rounds) = each((8, 10_000), (24, 3_000))
  var rng = random.new(1), outcomes = Map<Outcome, Int>()
  for _ in 0..rounds {
    outcomes.increment(check_strict(tight_problem(edit rng, max_size)))
  }

  expect Outcome.all.all(outcome => (outcomes.get(outcome) else 0) >= rounds / 50)
}

test "narrow bands give the search's answer, and often conflict" {
  set_time_limit(120s)
  var rng = random.new(1), conflicts = 0
  for _ in 0..1_000 {
    if check_strict(banded_problem(edit rng)) == :conflict { conflicts += 1 }
  }

  expect conflicts >= 250
}

// The seeds above are fixed, so this is what lets `stet test --for` try new problems of each kind.
test "tight limits and narrow bands give the search's answer from any seed" (seed: u32) {
  var rng = random.new(seed)
  _ = check_strict(tight_problem(edit rng, 24))
  _ = check_strict(banded_problem(edit rng))
}

test "a conflict isn't named if there's a smaller one inside it, over more places" {
  // It takes all five categories to overbook places 4 to 7, but only four to overbook 3 to 7.
  bands = [
    (Share(1, 5), Share(2, 7)),
    (Share(1, 7), Share(1, 4)),
    (Share(1, 6), Share(1, 5)),
    (Share(2, 7), Share(2, 5)),
    (Share(3, 10), Share(5, 12)),
  ]

  var limits = List<Limit<Int>>()
  for category, (low, high) in bands {
    limits.push(Limit.at_least(category, low))
    limits.push(Limit.at_most(category, high, :down))
  }

  expect check_strict(with_plenty(limits, 7)) == :conflict
}

type Category = Int where 0 <= it < 3
type Twelfths = Int where 0 <= it <= 12

test "any limits give the search's answer" (
  ranked: [Category],
  rules: [(Category, Twelfths, Bool, Bool)],
  through: u8,
) {
  limits = rules.map(((category, twelfths, is_minimum, rounds_up)) => Limit<Int> {
    category,
    bound: if is_minimum { :minimum } else { :maximum },
    share: Share(twelfths, 12),
    rounding: if rounds_up { :up } else { :down },
  })

  problem = Problem {
    categories: ranked.map(category => Int(category)),
    limits,
    through: min(Int(through), ranked.size),
  }

  _ = check_strict(problem)
  _ = check_best_effort(problem)
}

test "a long list that runs short far down gives the search's answer" {
  categories = List.filled_by(256, item => Int(item % 3))
  maximum = Limit.at_most(0, Share(11, 12), :down)
  limits = [maximum, maximum, Limit.at_least(0, Share(7, 12)), maximum]
  expect check_strict(Problem { categories, limits, through: 211 }) == :runs_short
}

test "best effort gives the search's answer, and every outcome comes up often" {
  set_time_limit(120s)
  rounds = 2_000
  var rng = random.new(1), efforts = Map<Effort, Int>()
  for _ in 0..rounds {
    for problem in best_effort_problems(edit rng) { efforts.increment(check_best_effort(problem)) }
  }

  expect Effort.all.all(effort => (efforts.get(effort) else 0) >= rounds / 10)
}

test "best effort gives the search's answer from any seed" (seed: u32) {
  var rng = random.new(seed)
  for problem in best_effort_problems(edit rng) { _ = check_best_effort(problem) }
}

test "a general cap acts as if it were listed, and every outcome comes up often" {
  set_time_limit(120s)
  rounds = 2_000
  var rng = random.new(1), outcomes = Map<Outcome, Int>(), efforts = Map<Effort, Int>()
  for _ in 0..rounds {
    for problem in problems_to_cap(edit rng) {
      (outcome, effort) = check_cap(problem, Share(rng.below(13), 12))
      outcomes.increment(outcome)
      efforts.increment(effort)
    }
  }

  expect Outcome.all.all(outcome => (outcomes.get(outcome) else 0) >= rounds / 20)
  expect Effort.all.all(effort => (efforts.get(effort) else 0) >= rounds / 20)
}

test "a general cap acts as if it were listed, from any seed" (seed: u32, twelfths: Twelfths) {
  var rng = random.new(seed)
  for problem in problems_to_cap(edit rng) { _ = check_cap(problem, Share(twelfths, 12)) }
}

test "repeating limits changes nothing but the report, which is the search's" (seed: u32) {
  var rng = random.new(seed)
  for once in best_effort_problems(edit rng) {
    repeated = with_repeats(once, edit rng)
    expect strict_reply(repeated, none) == strict_reply(once, none)
    _ = check_best_effort(repeated)
    reply = best_effort_reply(once, none)
    if reply is :page(page) {
      expect best_effort_reply(repeated, none) is :page(same) and same.placements == page.placements
    } else {
      expect best_effort_reply(repeated, none) == reply
    }
  }
}

// The most items that any one category has, at each depth of the page.
fn largest_counts(categories: [Int], cap: Share) -> List<Int> {
  var counts = [0; category_count], largest = List<Int>()
  for placed in rerank_best_effort(categories, category => category, [], none, cap).placements {
    counts[placed.item] += 1
    largest.push(max(counts[placed.item], largest.last() else 0))
  }

  largest
}

// This is the harm, whatever the rule is. A cap of zero is left out, since no item ever has room
// under it, and so they all tie and stay in merit order.
test "tightening a general cap never gives the largest seller more of any prefix" (seed: u32) {
  var rng = random.new(seed)
  categories = tight_problem(edit rng, 40).categories
  by_cap = List.filled_by(24, index => largest_counts(categories, Share(index + 1, 24)))
  for looser in 1..by_cap.size {
    for index, largest in by_cap[looser - 1] { expect largest <= by_cap[looser][index] }
  }
}
