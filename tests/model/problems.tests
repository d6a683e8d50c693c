// Draws the problems that the package and the search are compared on.
import random
import variety { Limit, Share }
import ./search { Problem, category_count, unlimited, with_plenty }

// Unrelated shares nearly always fail at once, so these are close to what the list really has.
pub fn tight_problem(edit rng: random.Rng, max_size: Int) -> Problem {
  size = 1 + rng.below(max_size)
  used = 2 + rng.below(unlimited - 1)
  var categories = List.filled_by(size, _ => Int(rng.below(used)))
  if rng.below(3) == 0 { categories.sort() }

  var limits = List<Limit<Int>>()
  for _ in 0..rng.below(3 * used) {
    category = rng.below(used)
    near = categories.count(other => other == category) + [-1, 0, 0, 0, 0, 0, 1][rng.below(7)]
    share = Share(near.clamp(0, size), size)
    is_strict = rng.below(5) == 0
    limits.push(
      if rng.below(2) == 0 {
        Limit.at_least(category, share, if is_strict { :up } else { :down })
      } else {
        Limit.at_most(category, share, if is_strict { :down } else { :up })
      }
    )
  }

  Problem { categories, limits, through: if rng.below(2) == 0 { size } else { rng.below(size) } }
}

// Each category is held to a narrow band by a few limits that nearly agree, so a conflict often
// takes several categories, and limits of both kinds.
pub fn banded_problem(edit rng: random.Rng) -> Problem {
  used = 2 + rng.below(unlimited - 1)
  var limits = List<Limit<Int>>()
  for category in 0..used {
    middle = 8 + rng.below(60 / used)
    for _ in 0..1 + rng.below(3) {
      limits.push(Limit.at_least(category, Share(middle - rng.below(4), 60)))
      limits.push(Limit.at_most(category, Share(middle + rng.below(6), 60), :down))
    }
  }

  rng.shuffle(edit limits)
  with_plenty(limits, 12)
}

pub fn best_effort_problems(edit rng: random.Rng) -> List<Problem> {
  (tight, banded) = (tight_problem(edit rng, 24), banded_problem(edit rng))
  short = Problem { ..banded, categories: banded.categories[..banded.through + rng.below(4)] }
  [tight, with_other_items(tight, edit rng), with_other_items(short, edit rng)]
}

// The search needs a category with no limit to judge conflicts by, so a capped list has none of it.
pub fn problems_to_cap(edit rng: random.Rng) -> List<Problem> {
  tight = tight_problem(edit rng, 16)
  others = with_other_items(tight, edit rng).categories.map(category => category % unlimited)
  [tight, Problem { ..tight, categories: others }]
}

// The same limits on a list that they weren't chosen for, where some categories are scarce.
fn with_other_items(problem: Problem, edit rng: random.Rng) -> Problem {
  var kinds = List.filled_by(category_count, category => Int(category))
  rng.shuffle(edit kinds)
  categories = problem.categories.map(_ => kinds[rng.below(1 + rng.below(category_count))])
  Problem { ..problem, categories }
}

// Gives some of the limits again, each anywhere after its first copy.
pub fn with_repeats(problem: Problem, edit rng: random.Rng) -> Problem {
  var limits = copy problem.limits
  for _ in 0..rng.below(2 * limits.size + 1) {
    index = rng.below(limits.size)
    limits.insert(index + 1 + rng.below(limits.size - index), limits[index])
  }

  Problem { ..problem, limits }
}
