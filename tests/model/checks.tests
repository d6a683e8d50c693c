// Calls the package on a problem, and checks all of its answer against the search.
import variety { BestEffort, Conflict, Limit, Placement, Share, Unmet, rerank, rerank_best_effort }
import ./search { Problem, allows, unlimited, with_plenty }

pub type Outcome = unchanged | reordered | runs_short | conflict | all_capped

pub fn check_strict(problem: Problem) -> Outcome {
  items = List.filled_by(problem.categories.size, item => Int(item))
  placements = rerank(
    items,
    item => problem.categories[item],
    problem.limits,
    problem.through,
  ) catch unmet {
    return check_failure(problem, unmet)
  }

  order = placements.map(placement => placement.item)
  expect problem.answer() == :order(order)
  for index, placement in placements { check_placement(problem, order, index, placement) }
  if order == items { :unchanged } else { :reordered }
}

pub type Effort = met | short | over | short_and_over | refused

pub fn check_best_effort(problem: Problem) -> Effort {
  items = List.filled_by(problem.categories.size, item => Int(item))
  plenty = with_plenty(problem.limits, problem.through)
  page = rerank_best_effort(
    items,
    item => problem.categories[item],
    problem.limits,
    problem.through,
  ) catch conflict {
    expect plenty.answer() == :fails_at(conflict.depth)
    check_blame(plenty, conflict.limits, conflict.depth)
    check_conflict(conflict.limits, conflict.depth)
    _ = rerank_best_effort(items, _ => unlimited, problem.limits, problem.through) catch other {
      expect other == conflict
      return :refused
    }

    panic("a conflict is refused whichever categories the list holds")
  }

  expect plenty.answer() is :order(_)
  order = page.placements.map(placement => placement.item)
  expect problem.best_effort_order() == order
  for index, placement in page.placements { check_placement(problem, order, index, placement) }
  expect page.misses == problem.misses(order)

  strict = rerank(
    items,
    item => problem.categories[item],
    problem.limits,
    problem.through,
  ) catch _ {
    expect not page.misses.is_empty()
    if page.misses.all(miss => miss.limit.bound == :minimum) { return :short }
    return if page.misses.all(miss => miss.limit.bound == :maximum) {
      :over
    } else {
      :short_and_over
    }
  }

  expect page.placements == strict and page.misses == []
  :met
}

// Both calls reply just as they do with the cap listed, and that's what the search finds.
pub fn check_cap(problem: Problem, cap: Share) -> (Outcome, Effort) {
  listed = problem.with_cap_listed(cap)
  expect strict_reply(problem, cap) == strict_reply(listed, none)
  reply = best_effort_reply(problem, cap)
  expect reply == best_effort_reply(listed, none)
  if reply is :conflict(_) {
    others = Problem { ..problem, categories: problem.categories.map(_ => Int(unlimited)) }
    expect best_effort_reply(others, cap) == reply
  }

  (check_strict(listed), check_best_effort(listed))
}

fn check_placement(problem: Problem, order: [Int], index: Int, placement: Placement<Int, Int>) {
  expect index + placement.displacement == placement.item
  best_left = order[index..].min() else panic("the item itself is left")
  expect (placement.promotion is none) == (placement.item == best_left)
  promotion = placement.promotion else return
  limit = promotion.limit
  expect problem.limits.has(limit) and index < promotion.depth <= problem.through

  before = problem.count(order[..index], limit.category)
  match limit.bound {
    // Without this item, the minimum would first break at the given depth.
    :minimum => {
      expect limit.category == problem.categories[placement.item]
      expect allows(limit, before, promotion.depth - 1)
        and not allows(limit, before, promotion.depth)
    }
    // The best item that was left would have broken the maximum here.
    :maximum => {
      expect limit.category == problem.categories[best_left] and promotion.depth == index + 1
      expect not allows(limit, before + 1, promotion.depth)
    }
  }

  expect limit == problem.strictest_like(limit, before)

  // A maximum is named exactly when maximums alone explain the promotion.
  passed = order[index..].filter(item => item < placement.item)
  expect (limit.bound == :maximum) == passed.all(item => problem.is_barred(order[..index], item))
}

fn check_failure(problem: Problem, unmet: Unmet<Int>) -> Outcome {
  expect problem.answer() == :fails_at(unmet.depth)

  // A shortage comes ahead of a conflict, and a conflict ahead of a list that's all capped.
  short = problem.limits.first_where(limit => problem.runs_short(limit, unmet.depth))
  expect (unmet.cause is :runs_short(_)) == (short is not none)
  match unmet.cause {
    :runs_short(shortage) => {
      limit = shortage.limit
      expect short == limit
      check_blame(problem, [limit], unmet.depth)
      expect shortage.available == problem.categories.count(category => category == limit.category)
      expect shortage.available < shortage.needed
      expect allows(limit, shortage.needed, unmet.depth)
        and not allows(limit, shortage.needed - 1, unmet.depth)
      :runs_short
    }
    :conflict(limits) => {
      check_blame(problem, limits, unmet.depth)
      check_conflict(limits, unmet.depth)
      :conflict
    }
    :all_capped(limits) => {
      check_blame(problem, limits, unmet.depth)
      check_all_capped(problem, limits, unmet.depth)
      expect with_plenty(problem.limits, unmet.depth).answer() is :order(_)
      :all_capped
    }
  }
}

// The limits that are blamed are the caller's, in the caller's order, and fail at the same depth
// without the others.
fn check_blame(problem: Problem, blamed: [Limit<Int>], depth: Int) {
  var matched = 0
  for limit in problem.limits {
    if blamed.get(matched) == limit { matched += 1 }
  }

  expect matched == blamed.size
  expect Problem { ..problem, limits: blamed }.answer() == :fails_at(depth)
}

// More items wouldn't have helped, but leaving out any one of the limits would.
fn check_conflict(blamed: [Limit<Int>], depth: Size) {
  expect with_plenty(blamed, depth).answer() == :fails_at(depth)
  for index in 0..blamed.size {
    expect with_plenty(without(blamed, index), depth).answer() is :order(_)
  }
}

// Each category with items left has one maximum named, which its next item would break. Without any
// one of them, the others could be met.
fn check_all_capped(problem: Problem, blamed: [Limit<Int>], depth: Size) {
  :order(order) = Problem { ..problem, through: depth - 1 }.answer() else panic("it fails sooner")
  left = Set.of(order[depth - 1..].map(item => problem.categories[item]))
  expect blamed.map(limit => limit.category).sorted() == left.keys().sorted()
  for index, limit in blamed {
    expect limit.bound == :maximum
    expect not allows(limit, problem.count(order[..depth - 1], limit.category) + 1, depth)
    expect Problem { ..problem, limits: without(blamed, index), through: depth }.answer()
      is :order(_)
  }
}

fn without(limits: [Limit<Int>], index: Size) -> List<Limit<Int>> {
  limits[..index] + limits[index + 1..]
}

pub type Reply =
  | placed(List<Placement<Int, Int>>)
  | unmet(Unmet<Int>)
  | page(BestEffort<Int, Int>)
  | conflict(Conflict<Int>)

pub fn strict_reply(problem: Problem, cap: Share?) -> Reply {
  Problem { categories, limits, through } = problem
  placements = rerank(categories, category => category, limits, through, cap) catch unmet {
    return :unmet(unmet)
  }

  :placed(placements)
}

pub fn best_effort_reply(problem: Problem, cap: Share?) -> Reply {
  Problem { categories, limits, through } = problem
  page = rerank_best_effort(categories, category => category, limits, through, cap) catch found {
    return :conflict(found)
  }

  :page(page)
}
