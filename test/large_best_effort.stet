// Gives the best-effort call a million items, with limits that are met, missed and in conflict, and
// checks that each takes about as long as a strict reordering. Work that grew with the limits times
// the depths, or with all the items that the minimums call for, wouldn't finish.
import variety { Conflict, Limit, Miss, Share }
import ./helpers/calls { Call }
import ./helpers/inputs {
  equal_categories, equal_shares, many, maximums, minimums, size, time_reordering,
}
import ./helpers/timing { Attempt, check_attempts, timed }

type Outcome = missed(List<Miss<Int>>) | refused(Conflict<Int>)

fn run(name: Str, count: Size, items: [Int], limits: [Limit<Int>], expected: Outcome) {
  check_attempts("{count} categories, {name}", "to reorder", () => {
    baseline = time_reordering(count, equal_shares(count))
    (answer, taken) = timed(() => Call.best_effort.answer(items, limits))
    is_right = match expected {
      :missed(misses) => answer is :page(page) and page.misses == misses
      :refused(conflict) => answer == :conflict(conflict)
    }

    Attempt { is_right, taken, baseline }
  })
}

// The list has none of the categories that the minimums call for.
fn all_short(count: Size) {
  misses = minimums(count, Share(1, count)).map(limit => Miss {
    limit,
    first_depth: count,
    depths_broken: size + 1 - count,
    most_missed: size / count,
  })

  run("all short", count, List.filled(size, Int(count)), equal_shares(count), :missed(misses))
}

// Every item is barred from every place.
fn all_over(count: Size) {
  limits = maximums(count, Share(0, 1))
  misses = limits.map(limit => {
    above = limit.category * size / count
    Miss { limit, first_depth: above + 1, depths_broken: size - above, most_missed: size / count }
  })

  run("all over", count, equal_categories(count), limits, :missed(misses))
}

// The maximums have room for half of the list, so the categories take turns at going over. Each is
// over from its second item on, apart from the places of the third round that are above its turn.
fn over_in_turn(count: Size) {
  limits = maximums(count, Share(1, 2 * count))
  misses = limits.map(limit => Miss {
    limit,
    first_depth: count + limit.category + 1,
    depths_broken: size - count - 2 * limit.category,
    most_missed: size / count / 2,
  })

  run("over in turn", count, equal_categories(count), limits, :missed(misses))
}

// The minimums fill every place, and one more falls due at the very last.
fn deep_conflict(count: Size) {
  extra = Limit.at_least(Int(count), Share(1, size))
  conflict = Conflict { depth: size, limits: minimums(count, Share(1, count)) + [extra] }
  limits = equal_shares(count) + [extra]
  run("deep conflict", count, equal_categories(count), limits, :refused(conflict))
}

// Every category is to have half of the list.
fn early_conflict(count: Size) {
  limits = minimums(count, Share(1, 2))
  conflict = Conflict { depth: 2, limits: limits.last_items(3) }
  run("early conflict", count, equal_categories(count), limits, :refused(conflict))
}

// Each category is to have one item, and they're all held to a run that's one place short.
fn crowded_bands(count: Size) {
  limits = minimums(count, Share(1, size)) + maximums(count, Share(1, size - count + 2), :down)
  conflict = Conflict { depth: size, limits }
  run("crowded bands", count, equal_categories(count), limits, :refused(conflict))
}

fn main() {
  for count in [4, many] {
    run("all met", count, equal_categories(count), equal_shares(count), :missed([]))
    all_short(count)
    all_over(count)
    over_in_turn(count)
    deep_conflict(count)
    early_conflict(count)
    crowded_bands(count)
  }
}
