// Has a million items refused in several ways, and checks that each is about as quick as reordering
// them. Starting afresh for each limit, to see whether it's needed, wouldn't finish.
import variety { Limit, Share, Unmet }
import ./helpers/calls { Call }
import ./helpers/inputs { equal_categories, many, maximums, minimums, size, time_reordering }
import ./helpers/timing { Attempt, check_attempts, timed }

fn refuse(name: Str, items: [Int], limits: [Limit<Int>], expected: Unmet<Int>) {
  check_attempts(name, "to reorder", () => {
    baseline = time_reordering(2, [Limit.at_least(1, Share(1, 2))])
    (answer, taken) = timed(() => Call.strict.answer(items, limits))
    Attempt { is_right: answer == :unmet(expected), taken, baseline }
  })
}

fn many_minimums() {
  needed = minimums(many, Share(1, many - 1))
  limits = needed + maximums(many, Share(1, 2))
  expected = Unmet { depth: many - 1, cause: :conflict(needed) }
  refuse("many minimums", equal_categories(many), limits, expected)
}

// Each of the many categories has one item, and they're all held to a run that's one place short.
fn many_bands() {
  depth = size - many
  limits = minimums(many, Share(1, depth)) + maximums(many, Share(1, depth - many + 2), :down)
  items = List.filled_by(size, index => Int(min(index, many)))
  refuse("many bands", items, limits, Unmet { depth, cause: :conflict(limits) })
}

// Nearly every item is due by the time that the minimums stop fitting.
fn deep_conflict() {
  depth = size - 4
  limits: List<Limit<Int>> = [
    Limit.at_least(0, Share(1, 2)),
    Limit.at_least(1, Share(depth / 2 + 1, depth)),
  ]
  refuse("deep conflict", equal_categories(2), limits, Unmet { depth, cause: :conflict(limits) })
}

fn many_maximums() {
  needed = maximums(many, Share(1, many + 1))
  limits = maximums(many, Share(1, 2)) + needed
  expected = Unmet { depth: many + 1, cause: :all_capped(needed) }
  refuse("many maximums", equal_categories(many), limits, expected)
}

fn main() {
  many_minimums()
  many_bands()
  deep_conflict()
  many_maximums()
}
