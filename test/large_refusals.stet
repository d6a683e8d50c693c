// Has a million items refused in several ways, and prints how long each took. Starting afresh for
// each limit, to see whether it's needed, wouldn't finish.
import variety { Limit, Rounding, Share, Unmet, rerank }

const size = 1_000_000
const many = 100_000

data WrongAnswer { name: Text }

fn refuse(name: Str, items: [Int], limits: [Limit<Int>], expected: Unmet<Int>) {
  start = Clock.monotonic()
  _ = rerank(items, category => category, limits) catch unmet {
    Console.print("{name}: {(Clock.monotonic() - start).ms()} ms")
    if unmet == expected { return }
  }

  fail WrongAnswer { name }
}

fn minimums(share: Share) -> List<Limit<Int>> {
  List.filled_by(many, category => Limit.at_least(Int(category), share))
}

fn maximums(share: Share, rounding: Rounding) -> List<Limit<Int>> {
  List.filled_by(many, category => Limit.at_most(Int(category), share, rounding))
}

fn equal_categories(count: Int) -> List<Int> {
  List.filled_by(size, index => Int(index * count / size))
}

fn many_minimums() {
  needed = minimums(Share(1, many - 1))
  limits = needed + maximums(Share(1, 2), :up)
  expected = Unmet { depth: many - 1, cause: :conflict(needed) }
  refuse("many minimums", equal_categories(many), limits, expected)
}

// Each of the many categories has one item, and they're all held to a run that's one place short.
fn many_bands() {
  depth = size - many
  limits = minimums(Share(1, depth)) + maximums(Share(1, depth - many + 2), :down)
  items = List.filled_by(size, index => Int(min(index, many)))
  refuse("many bands", items, limits, Unmet { depth, cause: :conflict(limits) })
}

// Nearly every item is due by the time that the minimums stop fitting.
fn deep_conflict() {
  depth = size - 4
  limits: List<Limit<Int>> = [
    Limit.at_least(0, Share(1, 2)),
    Limit.at_least(1, Share(depth / 2 + 1, depth)),
  ]
  refuse("deep conflict", equal_categories(2), limits, Unmet { depth, cause: :conflict(limits) })
}

fn many_caps() {
  needed = maximums(Share(1, many + 1), :up)
  limits = maximums(Share(1, 2), :up) + needed
  expected = Unmet { depth: many + 1, cause: :all_capped(needed) }
  refuse("many caps", equal_categories(many), limits, expected)
}

fn main() {
  many_minimums()
  many_bands()
  deep_conflict()
  many_caps()
}
