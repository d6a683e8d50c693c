// Has a million items refused in several ways, and checks that each is about as quick as reordering
// them. Starting afresh for each limit, to see whether it's needed, wouldn't finish.
import variety { Limit, Rounding, Share, Unmet, rerank }

const size = 1_000_000
const many = 100_000

// The slowest refusal takes about as long as the reordering, so this leaves room for noise.
const max_slowdown = 3

data WrongAnswer { name: Text }
data TooSlow { name: Text }

// A busy machine can stall any one run, so it takes several slow ones in a row to fail.
fn refuse(name: Str, items: [Int], limits: [Limit<Int>], expected: Unmet<Int>) {
  for _ in 0..5 {
    reordering = time_reordering()
    refusal = time_refusal(items, limits, expected) else fail WrongAnswer { name }
    Console.print("{name}: {refusal.ms()} ms, against {reordering.ms()} ms to reorder")
    if refusal <= reordering * max_slowdown { return }
  }

  fail TooSlow { name }
}

// Returns none unless the list is refused as expected.
fn time_refusal(items: [Int], limits: [Limit<Int>], expected: Unmet<Int>) -> Duration? {
  start = Clock.monotonic()
  _ = rerank(items, category => category, limits) catch unmet {
    if unmet == expected { return Clock.monotonic() - start }
  }

  none
}

fn time_reordering() -> Duration {
  items = equal_categories(2)
  limits: List<Limit<Int>> = [Limit.at_least(1, Share(1, 2))]
  start = Clock.monotonic()
  _ = rerank(items, category => category, limits)
  Clock.monotonic() - start
}

fn minimums(share: Share) -> List<Limit<Int>> {
  List.filled_by(many, category => Limit.at_least(Int(category), share))
}

fn maximums(share: Share, rounding: Rounding) -> List<Limit<Int>> {
  List.filled_by(many, category => Limit.at_most(Int(category), share, rounding))
}

fn equal_categories(count: Int) -> List<Int> {
  List.filled_by(size, index => Int(index * count / size))
}

fn many_minimums() {
  needed = minimums(Share(1, many - 1))
  limits = needed + maximums(Share(1, 2), :up)
  expected = Unmet { depth: many - 1, cause: :conflict(needed) }
  refuse("many minimums", equal_categories(many), limits, expected)
}

// Each of the many categories has one item, and they're all held to a run that's one place short.
fn many_bands() {
  depth = size - many
  limits = minimums(Share(1, depth)) + maximums(Share(1, depth - many + 2), :down)
  items = List.filled_by(size, index => Int(min(index, many)))
  refuse("many bands", items, limits, Unmet { depth, cause: :conflict(limits) })
}

// Nearly every item is due by the time that the minimums stop fitting.
fn deep_conflict() {
  depth = size - 4
  limits: List<Limit<Int>> = [
    Limit.at_least(0, Share(1, 2)),
    Limit.at_least(1, Share(depth / 2 + 1, depth)),
  ]
  refuse("deep conflict", equal_categories(2), limits, Unmet { depth, cause: :conflict(limits) })
}

fn many_caps() {
  needed = maximums(Share(1, many + 1), :up)
  limits = maximums(Share(1, 2), :up) + needed
  expected = Unmet { depth: many + 1, cause: :all_capped(needed) }
  refuse("many caps", equal_categories(many), limits, expected)
}

fn main() {
  many_minimums()
  many_bands()
  deep_conflict()
  many_caps()
}
