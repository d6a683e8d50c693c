// Reranks a million items, with few categories and with many, and prints how long each took.
// Work that grew with the square of the list, or with items times categories, wouldn't finish.
import random
import variety { Limit, Share, rerank }

const size = 1_000_000

data WrongAnswer { category_count: Int, index: Int }

// Every category has the same number of items and is held to exactly that share, which leaves the
// least slack that there can be.
fn run(category_count: Int, is_shuffled: Bool) {
  var items = List.filled_by(size, index => Int(index * category_count / size))
  var rng = random.new(1)
  if is_shuffled { rng.shuffle(edit items) }

  var limits = List<Limit<Int>>()
  for category in 0..category_count {
    limits.push(Limit.at_least(category, Share(1, category_count)))
    limits.push(Limit.at_most(category, Share(1, category_count)))
  }

  start = Clock.monotonic()
  placements = rerank(items, category => category, limits)
  Console.print(
    "{category_count} categories, shuffled {is_shuffled}: {(Clock.monotonic() - start).ms()} ms"
  )

  // The categories have to take turns, with one item from each in every round.
  var turns = List.filled(category_count, 0)
  for index in 0..size {
    category = placements[index].item
    if turns[category] != index / category_count { fail WrongAnswer { category_count, index } }
    turns[category] += 1
  }
}

fn main() {
  for category_count in [4, 100_000] {
    for is_shuffled in [false, true] { run(category_count, is_shuffled) }
  }
}
