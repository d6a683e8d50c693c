// Reranks a million items, with few categories and with many, and prints how long each took.
// Work that grew with the square of the list, or with items times categories, wouldn't finish.
import random
import ./helpers/calls { Call }
import ./helpers/inputs { equal_categories, equal_shares, many, size }
import ./helpers/timing { WrongAnswer, timed }

fn run(category_count: Size, is_shuffled: Bool) {
  name = "{category_count} categories, shuffled {is_shuffled}"
  var items = equal_categories(category_count), rng = random.new(1)
  if is_shuffled { rng.shuffle(edit items) }

  limits = equal_shares(category_count)
  (answer, taken) = timed(() => Call.strict.answer(items, limits))
  Console.print("{name}: {taken.ms()} ms")
  :placed(placements) = answer else fail WrongAnswer { name }

  // The categories have to take turns, with one item from each in every round.
  var turns = List.filled(category_count, 0)
  for index in 0..size {
    category = placements[index].item
    if turns[category] != index / category_count {
      fail WrongAnswer { name: "{name}, at index {index}" }
    }

    turns[category] += 1
  }
}

fn main() {
  for category_count in [4, many] {
    for is_shuffled in [false, true] { run(category_count, is_shuffled) }
  }
}
