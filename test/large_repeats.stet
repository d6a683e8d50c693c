// Repeats limits on large lists, and checks that the repeats cost little more than reading them.
import variety { Limit, Share, rerank, rerank_best_effort }

data WrongAnswer { name: Text }
data TooSlow { name: Text }

fn caps_on(sellers: [Int]) -> List<Limit<Int>> {
  sellers.map(seller => Limit.at_most(seller, Share(1, 5)))
}

// A maximum is written once for each item, where once for each seller would do.
fn five_sellers() {
  name = "five sellers"
  items = List.filled_by(100_000, index => Int(index / 20_000))
  expected = rerank(items, seller => seller, caps_on([0, 1, 2, 3, 4]), through: 100)
  start = Clock.monotonic()
  placements = rerank(items, seller => seller, caps_on(items), through: 100)
  page = rerank_best_effort(items, seller => seller, caps_on(items), through: 100)
  taken = Clock.monotonic() - start
  if placements != expected or page.placements != expected { fail WrongAnswer { name } }
  Console.print("{name}: {taken.ms()} ms for both calls")
  if taken > 1s { fail TooSlow { name } }
}

fn main() { five_sellers() }
