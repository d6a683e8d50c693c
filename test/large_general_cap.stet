// Gives both calls a million items from 100,000 sellers, and checks that a general cap has the same
// answer as the maximums written out, in about as long. Searching the limits for each item's or
// each seller's maximum wouldn't finish.
import random
import variety { BestEffort, Limit, Placement, Share, Unmet, rerank, rerank_best_effort }

const size = 1_000_000
const seller_count = 100_000

// Finding the sellers takes a pass over the list, which isn't timed for the written maximums. That
// nearly doubles a call that has nothing else to do, and the rest is room for noise.
const max_slowdown = 3

type Call = strict | best_effort

type Answer =
  | placed(List<Placement<Text, Text>>)
  | unmet(Unmet<Text>)
  | page(BestEffort<Text, Text>)

data WrongAnswer { name: Text }
data TooSlow { name: Text }

fn Call.answer(self, items: [Text], limits: [Limit<Text>], through: Size, cap: Share?) -> Answer {
  match self {
    :strict => :placed(rerank(items, seller => seller, limits, through, cap) catch unmet {
      return :unmet(unmet)
    })
    :best_effort => :page(rerank_best_effort(items, seller => seller, limits, through, cap))
  }
}

// A busy machine can stall any one run, so it takes several slow ones in a row to fail.
fn Call.compare(self, name: Str, items: [Text], through: Size, cap: Share) {
  maximums = Set.of(items).map(seller => Limit<Text>.at_most(seller, cap))
  for _ in 0..5 {
    start = Clock.monotonic()
    expected = @answer(items, maximums, through, none)
    middle = Clock.monotonic()
    found = @answer(items, [], through, cap)
    (listed, capped) = (middle - start, Clock.monotonic() - middle)
    if found != expected { fail WrongAnswer { name } }
    Console.print("{@name}, {name}: {capped.ms()} ms, against {listed.ms()} ms written out")
    if capped <= listed * max_slowdown { return }
  }

  fail TooSlow { name }
}

fn main() {
  var items = List.filled_by(size, index => "seller {index % seller_count}"), rng = random.new(1)
  rng.shuffle(edit items)
  for call in Call.all {
    call.compare("unchanged", items, size, Share(1, 5))
    call.compare("unchanged through 100", items, 100, Share(1, 5))
    call.compare("reordered", items, size, Share(1, seller_count))
    call.compare("too tight", items, size, Share(1, 2 * seller_count))
  }
}
