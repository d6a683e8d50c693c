// Gives both calls a million items from 100,000 sellers, and checks that a general cap has the same
// answer as the maximums written out, in about as long. Searching the limits for each item's or
// each seller's maximum wouldn't finish.
import random
import variety { Limit, Share }
import ./helpers/calls { Call }
import ./helpers/inputs { many, size }
import ./helpers/timing { Attempt, check_attempts, timed }

// Finding the sellers takes a pass over the list, which isn't timed for the written maximums. That
// nearly doubles a call that has nothing else to do.
fn compare(call: Call, name: Str, items: [Text], through: Size, cap: Share) {
  maximums = Set.of(items).map(seller => Limit<Text>.at_most(seller, cap))
  check_attempts("{call.name}, {name}", "written out", () => {
    (expected, baseline) = timed(() => call.answer(items, maximums, through))
    (found, taken) = timed(() => call.answer(items, [], through, cap))
    Attempt { is_right: found == expected and found is not :conflict(_), taken, baseline }
  })
}

fn main() {
  var items = List.filled_by(size, index => "seller {index % many}"), rng = random.new(1)
  rng.shuffle(edit items)
  for call in Call.all {
    compare(call, "unchanged", items, size, Share(1, 5))
    compare(call, "unchanged through 100", items, 100, Share(1, 5))
    compare(call, "reordered", items, size, Share(1, many))
    compare(call, "too tight", items, size, Share(1, 2 * many))
  }
}
