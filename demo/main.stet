// A marketplace wants local sellers near the top of its search results, and no flood of chain
// stores.
import variety { Limit, Placement, Share, rerank_best_effort }

type Seller = local | chain | online
data Listing { title: Text, seller: Seller }

// The best match is first.
const results: List<Listing> = [
  Listing { title: "Steel kettle", seller: :chain },
  Listing { title: "Glass kettle", seller: :chain },
  Listing { title: "Travel kettle", seller: :chain },
  Listing { title: "Smart kettle", seller: :online },
  Listing { title: "Gooseneck kettle", seller: :online },
  Listing { title: "Budget kettle", seller: :chain },
  Listing { title: "Copper kettle", seller: :local },
  Listing { title: "Camping kettle", seller: :online },
  Listing { title: "Retro kettle", seller: :chain },
  Listing { title: "Cast iron kettle", seller: :local },
]

const limits: List<Limit<Seller>> = [
  Limit.at_least(:local, Share(1, 3)),
  Limit.at_most(:chain, Share(1, 2)),
]

fn main() {
  // Every search gets a page, even when local sellers run out. This only fails if the limits
  // conflict, which is a mistake in them.
  page = rerank_best_effort(results, listing => listing.seller, limits, through: 100)
  for index, placed in page.placements { Console.print(row(index + 1, placed)) }
  for miss in page.misses { Console.print("Missed: {miss}") }
}

fn row(place: Int, placed: Placement<Listing, Seller>) -> Text {
  moved = if placed.displacement > 0 { "+{placed.displacement}" } else { "{placed.displacement}" }
  var cells: List<Text> = [
    "{place}".pad_start(2),
    placed.item.title.pad_end(16),
    placed.item.seller.name.pad_end(6),
    moved.pad_start(2),
  ]
  if placed.promotion is some(promotion) { cells.push("{promotion}") }
  cells.join("  ")
}
