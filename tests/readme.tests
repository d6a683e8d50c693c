// The README's advice, with its functions as they're written there.
import variety { BestEffort, Share, rerank_best_effort }

data Listing { title: Text, seller: Text }

fn listings(sellers: Str) -> List<Listing> {
  sellers.words().map(seller => Listing { title: "Kettle", seller })
}

fn sellers_of(page: BestEffort<Listing, Text>) -> Text {
  page.placements.map(placed => placed.item.seller).join(" ")
}

data BadCap { numerator: Int, denominator: Int }

fn capped_page(ranked: [Listing], numerator: Int, denominator: Int) -> BestEffort<Listing, Text> {
  cap = Share.checked(numerator, denominator) else fail BadCap { numerator, denominator }
  rerank_best_effort(ranked, listing => listing.seller, [], through: 100, general_cap: cap)
}

test "a bad fraction that's passed straight in means no cap" {
  ranked = listings("a a a b b")
  page = rerank_best_effort(ranked, listing => listing.seller, [], general_cap: Share.checked(1, 0))
  expect sellers_of(page) == "a a a b b" and page.misses == []
}

test "a bad fraction that's dealt with first is refused, and a good one is the cap" {
  expect capped_page(listings("a a a b b"), 1, 0) fails BadCap { numerator: 1, denominator: 0 }
  expect sellers_of(capped_page(listings("a a a b b"), 1, 2)) == "a b a b a"
}
