// The README's advice, with its functions as they're written there.
import variety { BestEffort, Conflict, Limit, Share, rerank_best_effort }

data Listing { title: Text, seller: Text }

fn listings(sellers: Str) -> List<Listing> {
  sellers.words().map(seller => Listing { title: "Kettle", seller })
}

fn sellers_of(page: BestEffort<Listing, Text>) -> Text {
  page.placements.map(placed => placed.item.seller).join(" ")
}

data BadCap { numerator: Int, denominator: Int }

fn capped_page(ranked: [Listing], numerator: Int, denominator: Int) -> BestEffort<Listing, Text> {
  cap = Share.checked(numerator, denominator) else fail BadCap { numerator, denominator }
  rerank_best_effort(ranked, listing => listing.seller, [], through: 100, general_cap: cap)
}

test "a bad fraction that's passed straight in means no cap" {
  ranked = listings("a a a b b")
  page = rerank_best_effort(ranked, listing => listing.seller, [], general_cap: Share.checked(1, 0))
  expect sellers_of(page) == "a a a b b" and page.misses == []
}

test "a bad fraction that's dealt with first is refused, and a good one is the cap" {
  expect capped_page(listings("a a a b b"), 1, 0) fails BadCap { numerator: 1, denominator: 0 }
  expect sellers_of(capped_page(listings("a a a b b"), 1, 2)) == "a b a b a"
}

fn check_limits(limits: [Limit<Text>], cap: Share?) {
  trial: List<Text> = List.filled(100, "anyone")
  _ = rerank_best_effort(trial, seller => seller, limits, through: 100, general_cap: cap)
}

const local: List<Limit<Text>> = [Limit.at_least("local", Share(1, 4))]

// Every item is from a different seller.
fn search(size: Size, limits: [Limit<Text>]) -> BestEffort<Text, Text> {
  sellers = List.filled_by(size, index => "seller {index}")
  rerank_best_effort(sellers, seller => seller, limits, through: 100, general_cap: Share(1, 5))
}

test "a short list hides a conflict that one call as long as `through` finds" {
  expect search(19, local).placements.size == 19
  expect search(each(20, 100, 150), local) fails Conflict { depth: 20, .. }
  expect check_limits(local, Share(1, 5)) fails Conflict { depth: 20, .. }
}

test "limits that pass that call give a page for every list" {
  mended = local + [Limit<Text>.at_most("local", Share(1, 1))]
  check_limits(mended, Share(1, 5))
  size = each(0, 19, 20, 100, 150)
  expect search(size, mended).placements.size == size
}
