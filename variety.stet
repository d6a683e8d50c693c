// Reorders a ranked list so that each category holds its minimum and maximum share at every depth,
// staying as close to merit order as those limits allow.

pub module

import ./src/feasibility
import ./src/limits as shares
import ./src/placing
import ./src/windows { windows_for }

pub type Share = shares.Share
pub type Bound = shares.Bound
pub type Rounding = shares.Rounding
pub type Limit<Category: Owned> = shares.Limit<Category>
pub type Unmet<Category: Owned> = feasibility.Unmet<Category>
pub type Cause<Category: Owned> = feasibility.Cause<Category>
pub type Shortage<Category: Owned> = feasibility.Shortage<Category>

// One item of the new order.
pub data Placement<Item: Owned, Category: Owned> {
  item: Item,
  // How many places it rose. This is negative if it fell.
  displacement: Int,
  // Why it's ahead of a better item, or none if it isn't ahead of any.
  promotion: Promotion<Category>?,
}

// If the limit is a minimum, it's on the item's own category, and needs the item within the first
// `depth`. If it's a maximum, it's the one that barred the best remaining item from this place,
// which is `depth`.
pub data Promotion<Category: Owned> { limit: Limit<Category>, depth: Size }

pub Promotion<Category: Owned + Shown> is Shown {
  fn text(self) -> Text { "{@limit} in the first {@depth}" }
}

// Reorders `items`, which are ranked best first, so that every prefix meets every limit. Each place
// goes to the best item that leaves the limits achievable. It fails only if no order meets them.
//
// With `through`, the limits hold for prefixes of up to that many items, and the rest follow in
// merit order. `category_of` is called once for each item.
pub fn rerank<Item: Copy + Owned, Category: Key + Copy + Owned>(
  items: [Item],
  category_of: fn(Item) -> Category,
  limits: [Limit<Category>],
  through: Size? = none,
) -> List<Placement<Item, Category>> fails Unmet<Category> {
  categories = items.map(item => category_of(item))
  depth = min(through else items.size, items.size)
  windows = windows_for(categories, limits, depth)
  if feasibility.first_unmet(categories, limits, depth, windows) is some(unmet) { fail unmet }

  picks = placing.place_all(windows)
  List.filled_by(picks.size, index => {
    pick = picks[index]
    promotion =
      pick.reason.map(reason => Promotion { limit: limits[reason.limit], depth: reason.depth })
    Placement { item: items[pick.item], displacement: pick.item - index, promotion }
  })
}
