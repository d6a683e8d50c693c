// Reorders a ranked list so that each category holds its minimum and maximum share at every depth,
// staying as close to merit order as those limits allow.

pub module

import ./src/arranging { arrange, arrange_best_effort }
import ./src/conflicts
import ./src/feasibility { has_right_cause }
import ./src/limits as shares
import ./src/placing { Pick, order_of }
import ./src/proofs/repeats
import ./src/proofs/unlisted
import ./src/report { is_report, misses_in }
import ./src/request { Request }
import ./src/rules {
  can_hold, can_meet, cap_on, categories_in, complies, covered_depth, does_what_it_can,
  favors_soonest_room, has_maximum, has_spare_category, holds, is_behind_promotion, is_best_effort,
  is_best_left, is_best_order, is_stable, limits_in_force,
}

pub type Share = shares.Share
pub type Bound = shares.Bound
pub type Rounding = shares.Rounding
pub type Limit<Category: Owned> = shares.Limit<Category>
pub type Unmet<Category: Owned> = feasibility.Unmet<Category>
pub type Cause<Category: Owned> = feasibility.Cause<Category>
pub type Shortage<Category: Owned> = feasibility.Shortage<Category>
pub type Conflict<Category: Owned> = conflicts.Conflict<Category>
pub type Miss<Category: Owned> = report.Miss<Category>

// One item of the new order.
pub data Placement<Item: Any, Category: Owned> {
  item: Item,
  // How many places it rose. This is negative if it fell.
  displacement: Int,
  // Why it's ahead of a better item, or none if it isn't ahead of any.
  promotion: Promotion<Category>?,
}

// If the limit is a minimum, it's on the item's own category, and needs the item within the first
// `depth`. If it's a maximum, it's the one that barred the best remaining item from this place,
// which is `depth`.
pub data Promotion<Category: Owned> { limit: Limit<Category>, depth: Size }

pub Promotion<Category: Owned + Shown> is Shown {
  fn text(self) -> Text { "{@limit} in the first {@depth}" }
}

// Reorders `items`, which are ranked best first, so that every prefix meets every limit. Each place
// goes to the best item that leaves the limits achievable. It fails only if no order meets them.
//
// With `through`, the limits hold for prefixes of up to that many items, and the rest follow in
// merit order. `category_of` is called once for each item.
//
// With `general_cap`, every category that has no maximum among `limits` gets that share as its
// maximum, rounded up, as if it were listed after them.
pub fn rerank<Item: Copy, Category: Key + Copy + Owned>(
  items: [Item],
  category_of: fn(Item) -> Category,
  limits: [Limit<Category>],
  through: Size? = none,
  general_cap: Share? = none,
) -> List<Placement<Item, Category>> fails Unmet<Category> {
  spec ranked = items.map(item => category_of(item))
  spec covered = covered_depth(through, items.size)
  spec all_limits = limits_in_force(ranked, limits, general_cap)

  // Every prefix meets every limit.
  claim if succeeds {
    complies(result.map(placed => category_of(placed.item)), all_limits, covered)
  }

  // A category with no maximum of its own is never over the general cap.
  claim if succeeds and general_cap is some(share) {
    every category: Category {
      has_maximum(limits, category)
        or holds(result.map(placed => category_of(placed.item)), cap_on(category, share), covered)
    }
  }

  // Each item came from where its displacement says.
  claim if succeeds { has_right_items(result, items) }

  // No item is lost or repeated.
  claim if succeeds {
    result.size == items.size and every j in 0..result.size {
      every i in 0..j { origin(result, i) != origin(result, j) }
    }
  }

  // The items of a category keep their order.
  claim if succeeds { is_stable(ranked, origins(result)) }

  // A list that already complies comes back unchanged.
  claim if complies(ranked, all_limits, covered) {
    succeeds and every placed in result { placed.displacement == 0 and placed.promotion is none }
  }

  // An item is only passed over if giving it that place would break a limit, there or further down.
  claim if succeeds { is_best_order(ranked, all_limits, origins(result), covered) }

  // An item has a promotion just if it's ahead of a better one, and that names the limit behind it.
  claim if succeeds { has_right_promotions(result, ranked, all_limits, covered) }

  // It fails only if no order would work, and gives the first depth that none can reach.
  claim succeeds == can_meet(ranked, all_limits, covered)
  claim if fails unmet {
    1 <= unmet.depth <= covered
      and can_meet(ranked, all_limits, unmet.depth - 1)
      and not can_meet(ranked, all_limits, unmet.depth)
  }

  // It says which category ran short, or names limits that are each to blame.
  claim if fails unmet { has_right_cause(ranked, all_limits, unmet) }

  request = Request(items.map(item => category_of(item)), limits, through, general_cap)
  proof repeats.same_unmet(request)
  picks = arrange(request.categories, request.distinct, request.covered)
  placements = placements_for(items, request.distinct, picks)

  prove origins(placements) == order_of(picks)
  spec shown = categories_in(request.categories, order_of(picks))
  prove placements.map(placed => category_of(placed.item)) == shown
  proof {
    same_promotions(request, placements)
    repeats.same_best_order(request, order_of(picks))
    unlisted.no_category_is_overlooked(request.categories, limits, general_cap, shown, covered)
  }

  placements
}

// A new order, and the limits that it breaks.
pub data BestEffort<Item: Any, Category: Owned> {
  placements: List<Placement<Item, Category>>,
  // One for each limit that's broken, sorted by first depth and then as the limits were given.
  misses: List<Miss<Category>>,
}

// Like `rerank`, but carries on when the items can't meet the limits, and reports what was missed.
// A minimum is only missed once its category has run out. An item only goes over a maximum when
// every remaining item would, and then it's the best of those that would have room soonest.
//
// It fails only if the limits conflict within the covered depths, which are those down to `through`
// or the end of the list. Which categories the list holds makes no difference to that.
pub fn rerank_best_effort<Item: Copy, Category: Key + Copy + Owned>(
  items: [Item],
  category_of: fn(Item) -> Category,
  limits: [Limit<Category>],
  through: Size? = none,
  general_cap: Share? = none,
) -> BestEffort<Item, Category> fails Conflict<Category> {
  spec ranked = items.map(item => category_of(item))
  spec covered = covered_depth(through, items.size)
  spec all_limits = limits_in_force(ranked, limits, general_cap)

  // A list that can meet the limits isn't refused, and an order that meets them has no misses.
  // proved.stet claims that the placements are then those of `rerank`.
  claim if can_meet(ranked, all_limits, covered) { succeeds }
  claim if succeeds
      and complies(result.placements.map(placed => category_of(placed.item)), all_limits, covered) {
    result.misses.is_empty()
  }

  // Each item came from where its displacement says.
  claim if succeeds { has_right_items(result.placements, items) }

  // No item is lost or repeated. A minimum is missed only where its category has run out, and an
  // item goes over a maximum only when every remaining item would.
  claim if succeeds {
    does_what_it_can(ranked, all_limits, origins(result.placements), covered)
  }

  // The items of a category keep their order.
  claim if succeeds { is_stable(ranked, origins(result.placements)) }

  // A place that every remaining item is barred from goes to the best of those that would have room
  // soonest.
  claim if succeeds {
    favors_soonest_room(ranked, all_limits, origins(result.placements), covered)
  }

  // Every other place has the best item that those rules allow.
  claim if succeeds {
    is_best_effort(ranked, all_limits, origins(result.placements), covered)
  }

  // An item has a promotion just if it's ahead of a better one, and that names the limit behind it.
  claim if succeeds {
    has_right_promotions(result.placements, ranked, all_limits, covered)
  }

  // No broken limit is left out of the report, no kept one is in it, and its numbers are right.
  claim if succeeds {
    is_report(
      result.misses,
      result.placements[..covered].map(placed => category_of(placed.item)),
      all_limits,
    )
  }

  // A category with no maximum of its own is only over the general cap if the report says so.
  claim if succeeds and general_cap is some(share) {
    every category: Category {
      has_maximum(limits, category)
        or holds(
          result.placements[..covered].map(placed => category_of(placed.item)),
          cap_on(category, share),
          covered,
        )
        or any miss in result.misses { miss.limit == cap_on(category, share) }
    }
  }

  // It fails just when the limits conflict. It gives the first such depth, and names limits that
  // are each to blame.
  claim if fails { not can_hold(all_limits, covered) }
  claim if succeeds and has_spare_category(all_limits) { can_hold(all_limits, covered) }
  claim if fails conflict {
    conflict.depth <= covered and conflict.is_first_of(all_limits)
  }

  request = Request(items.map(item => category_of(item)), limits, through, general_cap)
  proof {
    repeats.same_conflict(request)
    unlisted.list_adds_no_conflict(request.categories, limits, general_cap)
  }

  picks = arrange_best_effort(request.categories, request.distinct, request.covered)
  shown = picks[..request.covered].map(pick => request.categories[pick.item])
  misses = misses_in(shown, request.in_force())
  placements = placements_for(items, request.distinct, picks)

  prove origins(placements) == order_of(picks)
  prove placements[..covered].map(placed => category_of(placed.item)) == shown
  prove shown == categories_in(request.categories, order_of(picks))[..covered]
  proof {
    same_promotions(request, placements)
    repeats.same_best_effort(request, order_of(picks))
    unlisted.no_category_is_overlooked(request.categories, limits, general_cap, shown, covered)
    report.broken_is_reported(misses, shown, request.in_force())
    report.complying_misses_nothing(
      misses,
      categories_in(request.categories, order_of(picks)),
      request.in_force(),
      covered,
    )
  }

  BestEffort { placements, misses }
}

fn placements_for<Item: Copy, Category: Key + Copy + Owned>(
  items: [Item],
  limits: [Limit<Category>],
  picks: [Pick],
) -> List<Placement<Item, Category>> {
  proved require every pick in picks {
    pick.item < items.size and if pick.reason is some(reason) { reason.limit < limits.size }
  }

  claim never panics

  List.filled_by(picks.size, index => {
    pick = picks[index]
    promotion =
      pick.reason.map(reason => Promotion { limit: limits[reason.limit], depth: reason.depth })
    Placement { item: items[pick.item], displacement: pick.item - index, promotion }
  })
}

spec fn has_right_items<Item: Any, Category: Owned>(
  placements: [Placement<Item, Category>],
  items: [Item],
) -> Bool {
  every i, placed in placements {
    0 <= origin(placements, i) < items.size and identical(placed.item, items[origin(placements, i)])
  }
}

spec fn has_right_promotions<Item: Any, Category: Key + Owned>(
  placements: [Placement<Item, Category>],
  ranked: [Category],
  limits: [Limit<Category>],
  covered: Int,
) -> Bool {
  every i, placed in placements {
    above = origins(placements)[..i]
    (placed.promotion is none) == is_best_left(above, origin(placements, i))
      and if placed.promotion is some(Promotion { limit, depth }) {
        depth <= covered
          and is_behind_promotion(ranked, limits, above, origin(placements, i), limit, depth)
      }
  }
}

proof fn same_promotions<Item: Any, Category: Key + Owned>(
  request: Request<Category>,
  placements: [Placement<Item, Category>],
) {
  require repeats.are_same(request.distinct, request.in_force())
  require has_right_promotions(placements, request.categories, request.distinct, request.covered)
  claim has_right_promotions(placements, request.categories, request.in_force(), request.covered)
}

spec fn origins<Item: Any, Category: Owned>(placements: [Placement<Item, Category>]) -> [Int] {
  range_list(0, placements.size).map(index => origin(placements, index))
}

// The index in merit order of the item that's now at `index`.
spec fn origin<Item: Any, Category: Owned>(
  placements: [Placement<Item, Category>],
  index: Int,
) -> Int {
  require 0 <= index < placements.size

  index + placements[index].displacement
}
