// Reorders a ranked list so that each category holds its minimum and maximum share at every depth,
// staying as close to merit order as those limits allow.

pub module

import ./src/arranging { arrange, arrange_best_effort }
import ./src/conflicts
import ./src/distinct { without_repeats }
import ./src/feasibility { has_right_cause }
import ./src/general_cap { with_general_cap }
import ./src/limits as shares
import ./src/placing { Pick, order_of }
import ./src/proofs/repeats
import ./src/proofs/unlisted
import ./src/report { is_report, misses_in }
import ./src/rules {
  can_hold, can_meet, cap_on, categories_in, complies, does_what_it_can, favors_soonest_room,
  has_maximum, has_spare_category, holds, is_behind_promotion, is_best_effort, is_best_left,
  is_best_order, is_stable, limits_in_force,
}

pub type Share = shares.Share
pub type Bound = shares.Bound
pub type Rounding = shares.Rounding
pub type Limit<Category: Owned> = shares.Limit<Category>
pub type Unmet<Category: Owned> = feasibility.Unmet<Category>
pub type Cause<Category: Owned> = feasibility.Cause<Category>
pub type Shortage<Category: Owned> = feasibility.Shortage<Category>
pub type Conflict<Category: Owned> = conflicts.Conflict<Category>
pub type Miss<Category: Owned> = report.Miss<Category>

// One item of the new order.
pub data Placement<Item: Any, Category: Owned> {
  item: Item,
  // How many places it rose. This is negative if it fell.
  displacement: Int,
  // Why it's ahead of a better item, or none if it isn't ahead of any.
  promotion: Promotion<Category>?,
}

// If the limit is a minimum, it's on the item's own category, and needs the item within the first
// `depth`. If it's a maximum, it's the one that barred the best remaining item from this place,
// which is `depth`.
pub data Promotion<Category: Owned> { limit: Limit<Category>, depth: Size }

pub Promotion<Category: Owned + Shown> is Shown {
  fn text(self) -> Text { "{@limit} in the first {@depth}" }
}

// Reorders `items`, which are ranked best first, so that every prefix meets every limit. Each place
// goes to the best item that leaves the limits achievable. It fails only if no order meets them.
//
// With `through`, the limits hold for prefixes of up to that many items, and the rest follow in
// merit order. `category_of` is called once for each item.
//
// With `general_cap`, every category that has no maximum among `limits` gets that share as its
// maximum, rounded up, as if it were listed after them.
pub fn rerank<Item: Copy, Category: Key + Copy + Owned>(
  items: [Item],
  category_of: fn(Item) -> Category,
  limits: [Limit<Category>],
  through: Size? = none,
  general_cap: Share? = none,
) -> List<Placement<Item, Category>> fails Unmet<Category> {
  spec ranked = items.map(item => category_of(item))
  spec deepest = min(through else items.size, items.size)
  spec all_limits = limits_in_force(ranked, limits, general_cap)

  // Every prefix meets every limit.
  claim if succeeds {
    complies(result.map(placed => category_of(placed.item)), all_limits, deepest)
  }

  // A category with no maximum of its own is never over the general cap.
  claim if succeeds and general_cap is some(share) {
    every category: Category {
      has_maximum(limits, category)
        or holds(result.map(placed => category_of(placed.item)), cap_on(category, share), deepest)
    }
  }

  // Each item came from where its displacement says.
  claim if succeeds {
    every i, placed in result {
      0 <= origin(result, i) < items.size and identical(placed.item, items[origin(result, i)])
    }
  }

  // No item is lost or repeated.
  claim if succeeds {
    result.size == items.size and every j in 0..result.size {
      every i in 0..j { origin(result, i) != origin(result, j) }
    }
  }

  // The items of a category keep their order.
  claim if succeeds {
    every j in 0..result.size {
      every i in 0..j {
        if category_of(result[i].item) == category_of(result[j].item) {
          origin(result, i) < origin(result, j)
        }
      }
    }
  }

  // A list that already complies comes back unchanged.
  claim if complies(ranked, all_limits, deepest) {
    succeeds and every placed in result { placed.displacement == 0 and placed.promotion is none }
  }

  // An item is only passed over if giving it that place would break a limit, there or further down.
  claim if succeeds { is_best_order(ranked, all_limits, origins(result), deepest) }

  // An item has a promotion just if it's ahead of a better one, and that names the limit behind it.
  claim if succeeds { has_right_promotions(result, ranked, all_limits, deepest) }

  // It fails only if no order would work, and gives the first depth that none can reach.
  claim succeeds == can_meet(ranked, all_limits, deepest)
  claim if fails unmet {
    1 <= unmet.depth <= deepest
      and can_meet(ranked, all_limits, unmet.depth - 1)
      and not can_meet(ranked, all_limits, unmet.depth)
  }

  // It says which category ran short, or names limits that are each to blame.
  claim if fails unmet { has_right_cause(ranked, all_limits, unmet) }

  categories = items.map(item => category_of(item))
  in_force: [Limit<Category>] = if general_cap is some(share) {
    with_general_cap(categories, limits, share)
  } else {
    limits
  }

  distinct = without_repeats(in_force)
  proof repeats.none_is_dropped(distinct, in_force)
  proof repeats.same_unmet(categories, distinct, in_force)
  picks = arrange(categories, distinct, min(through else items.size, items.size))
  proof repeats.same_best_order(categories, distinct, in_force, order_of(picks), deepest)

  placements = placements_for(items, distinct, picks)
  prove origins(placements) == order_of(picks)
  proof same_promotions(placements, categories, distinct, in_force, deepest)
  prove placements.map(placed => category_of(placed.item))
    == categories_in(categories, order_of(picks))
  proof if general_cap is some(share) {
    unlisted.no_category_is_overlooked(
      categories,
      limits,
      share,
      categories_in(categories, order_of(picks)),
      deepest,
    )
  }

  placements
}

// A new order, and the limits that it breaks.
pub data BestEffort<Item: Any, Category: Owned> {
  placements: List<Placement<Item, Category>>,
  // One for each limit that's broken, sorted by first depth and then as the limits were given.
  misses: List<Miss<Category>>,
}

// Like `rerank`, but carries on when the items can't meet the limits, and reports what was missed.
// A minimum is only missed once its category has run out. An item only goes over a maximum when
// every remaining item would, and then it's the best of those that would have room soonest.
//
// It fails only if the limits conflict within the covered depths, which are those down to `through`
// or the end of the list. Which categories the list holds makes no difference to that.
pub fn rerank_best_effort<Item: Copy, Category: Key + Copy + Owned>(
  items: [Item],
  category_of: fn(Item) -> Category,
  limits: [Limit<Category>],
  through: Size? = none,
  general_cap: Share? = none,
) -> BestEffort<Item, Category> fails Conflict<Category> {
  spec ranked = items.map(item => category_of(item))
  spec deepest = min(through else items.size, items.size)
  spec all_limits = limits_in_force(ranked, limits, general_cap)

  // A list that can meet the limits isn't refused, and an order that meets them has no misses.
  // proved.stet claims that the placements are then those of `rerank`.
  claim if can_meet(ranked, all_limits, deepest) { succeeds }
  claim if succeeds
      and complies(result.placements.map(placed => category_of(placed.item)), all_limits, deepest) {
    result.misses.is_empty()
  }

  // Each item came from where its displacement says.
  claim if succeeds {
    every i, placed in result.placements {
      0 <= origin(result.placements, i) < items.size
        and identical(placed.item, items[origin(result.placements, i)])
    }
  }

  // No item is lost or repeated. A minimum is missed only where its category has run out, and an
  // item goes over a maximum only when every remaining item would.
  claim if succeeds {
    does_what_it_can(ranked, all_limits, origins(result.placements), deepest)
  }

  // The items of a category keep their order.
  claim if succeeds { is_stable(ranked, origins(result.placements)) }

  // A place that every remaining item is barred from goes to the best of those that would have room
  // soonest.
  claim if succeeds {
    favors_soonest_room(ranked, all_limits, origins(result.placements), deepest)
  }

  // Every other place has the best item that those rules allow.
  claim if succeeds {
    is_best_effort(ranked, all_limits, origins(result.placements), deepest)
  }

  // An item has a promotion just if it's ahead of a better one, and that names the limit behind it.
  claim if succeeds {
    has_right_promotions(result.placements, ranked, all_limits, deepest)
  }

  // No broken limit is left out of the report, no kept one is in it, and its numbers are right.
  claim if succeeds {
    is_report(
      result.misses,
      result.placements[..deepest].map(placed => category_of(placed.item)),
      all_limits,
    )
  }

  // A category with no maximum of its own is only over the general cap if the report says so.
  claim if succeeds and general_cap is some(share) {
    every category: Category {
      has_maximum(limits, category)
        or holds(
          result.placements[..deepest].map(placed => category_of(placed.item)),
          cap_on(category, share),
          deepest,
        )
        or any miss in result.misses { miss.limit == cap_on(category, share) }
    }
  }

  // It fails just when the limits conflict. It gives the first such depth, and names limits that
  // are each to blame.
  claim if fails { not can_hold(all_limits, deepest) }
  claim if succeeds and has_spare_category(all_limits) { can_hold(all_limits, deepest) }
  claim if fails conflict {
    conflict.depth <= deepest and conflict.is_first_of(all_limits)
  }

  categories = items.map(item => category_of(item))
  in_force: [Limit<Category>] = if general_cap is some(share) {
    with_general_cap(categories, limits, share)
  } else {
    limits
  }

  covered = min(through else items.size, items.size)
  proof unlisted.list_adds_no_conflict(categories, limits, general_cap)
  distinct = without_repeats(in_force)
  proof repeats.none_is_dropped(distinct, in_force)
  proof repeats.same_conflict(categories, distinct, in_force, covered)
  picks = arrange_best_effort(categories, distinct, covered)
  proof repeats.same_best_effort(categories, distinct, in_force, order_of(picks), covered)
  shown = picks[..covered].map(pick => categories[pick.item])
  misses = misses_in(shown, in_force)

  placements = placements_for(items, distinct, picks)
  prove origins(placements) == order_of(picks)
  proof same_promotions(placements, categories, distinct, in_force, deepest)
  prove placements[..covered].map(placed => category_of(placed.item)) == shown
  prove shown == categories_in(categories, order_of(picks))[..covered]
  proof report.complying_misses_nothing(
    misses,
    categories_in(categories, order_of(picks)),
    in_force,
    covered,
  )
  proof if general_cap is some(share) {
    unlisted.no_category_is_overlooked(categories, limits, share, shown, covered)
    report.broken_is_reported(misses, shown, in_force)
  }

  BestEffort { placements, misses }
}

fn placements_for<Item: Copy, Category: Key + Copy + Owned>(
  items: [Item],
  limits: [Limit<Category>],
  picks: [Pick],
) -> List<Placement<Item, Category>> {
  List.filled_by(picks.size, index => {
    pick = picks[index]
    promotion =
      pick.reason.map(reason => Promotion { limit: limits[reason.limit], depth: reason.depth })
    Placement { item: items[pick.item], displacement: pick.item - index, promotion }
  })
}

spec fn has_right_promotions<Item: Any, Category: Key + Owned>(
  placements: [Placement<Item, Category>],
  ranked: [Category],
  limits: [Limit<Category>],
  deepest: Int,
) -> Bool {
  every i, placed in placements {
    above = origins(placements)[..i]
    (placed.promotion is none) == is_best_left(above, origin(placements, i))
      and if placed.promotion is some(Promotion { limit, depth }) {
        depth <= deepest
          and is_behind_promotion(ranked, limits, above, origin(placements, i), limit, depth)
      }
  }
}

proof fn same_promotions<Item: Any, Category: Key + Owned>(
  placements: [Placement<Item, Category>],
  ranked: [Category],
  distinct: [Limit<Category>],
  limits: [Limit<Category>],
  deepest: Int,
) {
  require repeats.are_same(distinct, limits)
  require has_right_promotions(placements, ranked, distinct, deepest)
  claim has_right_promotions(placements, ranked, limits, deepest)
}

spec fn origins<Item: Any, Category: Owned>(placements: [Placement<Item, Category>]) -> [Int] {
  range_list(0, placements.size).map(index => origin(placements, index))
}

// The index in merit order of the item that's now at `index`.
spec fn origin<Item: Any, Category: Owned>(
  placements: [Placement<Item, Category>],
  index: Int,
) -> Int {
  require 0 <= index < placements.size

  index + placements[index].displacement
}
