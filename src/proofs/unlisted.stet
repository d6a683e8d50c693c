// Why it makes no difference that a general cap is only written out for the categories at hand.

import ../limits { Limit, Share }
import ../rules {
  Lineup, adds_only_caps, can_hold, cap_on, count_in, has_maximum, has_spare_category, holds,
  holds_at, limits_in_force,
}
import ./renaming { counts_agree, is_spare }

// A category that the cap isn't written out for has no items, so it can't be over it.
pub proof fn no_category_is_overlooked<Category: Key + Owned>(
  categories: [Category],
  limits: [Limit<Category>],
  general_cap: Share?,
  shown: [Category],
  covered: Int,
) {
  require every category in shown { categories.has(category) }
  claim every category: Category {
    if general_cap is some(share) {
      has_maximum(limits, category)
        or limits_in_force(categories, limits, share).has(cap_on(category, share))
        or holds(shown, cap_on(category, share), covered)
    }
  } by {
    prove if not shown.has(category) {
      every depth in 0..covered + 1 { count_in(shown, category, depth) == 0 }
    }
  }
}

// The caps on categories that no given limit mentions have no part in a conflict.
pub proof fn list_adds_no_conflict<Category: Key + Owned>(
  categories: [Category],
  limits: [Limit<Category>],
  general_cap: Share?,
) {
  spec all = limits_in_force(categories, limits, general_cap)
  spec mentioned = limits_in_force([], limits, general_cap)

  claim every depth: Int {
    if has_spare_category(all) { can_hold(all, depth) == can_hold(mentioned, depth) }
  } by {
    if general_cap is some(share) { other_caps_can_hold(all, mentioned, share, depth) }
  }
}

// A spare category can take every place of the ones that are capped in addition.
proof fn other_caps_can_hold<Category: Key + Owned>(
  all: [Limit<Category>],
  limits: [Limit<Category>],
  share: Share,
  depth: Int,
) {
  require adds_only_caps(all, limits, share), has_spare_category(all)
  require every limit in limits { has_maximum(limits, limit.category) }
  claim can_hold(all, depth) == can_hold(limits, depth)

  prove every lineup: Lineup<Category> {
    every spare: Category {
      if lineup.meets(limits, depth) and is_spare(all, spare) { can_hold(all, depth) }
    }
  } by {
    shown = lineup.shown.map(category => if is_spare(limits, category) { spare } else { category })
    prove every index, limit in all {
      every place in 0..depth + 1 { holds_at(shown, limit, place) }
    } by {
      if index < limits.size {
        counts_agree(lineup.shown, limit.category, shown, limit.category, place)
      }
    }
  }
}
