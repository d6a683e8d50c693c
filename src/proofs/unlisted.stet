// Why it makes no difference that a general cap is only written out for the categories at hand.

import ../limits { Limit, Share }
import ../rules {
  Lineup, can_hold, cap_on, count_in, has_maximum, has_spare_category, holds, holds_at,
  limits_in_force,
}

// A category that the cap isn't written out for has no items, so it can't be over it.
pub proof fn no_category_is_overlooked<Category: Key + Owned>(
  categories: [Category],
  limits: [Limit<Category>],
  share: Share,
  shown: [Category],
  through: Int,
) {
  require every category in shown { categories.has(category) }
  claim every category: Category {
    has_maximum(limits, category)
      or limits_in_force(categories, limits, share).has(cap_on(category, share))
      or holds(shown, cap_on(category, share), through)
  } by {
    prove if not shown.has(category) {
      every depth in 0..through + 1 { count_in(shown, category, depth) == 0 }
    }
  }
}
