// Why one best-effort call on a long enough list finds any conflict that another list would meet.

import ../limits { Limit, Share }
import ../rules { Lineup, can_hold, has_spare_category, limits_in_force }
import ./fitting { shown_can_hold }
import ./unlisted { list_adds_no_conflict }

// Whether each list leaves some category with no limit, as it does if they're numbers or text.
pub spec fn leaves_a_spare<Category: Key + Owned>(
  trial: [Category],
  categories: [Category],
  limits: [Limit<Category>],
  general_cap: Share?,
) -> Bool {
  has_spare_category(limits_in_force(trial, limits, general_cap))
    and has_spare_category(limits_in_force(categories, limits, general_cap))
}

// What can hold for one list can hold for another, as deep or less.
pub proof fn trial_settles_it<Category: Key + Owned>(
  trial: [Category],
  categories: [Category],
  limits: [Limit<Category>],
  general_cap: Share?,
  through: Size,
  covered: Size,
) {
  spec all = limits_in_force(categories, limits, general_cap)

  require covered <= through

  claim if leaves_a_spare(trial, categories, limits, general_cap)
      and can_hold(limits_in_force(trial, limits, general_cap), through) {
    can_hold(all, covered)
  }

  list_adds_no_conflict(trial, limits, general_cap)
  list_adds_no_conflict(categories, limits, general_cap)
  prove every lineup: Lineup<Category> {
    if lineup.meets(all, through) { can_hold(all, covered) }
  } by {
    shown_can_hold(lineup.shown, all, covered)
  }
}
