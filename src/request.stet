// What both calls make of their arguments before they arrange anything.

import ./distinct { are_first_copies, without_repeats }
import ./general_cap { with_general_cap }
import ./limits { Limit, Share }
import ./proofs/repeats { are_same }
import ./rules { covered_depth, limits_in_force }

pub type Request<Category: Key + Owned> {
  // The category of each item, in merit order.
  pub readonly categories: List<Category>,
  pub readonly covered: Size,
  // The limits in force, without their exact repeats.
  pub readonly distinct: List<Limit<Category>>,
  // A caller may give a limit for every item, so they're only copied to add a general cap.
  given: [Limit<Category>],
  with_cap: List<Limit<Category>>?,
}

pub fn Request.new<Category: Key + Copy + Owned>(
  take categories: List<Category>,
  limits: [Limit<Category>],
  through: Size?,
  general_cap: Share?,
) -> Request<Category> {
  claim result.categories == categories
  claim result.covered == covered_depth(through, categories.size)
  claim result.in_force() == limits_in_force(categories, limits, general_cap)
  claim are_first_copies(result.distinct, result.in_force())
    and are_same(result.distinct, result.in_force())

  covered = min(through else categories.size, categories.size)
  with_cap = general_cap.map(share => with_general_cap(categories, limits, share))
  in_force: [Limit<Category>] = if with_cap is some(all) { all } else { limits }
  distinct = without_repeats(in_force)
  Request { categories, covered, distinct, given: limits, with_cap }
}

// The given limits with all their repeats, and then the general cap's maximums.
pub fn Request.in_force(self) -> [Limit<Category>] {
  if @with_cap is some(all) { all } else { @given }
}
