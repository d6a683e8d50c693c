// Writes a general cap out as ordinary maximums, so that nothing else has to know of it.

import ./limits { Limit, Share }
import ./rules { has_maximum, limits_in_force, with_caps }

// The limits, and then a maximum of `share` for each category that has none.
//
// A category that only the limits mention gets one too, and those that they mention come first.
// That's what keeps a conflict, and the way that it's named, from depending on what the list holds.
pub fn with_general_cap<Category: Key + Copy + Owned>(
  categories: [Category],
  limits: [Limit<Category>],
  share: Share,
) -> List<Limit<Category>> {
  claim result == limits_in_force(categories, limits, share)

  var capped = Set<Category>()
  for limit in limits {
    if limit.bound is :maximum { capped.add(limit.category) }
  }

  var in_force = copy limits
  add_caps(edit in_force, edit capped, limits.map(limit => limit.category), share)
  add_caps(edit in_force, edit capped, categories, share)
  in_force
}

// `capped` has the categories that have a maximum among the limits.
fn add_caps<Category: Key + Copy + Owned>(
  edit limits: List<Limit<Category>>,
  edit capped: Set<Category>,
  categories: [Category],
  share: Share,
) {
  proved require lists_capped(capped, limits)
  claim lists_capped(capped, limits) and limits == with_caps(old limits, categories, share)

  for index, category in categories {
    invariant lists_capped(capped, limits)
    invariant limits == with_caps(old limits, categories[..index], share)

    if capped.add(category) { limits.push(Limit.at_most(category, share)) }
  }
}

spec fn lists_capped<Category: Key + Owned>(
  capped: Set<Category>,
  limits: [Limit<Category>],
) -> Bool {
  every category: Category { capped.has(category) == has_maximum(limits, category) }
}
