// Writes a general cap out as ordinary maximums, so that nothing else has to know of it.

import ./limits { Limit, Share }
import ./rules { has_maximum, limits_in_force, with_caps }

// The limits, and then a maximum of `share` for each category that has none.
//
// A category that only the limits mention gets one too, and those that they mention come first.
// That's what keeps a conflict, and the way that it's named, from depending on what the list holds.
pub fn with_general_cap<Category: Key + Copy + Owned>(
  categories: [Category],
  limits: [Limit<Category>],
  share: Share,
) -> List<Limit<Category>> {
  claim result == limits_in_force(categories, limits, share)

  var with_maximum = Set<Category>()
  for limit in limits {
    if limit.bound is :maximum { with_maximum.add(limit.category) }
  }

  var in_force = copy limits
  add_caps(edit in_force, edit with_maximum, limits.map(limit => limit.category), share)
  add_caps(edit in_force, edit with_maximum, categories, share)
  in_force
}

// `with_maximum` has the categories that have a maximum among the limits.
fn add_caps<Category: Key + Copy + Owned>(
  edit limits: List<Limit<Category>>,
  edit with_maximum: Set<Category>,
  categories: [Category],
  share: Share,
) {
  proved require lists_those_with_maximum(with_maximum, limits)
  claim lists_those_with_maximum(with_maximum, limits)
    and limits == with_caps(old limits, categories, share)

  for index, category in categories {
    invariant lists_those_with_maximum(with_maximum, limits)
    invariant limits == with_caps(old limits, categories[..index], share)

    if with_maximum.add(category) { limits.push(Limit.at_most(category, share)) }
  }
}

spec fn lists_those_with_maximum<Category: Key + Owned>(
  with_maximum: Set<Category>,
  limits: [Limit<Category>],
) -> Bool {
  every category: Category { with_maximum.has(category) == has_maximum(limits, category) }
}
