// Writes a general cap out as ordinary maximums, so that nothing else has to know of it.

import ./limits { Limit, Share }

// The limits, and then a maximum of `share` for each category that has none.
//
// A category that only the limits mention gets one too, and those that they mention come first.
// That's what keeps a conflict, and the way that it's named, from depending on what the list holds.
pub fn with_general_cap<Category: Key + Copy + Owned>(
  categories: [Category],
  limits: [Limit<Category>],
  share: Share,
) -> List<Limit<Category>> {
  var capped = Set<Category>()
  for limit in limits {
    if limit.bound is :maximum { capped.add(limit.category) }
  }

  var in_force = copy limits
  for limit in limits {
    if capped.add(limit.category) { in_force.push(Limit.at_most(limit.category, share)) }
  }

  for category in categories {
    if capped.add(category) { in_force.push(Limit.at_most(category, share)) }
  }

  in_force
}
