// Why an answer that's right for the first copy of each limit is right for all the copies.

import ../conflicts { Conflict }
import ../distinct { are_first_copies, are_first_copies_at }
import ../feasibility { Unmet, has_right_cause }
import ../limits { Limit }
import ../request { Request }
import ../rules {
  Order, are_at, are_some_of, can_hold, can_meet, categories_in, does_what_it_can,
  favors_soonest_room, has_room_sooner, has_spare_category, is_best_effort, is_best_order, meets,
  runs_short,
}

// Whether the lists have the same limits, however often and in whatever order.
pub spec fn are_same<Category: Key + Owned>(
  limits: [Limit<Category>],
  others: [Limit<Category>],
) -> Bool {
  (every limit in limits { others.has(limit) }) and every other in others { limits.has(other) }
}

proof fn same_are_met<Category: Key + Owned>(
  categories: [Category],
  distinct: [Limit<Category>],
  limits: [Limit<Category>],
  depth: Int,
) {
  require are_same(distinct, limits)
  claim every order: Order {
    meets(categories, distinct, order.items, depth) == meets(categories, limits, order.items, depth)
  }

  claim can_meet(categories, distinct, depth) == can_meet(categories, limits, depth)
}

proof fn same_can_hold<Category: Key + Owned>(
  distinct: [Limit<Category>],
  limits: [Limit<Category>],
  depth: Int,
) {
  require are_same(distinct, limits)
  claim can_hold(distinct, depth) == can_hold(limits, depth)
  claim has_spare_category(distinct) == has_spare_category(limits)
}

proof fn named_are_in_order<Category: Key + Owned>(
  named: [Limit<Category>],
  distinct: [Limit<Category>],
  limits: [Limit<Category>],
) {
  require are_first_copies(distinct, limits), are_some_of(named, distinct)
  claim are_some_of(named, limits)

  prove every firsts: Order {
    every inner: Order {
      if are_first_copies_at(distinct, limits, firsts.items)
          and are_at(named, distinct, inner.items) {
        are_some_of(named, limits)
      }
    }
  } by {
    prove are_at(named, limits, Order { items: inner.items.map(i => firsts.items[i]) }.items)
  }
}

proof fn same_runs_short_first<Category: Key + Owned>(
  categories: [Category],
  distinct: [Limit<Category>],
  limits: [Limit<Category>],
  depth: Int,
) {
  require are_first_copies(distinct, limits)
  claim distinct.first_where(limit => runs_short(categories, limit, depth))
    == limits.first_where(limit => runs_short(categories, limit, depth))

  prove every firsts: Order {
    if are_first_copies_at(distinct, limits, firsts.items) {
      distinct.first_where(limit => runs_short(categories, limit, depth))
        == limits.first_where(limit => runs_short(categories, limit, depth))
    }
  } by {
    prove every j in 0..firsts.items.size {
      every i in 0..j { firsts.items[i] < firsts.items[j] }
    }
  }
}

proof fn cause_is_still_right<Category: Key + Owned>(
  categories: [Category],
  distinct: [Limit<Category>],
  limits: [Limit<Category>],
  unmet: Unmet<Category>,
) {
  require are_first_copies(distinct, limits), has_right_cause(categories, distinct, unmet)
  claim has_right_cause(categories, limits, unmet)

  match unmet.cause {
    :runs_short(_) => same_runs_short_first(categories, distinct, limits, unmet.depth)
    :conflict(named) => named_are_in_order(named, distinct, limits)
    :all_capped(named) => same_are_met(categories, distinct, limits, unmet.depth - 1)
  }
}

pub proof fn same_unmet<Category: Key + Owned>(request: Request<Category>) {
  spec categories = request.categories
  spec distinct = request.distinct
  spec limits = request.in_force()

  require are_first_copies(distinct, limits)

  claim every depth: Int {
    can_meet(categories, distinct, depth) == can_meet(categories, limits, depth)
  }

  claim every unmet: Unmet<Category> {
    if has_right_cause(categories, distinct, unmet) { has_right_cause(categories, limits, unmet) }
  } by {
    cause_is_still_right(categories, distinct, limits, unmet)
  }
}

pub proof fn same_conflict<Category: Key + Owned>(request: Request<Category>) {
  spec categories = request.categories
  spec distinct = request.distinct
  spec limits = request.in_force()
  spec covered = request.covered

  require are_first_copies(distinct, limits)

  claim can_meet(categories, distinct, covered) == can_meet(categories, limits, covered)
  claim can_hold(distinct, covered) == can_hold(limits, covered)
  claim has_spare_category(distinct) == has_spare_category(limits)
  claim every conflict: Conflict<Category> {
    if conflict.is_first_of(distinct) { conflict.is_first_of(limits) }
  } by {
    same_can_hold(distinct, limits, conflict.depth)
    named_are_in_order(conflict.limits, distinct, limits)
  }
}

pub proof fn same_best_order<Category: Key + Owned>(request: Request<Category>, order: [Int]) {
  spec categories = request.categories
  spec distinct = request.distinct
  spec limits = request.in_force()
  spec covered = request.covered

  require are_same(distinct, limits), is_best_order(categories, distinct, order, covered)

  claim is_best_order(categories, limits, order, covered)
}

proof fn same_do_what_they_can<Category: Key + Owned>(
  categories: [Category],
  distinct: [Limit<Category>],
  limits: [Limit<Category>],
  order: [Int],
  covered: Int,
) {
  require are_same(distinct, limits), does_what_it_can(categories, distinct, order, covered)
  claim does_what_it_can(categories, limits, order, covered)
}

pub proof fn same_best_effort<Category: Key + Owned>(request: Request<Category>, order: [Int]) {
  spec categories = request.categories
  spec distinct = request.distinct
  spec limits = request.in_force()
  spec covered = request.covered

  require are_same(distinct, limits), does_what_it_can(categories, distinct, order, covered)
  require favors_soonest_room(categories, distinct, order, covered)
  require is_best_effort(categories, distinct, order, covered)

  claim does_what_it_can(categories, limits, order, covered)
  claim favors_soonest_room(categories, limits, order, covered)
  claim is_best_effort(categories, limits, order, covered)

  shown = categories_in(categories, order)
  same_do_what_they_can(categories, distinct, limits, order, covered)

  prove every index in 0..order.size {
    every category: Category {
      every other: Category {
        has_room_sooner(shown, distinct, index, category, other)
          == has_room_sooner(shown, limits, index, category, other)
      }
    }
  } by {
    same_have_room_sooner(shown, distinct, limits, index, category, other)
  }
}

proof fn same_have_room_sooner<Category: Key + Owned>(
  shown: [Category],
  distinct: [Limit<Category>],
  limits: [Limit<Category>],
  size: Int,
  category: Category,
  other: Category,
) {
  require are_same(distinct, limits)
  claim has_room_sooner(shown, distinct, size, category, other)
    == has_room_sooner(shown, limits, size, category, other)
}
