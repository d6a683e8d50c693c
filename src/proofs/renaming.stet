// Why numbering the categories makes no difference to whether their limits conflict.

import ../limits { Limit }
import ../rules {
  Lineup, can_hold, count_in, has_room_at, has_spare_category, holds_at, is_conflict, rank_of,
}
import ../windows { Window, are_windows_for, closes_right, opens_right }
import ./fitting { held_is_never_overbooked, is_never_overbooked }

// Whether the limits are the same, but for what their categories are called.
pub spec fn are_alike<From: Key + Owned, To: Key + Owned>(
  limits: [Limit<From>],
  others: [Limit<To>],
) -> Bool {
  limits.size == others.size and every i, limit in limits {
    limit.bound == others[i].bound
      and limit.share == others[i].share
      and limit.rounding == others[i].rounding
      and every j in 0..limits.size {
        (limit.category == limits[j].category) == (others[i].category == others[j].category)
      }
  }
}

pub spec fn is_spare<Category: Key + Owned>(limits: [Limit<Category>], spare: Category) -> Bool {
  every limit in limits { limit.category != spare }
}

// The same limits on numbered categories, of which there's always one to spare.
pub spec data Numbering<Number: Key + Owned> { limits: List<Limit<Number>>, spare: Number }

pub spec fn can_hold_as<Category: Key + Owned>(
  numbering: Numbering<Int>,
  limits: [Limit<Category>],
  depth: Int,
) -> Bool {
  are_alike(limits, numbering.limits)
    and is_spare(numbering.limits, numbering.spare)
    and can_hold(numbering.limits, depth)
}

// Like `can_hold`, but as if there were a category with no limit, even where the type has none.
pub spec fn can_hold_with_spare<Category: Key + Owned>(
  limits: [Limit<Category>],
  depth: Int,
) -> Bool {
  any numbering: Numbering<Int> { can_hold_as(numbering, limits, depth) }
}

spec fn renamed<From: Key + Owned, To: Key + Owned>(
  limits: [Limit<From>],
  others: [Limit<To>],
  spare: To,
  shown: [From],
) -> [To] {
  opaque

  require are_alike(limits, others), is_spare(others, spare)
  claim result.size == shown.size and every i, limit in limits {
    every place, category in shown {
      (result[place] == others[i].category) == (category == limit.category)
    }
  }

  shown.map(category => {
    if limits.find_where(limit => limit.category == category) is some(i) {
      others[i].category
    } else {
      spare
    }
  })
}

pub proof fn counts_agree<From: Key + Owned, To: Key + Owned>(
  shown: [From],
  category: From,
  others: [To],
  other: To,
  depth: Int,
) {
  require 0 <= depth <= shown.size, others.size == shown.size
  require every place in 0..shown.size { (others[place] == other) == (shown[place] == category) }
  claim count_in(others, other, depth) == count_in(shown, category, depth)

  if depth > 0 { counts_agree(shown, category, others, other, depth - 1) }
}

proof fn quotas_agree<From: Key + Owned, To: Key + Owned>(
  limit: Limit<From>,
  other: Limit<To>,
  depth: Int,
) {
  require limit.share == other.share, limit.rounding == other.rounding
  claim limit.exact_quota(depth) == other.exact_quota(depth)
}

pub proof fn alike_can_hold<From: Key + Owned, To: Key + Owned>(
  limits: [Limit<From>],
  others: [Limit<To>],
  depth: Int,
) {
  require are_alike(limits, others)
  claim if can_hold(limits, depth) and has_spare_category(others) { can_hold(others, depth) }

  prove every lineup: Lineup<From> {
    every spare: To {
      if lineup.meets(limits, depth) and is_spare(others, spare) { can_hold(others, depth) }
    }
  } by {
    shown = renamed(limits, others, spare, lineup.shown)
    prove every i, other in others {
      every place in 0..depth + 1 { holds_at(shown, other, place) }
    } by {
      prove holds_at(lineup.shown, limits[i], place)
      counts_agree(lineup.shown, limits[i].category, shown, other.category, place)
      quotas_agree(limits[i], other, place)
    }

    prove Lineup<To> { shown }.meets(others, depth)
  }
}

pub proof fn alike_conflict<From: Key + Owned, To: Key + Owned>(
  limits: [Limit<From>],
  others: [Limit<To>],
  blamed: [Size],
  depth: Int,
) {
  require are_alike(limits, others), has_spare_category(limits)
  require every index in blamed { index < limits.size }
  require is_conflict(limits, blamed.map(index => limits[index]), depth)
  claim is_conflict(others, blamed.map(index => others[index]), depth)

  (named, twins) = (blamed.map(index => limits[index]), blamed.map(index => others[index]))
  alike_can_hold(twins, named, depth)
  prove every index in 0..twins.size {
    if has_spare_category(others) { can_hold(twins.without(index), depth) }
  } by {
    alike_can_hold(named.without(index), twins.without(index), depth)
  }
}

proof fn renamed_has_same_windows<From: Key + Owned, To: Key + Owned>(
  categories: [From],
  limits: [Limit<From>],
  covered: Int,
  windows: [Window],
  others: [Limit<To>],
  spare: To,
) {
  require are_windows_for(categories, limits, covered, windows)
  require are_alike(limits, others), is_spare(others, spare)
  claim are_windows_for(renamed(limits, others, spare, categories), others, covered, windows)

  names = renamed(limits, others, spare, categories)
  prove every item, window in windows {
    opens_right(window, others, names[item], rank_of(names, item), covered)
      and closes_right(window, others, names[item], rank_of(names, item), covered)
  } by {
    (category, rank) = (categories[item], rank_of(categories, item))
    prove every i, other in others {
      every depth: i128 {
        other.bars(names[item], rank_of(names, item), depth)
            == limits[i].bars(category, rank, depth)
          and other.calls_for(names[item], rank_of(names, item), depth)
            == limits[i].calls_for(category, rank, depth)
      }
    }

    prove every depth: i128 {
      has_room_at(others, names[item], rank_of(names, item), depth)
        == has_room_at(limits, category, rank, depth)
    }
  }
}

pub proof fn no_conflict_is_never_overbooked<Category: Key + Owned>(
  categories: [Category],
  limits: [Limit<Category>],
  covered: Int,
  windows: [Window],
) {
  require are_windows_for(categories, limits, covered, windows),
    can_hold_with_spare(limits, covered)
  claim is_never_overbooked(windows)

  prove every numbering: Numbering<Int> {
    if can_hold_as(numbering, limits, covered) { is_never_overbooked(windows) }
  } by {
    renamed_has_same_windows(
      categories, limits, covered, windows, numbering.limits, numbering.spare,
    )
    numbers = renamed(limits, numbering.limits, numbering.spare, categories)
    held_is_never_overbooked(numbers, numbering.limits, covered, windows)
  }
}
