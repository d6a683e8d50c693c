// Chooses the limits that a refusal names, by their indexes, in ascending order. They're enough to
// cause it, and each of them is needed.

part proofs/backward, proofs/conflict, proofs/demands

import ./agenda { Agenda, has_time, has_time_through, is_needed }
import ./limits { Limit, first_depth_with_quota }
import ./proofs/bands { Band, are_bands, bands_fit, load_of, serve, shown_bands_fit, with_count }
import ./proofs/counting { count_at_most, count_ranked, count_splits, is_ranked }
import ./proofs/fitting { are_in_list, count_inside, is_inside, is_overbooked }
import ./rules {
  Lineup, Order, are_at, are_some_of, can_hold, can_meet, categories_in, count_in, holds,
  is_conflict, meets, runs_short,
}
import ./windows { Window, are_windows_for }

// The maximum that bars each category's next item from `depth`. Every item whose window has opened
// by then has to have been placed, so that the rest are the ones that are left.
internal fn barring_maximums<Category: Key + Copy + Owned>(
  categories: [Category],
  depth: Size,
  windows: [Window],
) -> List<Size> {
  proved require windows.size == categories.size and every item, window in windows {
    every other, its in windows {
      if window.held_by is not none and window.held_by == its.held_by {
        categories[item] == categories[other]
      }
    }
  }

  claim names_barring_maximums(categories, windows, depth, result) and result.is_sorted()

  var maximums = Map<Category, Size>()
  for item, window in windows {
    invariant every category, maximum in maximums {
      any done in 0..item {
        is_first_shut(categories, windows, depth, done)
          and categories[done] == category
          and windows[done].held_by == maximum
      }
    }

    invariant every done in 0..item {
      windows[done].earliest <= depth or maximums.has(categories[done])
    }

    if window.earliest <= depth or maximums.has(categories[item]) { continue }
    maximums[categories[item]] = window.held_by else panic("only a maximum keeps a window shut")
  }

  maximums.values().sorted()
}

// Whether this is the best item of its category whose window is still shut at `depth`.
pub spec fn is_first_shut<Category: Key + Owned>(
  categories: [Category],
  windows: [Window],
  depth: Int,
  item: Int,
) -> Bool {
  0 <= item < min(windows.size, categories.size)
    and windows[item].earliest > depth
    and every better in 0..item {
      if categories[better] == categories[item] { windows[better].earliest <= depth }
    }
}

pub spec fn names_barring_maximums<Category: Key + Owned>(
  categories: [Category],
  windows: [Window],
  depth: Int,
  maximums: [Size],
) -> Bool {
  maximums.all_distinct(maximum => maximum)
    and (every maximum in maximums {
      any item, window in windows {
        is_first_shut(categories, windows, depth, item) and window.held_by == maximum
      }
    })
    and every item, window in windows {
      if is_first_shut(categories, windows, depth, item) {
        any maximum in maximums { window.held_by == maximum }
      }
    }
}

// A category's part in a conflict. The minimum calls for its items, and the maximum, if it takes
// one, keeps them out of the earlier places.
data Demand { minimum: Size, maximum: Size? }

// Whether an item must be late at `depth`, though no category has run short.
pub spec fn is_late_at<Category: Key + Owned>(
  categories: [Category],
  limits: [Limit<Category>],
  covered: Int,
  windows: [Window],
  depth: Int,
) -> Bool {
  are_windows_for(categories, limits, covered, windows)
    and 1 <= depth <= covered
    and (every limit in limits { not runs_short(categories, limit, depth) })
    and any start in 1..depth + 2 { is_overbooked(windows, start, depth) }
}

// The limits behind a conflict. `depth` has to be the first at which an item must be late.
//
// It leaves out each category's demand in turn, and puts it back only if the rest would then fit.
// One pass is enough, since leaving out more never stops them fitting. The rest may overbook some
// other run of places than the one that was found, so an agenda keeps track of every run at once.
internal fn conflicting_limits<Category: Key + Copy + Owned>(
  categories: [Category],
  limits: [Limit<Category>],
  depth: Size,
  windows: [Window],
  covered: ProofOnly<Size>,
) -> List<Size> {
  proved require is_late_at(categories, limits, covered, windows, depth)
  proved require can_meet(categories, limits, depth - 1)
  claim are_ascending(result, limits.size)
    and is_conflict(limits, result.map(index => limits[index]), depth)

  demands = crowding_demands(categories, depth, windows, proof_only(limits), covered)
  spec bands = bands_for(demands, limits, depth)
  var backward = List<Window>()
  for index, demand in demands {
    invariant lays_out(backward, bands, index, depth)

    backward.append(backward_windows(demand, limits, depth))
  }

  var agenda = Agenda(backward), blamed = List<Size>(), first: Size = 0
  spec var kept = bands
  for index, demand in demands {
    invariant first == offset(bands, index) and agenda.windows == backward
    invariant removes_the_rest(agenda.removed(), kept, bands)
    invariant is_trimmed(kept, bands, index, depth) and names_kept(blamed, demands, kept, index)

    end = first + limits[demand.minimum].quota(depth)
    prove end == offset(bands, index + 1) and end <= backward.size
    spec fewer = with_count(kept, index, 0)
    spec removed = agenda.removed()
    for item in first..end {
      invariant agenda.windows == backward and is_without(agenda.removed(), removed, first, item)

      agenda.remove(item)
    }

    proof time_is_fit(backward, agenda.removed(), fewer, bands, depth)
    proof one_more_is_trimmed(kept, bands, index, depth)
    if agenda.has_time_from(1) {
      for item in first..end {
        invariant agenda.windows == backward and is_without(agenda.removed(), removed, item, end)

        agenda.restore(item, backward[item])
      }

      prove agenda.removed() == removed
      blamed.push(demand.minimum)
      if demand.maximum is some(maximum) { blamed.push(maximum) }
    } else {
      spec kept = fewer
    }

    first = end
  }

  blamed.sort()
  proof conflict_is_right(categories, limits, depth, demands, kept, blamed)
  blamed
}

// The limits that have these indexes.
internal fn limits_at<Category: Key + Copy + Owned>(
  limits: [Limit<Category>],
  indexes: [Size],
) -> List<Limit<Category>> {
  proved require are_ascending(indexes, limits.size)
  claim result == indexes.map(index => limits[index]) and are_some_of(result, limits)

  named = indexes.map(index => limits[index])
  prove are_at(named, limits, Order { items: indexes.map(index => Int(index)) }.items)
  named
}

pub spec fn are_ascending(indexes: [Size], end: Int) -> Bool {
  every i, index in indexes { index < end and (i == 0 or indexes[i - 1] < index) }
}

// One demand for each category that has items in the longest overbooked run.
//
// If that run starts at the top, the minimums conflict by themselves, and no maximum is needed.
// Otherwise they don't, so a category has no part in any conflict without both of its limits.
fn crowding_demands<Category: Key + Copy + Owned>(
  categories: [Category],
  depth: Size,
  windows: [Window],
  limits: ProofOnly<List<Limit<Category>>>,
  covered: ProofOnly<Size>,
) -> List<Demand> {
  proved require is_late_at(categories, limits, covered, windows, depth)
  claim (every demand in result { demand.is_valid(limits) })
    and are_crowded(bands_for(result, limits, depth), depth)

  start = overbooked_from(windows, depth)
  var demands = Map<Category, Demand>()
  for item, window in windows {
    invariant every category, found in demands {
      found.is_on(limits, category)
        and if found.maximum is some(maximum) {
          start > 1
            and limits[maximum].exact_quota(start - 1) <= count_in(categories, category, item)
        } else {
          start == 1
        }
    }

    invariant every done in 0..item {
      if is_inside(windows, done, start, depth) {
        demands.get(categories[done]) is some(found)
          and is_in_load(categories, found.band(limits, depth), start - 1, done)
      }
    }

    minimum = window.due_by else continue
    if window.earliest < start or window.latest > depth { continue }

    // The maximum that holds back the category's first item in the run holds back the others, and
    // the minimum that calls for its last calls for the others.
    maximum = if start == 1 { none } else { window.held_by }
    edit demand = demands.get_or_insert(categories[item], Demand { minimum, maximum })
    demand.minimum = minimum
  }

  proof run_crowds_bands(
    categories,
    limits,
    covered,
    windows,
    bands_for(demands.values(), limits, depth),
    start,
    depth,
  )
  demands.values()
}

// An item can only be late at `depth` if some run of places that ends there has more windows inside
// it than places. Returns where the longest such run starts, which is `depth + 1` if it's empty.
fn overbooked_from(windows: [Window], depth: Size) -> Int {
  proved require are_in_list(windows)
    and any start in 1..depth + 2 { is_overbooked(windows, start, depth) }
  claim is_overbooked(windows, result, depth)
    and every start in 1..result { not is_overbooked(windows, start, depth) }

  var opening_at = List.filled(depth + 1, 0), inside = 0
  for index, window in windows {
    invariant inside == range_list(0, index).count(item => is_inside(windows, item, 1, depth))
    invariant every start, count in opening_at {
      count == range_list(0, index).count(item => opens_at(windows, item, start, depth))
    }

    if window.due_by is none or window.latest > depth { continue }
    inside += 1
    if window.earliest <= depth { opening_at[Size(window.earliest)] += 1 }
  }

  for start in 1..depth + 1 {
    invariant inside == count_inside(windows, start, depth)
    invariant every longer in 1..start { not is_overbooked(windows, longer, depth) }

    if inside > depth - start + 1 { return start }
    proof count_splits(
      windows.size,
      item => is_inside(windows, item, start, depth),
      item => opens_at(windows, item, start, depth),
      item => is_inside(windows, item, start + 1, depth),
    )
    inside -= opening_at[start]
  }

  if inside == 0 { panic("an item is late, so some places must be overbooked") }
  depth + 1
}

// The windows of the items that a demand calls for, with places counted back from `depth`. That
// turns an earliest place into a latest one, which is the kind that an agenda looks after.
fn backward_windows<Category: Key + Owned>(
  demand: Demand,
  limits: [Limit<Category>],
  depth: Size,
) -> List<Window> {
  proved require demand.is_valid(limits)
  claim result.size == demand.band(limits, depth).count
  claim every rank, window in result {
    is_backward(window, demand.band(limits, depth), rank, depth)
  }

  List.filled_by(limits[demand.minimum].quota(depth), better_count => {
    earliest = if demand.maximum is some(maximum) {
      Size(min(first_depth_with_quota(limits[maximum], better_count + 1), i128(depth + 1)))
    } else {
      1
    }

    Window { earliest: 1, latest: depth + 1 - earliest }
  })
}
