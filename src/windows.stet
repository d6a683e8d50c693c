// Restates the limits as a window of places for each item. Places count from 1, like depths.
//
// A category keeps its order, so it has three items in a prefix exactly when its third best is
// there. A minimum therefore gives that item a latest place, and a maximum gives it an earliest
// one. An order meets the limits exactly when no item is outside its window at a covered depth.

import ./limits { Limit, first_depth_with_quota, no_depth }
import ./rules { count_in, has_room_at, rank_of }

pub data Window {
  // The first depth at which its maximums have room for the item, however far past the covered ones
  // that is. It's `no_depth` if they never have.
  earliest: i128,
  latest: Size,
  // The indexes of the limits that a promotion or a refusal names for each end, if any set it.
  held_by: Size? = none,
  due_by: Size? = none,
} where earliest >= 1

pub spec fn Window.is_due(self, depth: Int) -> Bool { @due_by is not none and @latest <= depth }

// Whether each item has just the window that the limits give it. A proof's lists may be any size,
// so this also says that `covered` fits in a Size.
pub spec fn are_windows_for<Category: Key + Owned>(
  categories: [Category],
  limits: [Limit<Category>],
  covered: Int,
  windows: [Window],
) -> Bool {
  0 <= covered <= min(windows.size, 1 << 56)
    and windows.size == categories.size
    and every item, window in windows {
      window.is_within(covered, windows.size)
        and opens_right(window, limits, categories[item], rank_of(categories, item), covered)
        and closes_right(window, limits, categories[item], rank_of(categories, item), covered)
    }
}

// An end that no limit set is the list's own.
pub spec fn Window.is_within(self, covered: Int, size: Int) -> Bool {
  (if @held_by is none { @earliest == 1 } else { @earliest > 1 })
    and if @due_by is none { @latest == size } else { 1 <= @latest <= covered }
}

// The window opens where the maximums first have room, and the one that's named bars the item from
// every covered place above that.
pub spec fn opens_right<Category: Key + Owned>(
  window: Window,
  limits: [Limit<Category>],
  category: Category,
  rank: Int,
  covered: Int,
) -> Bool {
  is_room_right(window.earliest, limits, category, rank)
    and if window.held_by is some(index) {
      index < limits.size and limits[index].bars(category, rank, min(window.earliest - 1, covered))
    }
}

// The minimum that's named calls for the item where the window closes, and none does any earlier.
pub spec fn closes_right<Category: Key + Owned>(
  window: Window,
  limits: [Limit<Category>],
  category: Category,
  rank: Int,
  covered: Int,
) -> Bool {
  spared = if window.due_by is none { covered } else { window.latest - 1 }
  (if window.due_by is some(index) {
    index < limits.size and limits[index].calls_for(category, rank, window.latest)
  }) and every limit in limits { not limit.calls_for(category, rank, spared) }
}

// The maximums have room for the item from `earliest` on, and nowhere above it.
pub spec fn is_room_right<Category: Key + Owned>(
  earliest: i128,
  limits: [Limit<Category>],
  category: Category,
  rank: Int,
) -> Bool {
  opaque

  earliest >= 1 and every depth: i128 {
    if depth >= 1 {
      has_room_at(limits, category, rank, depth) == (earliest != no_depth and depth >= earliest)
    }
  }
}

// Whether `indexes` lists each of the first `size` items under its category, at its rank.
pub spec fn lists_items<Category: Key + Owned>(
  indexes: Map<Category, List<Size>>,
  categories: [Category],
  size: Int,
) -> Bool {
  require size <= categories.size

  (every item in 0..size {
    indexes.get(categories[item]) is some(items) and items.get(rank_of(categories, item)) == item
  })
    and every category: Category {
      if indexes.get(category) is some(items) {
        items.size == count_in(categories, category, size) and every rank, item in items {
          item < size and categories[item] == category and rank_of(categories, item) == rank
        }
      } else {
        count_in(categories, category, size) == 0
      }
    }
}

// Where each category's items are in a list, in ascending order.
pub fn indexes_by_category<Category: Key + Copy + Owned>(
  categories: [Category],
) -> Map<Category, List<Size>> {
  claim lists_items(result, categories, categories.size)

  var indexes = Map<Category, List<Size>>()
  for index, category in categories {
    invariant lists_items(indexes, categories, index)

    indexes.get_or_insert(category, []).push(index)
  }

  indexes
}

// Takes the items' categories in merit order, and returns their windows. Where two limits treat an
// item alike at every covered depth, the first is the one that's named.
pub fn windows_for<Category: Key + Copy + Owned>(
  categories: [Category],
  limits: [Limit<Category>],
  covered: Size,
) -> List<Window> {
  require covered <= categories.size
  claim are_windows_for(categories, limits, covered, result)

  members = indexes_by_category(categories)
  var windows = List.filled(categories.size, Window { earliest: 1, latest: categories.size })
  for index, limit in limits {
    invariant are_windows_for(categories, limits[..index], covered, windows)

    items = members.get(limit.category) else continue
    for better_count, item in items {
      invariant windows.size == categories.size
      invariant every other, its in windows {
        rank = rank_of(categories, other)
        is_left = categories[other] == limit.category and rank >= better_count
        applied = limits[..if is_left { index } else { index + 1 }]
        its.is_within(covered, windows.size)
          and opens_right(its, applied, categories[other], rank, covered)
          and closes_right(its, applied, categories[other], rank, covered)
      }

      edit window = windows[item]
      depth = first_depth_with_quota(limit, better_count + 1)
      match limit.bound {
        :minimum => if depth <= covered { window.make_due(Size(depth), index) }
        :maximum => window.hold_until(depth, index, covered)
      }
    }
  }

  windows
}

fn Window.make_due(edit self, place: Size, limit: Size) {
  if @due_by is none or place < @latest {
    @latest = place
    @due_by = limit
  }
}

fn Window.hold_until(edit self, depth: i128, limit: Size, covered: Size) {
  if depth <= @earliest { return }

  // Once a maximum bars the item from every covered place, a tighter one isn't named instead.
  if @held_by is none or @earliest <= covered { @held_by = limit }
  @earliest = depth
}

// An item, and the place where its window opens.
data Opening { item: Size, place: Size }

// Hands out each item once, when its window opens, as far down as `last_place`. The next to open is
// last in the list.
pub type Openings {
  pub readonly windows: [Window],
  pub readonly last_place: Size,
  unopened: List<Opening>,
}
  claim every opening in @unopened { opening.is_right(@windows, @last_place) }
  claim every j in 0..@unopened.size {
    every i in 0..j {
      @unopened[i].item != @unopened[j].item and @unopened[i].place >= @unopened[j].place
    }
  }

spec fn Opening.is_right(self, windows: [Window], last_place: Int) -> Bool {
  @item < windows.size and @place == windows[@item].earliest and @place <= last_place
}

pub spec fn Openings.has_given(self, item: Int) -> Bool {
  0 <= item < @windows.size
    and @windows[item].earliest <= @last_place
    and every opening in @unopened { opening.item != item }
}

pub spec fn Openings.count_left(self) -> Int { @unopened.size }

pub fn Openings.new(windows: [Window], last_place: Size) -> Openings {
  claim result.windows == windows and result.last_place == last_place
  claim every item in 0..windows.size { not result.has_given(item) }

  var unopened = List<Opening>()
  unopened.reserve(windows.size)
  for item, window in windows {
    invariant unopened.all_distinct(opening => opening.item)
    invariant every opening in unopened {
      opening.item < item and opening.is_right(windows, last_place)
    }

    if window.earliest <= last_place {
      unopened.push(Opening { item, place: Size(window.earliest) })
    }
  }

  unopened.sort_by_int(opening => -opening.place)
  Openings { windows, last_place, unopened }
}

// Returns another item whose window has opened by this place, if there is one.
pub fn Openings.next_by(edit self, place: Int) -> Size? {
  require place <= @last_place
  claim @windows == old @windows and @last_place == old @last_place
  claim result is none or @count_left() < (old self).count_left()
  claim every item in 0..@windows.size {
    @has_given(item) == ((old self).has_given(item) or result == item)
  }

  claim if result is some(item) {
    item < @windows.size and @windows[item].earliest <= place and not (old self).has_given(item)
  } else {
    every item, window in @windows { @has_given(item) or window.earliest > place }
  }

  next = try @unopened.last()
  if next.place > place { return none }
  _ = @unopened.pop()
  next.item
}
