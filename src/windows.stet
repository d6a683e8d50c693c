// Restates the limits as a window of places for each item. Places count from 1, like depths.
//
// A category keeps its order, so it has three items in a prefix exactly when its third best is
// there. A minimum therefore gives that item a latest place, and a maximum gives it an earliest
// one. An order meets the limits exactly when every item is inside its window.

import ./limits { Limit, first_depth_with_quota }

pub data Window {
  earliest: Int,
  latest: Int,
  // The indexes of the limits that set `earliest` and `latest`, if any did.
  held_by: Size? = none,
  due_by: Size? = none,
}

// Where each category's items are in a list, in ascending order.
fn indexes_by_category<Category: Key + Copy + Owned>(
  categories: [Category],
) -> Map<Category, List<Size>> {
  var indexes = Map<Category, List<Size>>()
  for index, category in categories { indexes.get_or_insert(category, []).push(index) }
  indexes
}

// Takes the items' categories in merit order, and returns their windows. Where two limits give an
// item the same place, the first is the one that's named.
pub fn windows_for<Category: Key + Copy + Owned>(
  categories: [Category],
  limits: [Limit<Category>],
  through: Size,
) -> List<Window> {
  require through <= categories.size

  members = indexes_by_category(categories)
  var windows = List.filled(categories.size, Window { earliest: 1, latest: categories.size })
  for index, limit in limits {
    items = members.get(limit.category) else continue
    for better_count, item in items {
      edit window = windows[item]
      depth = first_depth_with_quota(limit, better_count + 1, through)
      match limit.bound {
        :minimum => if depth is some(place) { window.make_due(place, index) }
        :maximum => window.hold_until(depth else (through + 1), index)
      }
    }
  }

  windows
}

fn Window.make_due(edit self, place: Int, limit: Size) {
  if @due_by is none or place < @latest {
    @latest = place
    @due_by = limit
  }
}

fn Window.hold_until(edit self, place: Int, limit: Size) {
  if place > @earliest {
    @earliest = place
    @held_by = limit
  }
}

// Hands out each item once, when its window opens. The next to open is last in the list.
pub type Openings { windows: [Window], unopened: List<Size> }

pub fn Openings.new(windows: [Window]) -> Openings {
  var unopened = List.filled_by(windows.size, item => Size(item))
  unopened.sort_by_int(item => -windows[item].earliest)
  Openings { windows, unopened }
}

// Returns another item whose window has opened by this place, if there is one.
pub fn Openings.next_by(edit self, place: Int) -> Size? {
  item = try @unopened.last()
  if @windows[item].earliest <= place { @unopened.pop() } else { none }
}
