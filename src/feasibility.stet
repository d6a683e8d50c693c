// Decides whether any order meets the limits, and if none does, finds where they fail and why.

import ./blame
import ./limits { Limit, first_depth_with_quota }
import ./windows { Openings, Window }

// No order meets the limits through `depth`, though some order does through the depth before it.
pub data Unmet<Category: Owned> { depth: Size, cause: Cause<Category> }

// If there are several causes at one depth, the first of these is given.
pub type Cause<Category: Owned> =
  // A category has fewer items than its minimum asks for.
  | runs_short(Shortage<Category>)
  // These limits can't all hold at once, even with an endless supply of items. Without any one of
  // them, the others can hold through this depth.
  | conflict(List<Limit<Category>>)
  // For each category that has items left, one maximum that its next item would break.
  | all_capped(List<Limit<Category>>)

pub data Shortage<Category: Owned> { limit: Limit<Category>, needed: Size, available: Size }

pub Unmet<Category: Owned + Shown> is Shown {
  fn text(self) -> Text {
    match @cause {
      :runs_short(Shortage { limit, needed, available }) => "{limit.category} runs short at depth {@depth}: {limit} needs {needed}, and the list has {available}"
      :conflict(limits) => "the limits conflict at depth {@depth}: {listed(limits)}"
      :all_capped(limits) =>
        "every item that's left is over a limit at depth {@depth}: {listed(limits)}"
    }
  }
}

fn listed<Category: Owned + Shown>(limits: [Limit<Category>]) -> Text {
  limits.map(limit => "{limit}").join(", ")
}

// Returns none if the limits can be met. `windows` has to be `windows_for` the other arguments.
pub fn first_unmet<Category: Key + Copy + Owned>(
  categories: [Category],
  limits: [Limit<Category>],
  through: Size,
  windows: [Window],
) -> Unmet<Category>? {
  shortage = first_shortage(categories, limits, through)
  supplied = if shortage is some(unmet) { unmet.depth - 1 } else { through }
  first_dead_end(categories, limits, supplied, windows) else shortage
}

fn first_shortage<Category: Key + Copy + Owned>(
  categories: [Category],
  limits: [Limit<Category>],
  through: Size,
) -> Unmet<Category>? {
  var supply = Map<Category, Int>()
  for category in categories { supply.increment(category) }

  var first: Unmet<Category>? = none
  for limit in limits {
    if limit.bound is not :minimum { continue }
    available = supply.get(limit.category) else 0
    needed = available + 1
    depth = first_depth_with_quota(limit, needed, through) else continue
    if first is some(earlier) and earlier.depth <= depth { continue }
    first = Unmet { depth, cause: :runs_short(Shortage { limit, needed, available }) }
  }

  first
}

// Gives each place to the open item that's due soonest. No order gets further than that one does,
// so the depth where it gets stuck is where the limits fail.
fn first_dead_end<Category: Key + Copy + Owned>(
  categories: [Category],
  limits: [Limit<Category>],
  through: Size,
  windows: [Window],
) -> Unmet<Category>? {
  var due_at = List.filled(windows.size + 1, 0)
  for window in windows {
    if window.due_by is not none { due_at[window.latest] += 1 }
  }

  var openings = Openings(windows), open = Heap<Size>()
  for depth in 1..=through {
    while openings.next_by(depth) is some(item) {
      open.push(item, (a, b) => windows[a].latest < windows[b].latest)
    }

    placed = open.pop((a, b) => windows[a].latest < windows[b].latest)
    if placed is some(item) and windows[item].due_by is not none {
      due_at[windows[item].latest] -= 1
    }

    if due_at[depth] > 0 {
      blamed = blame.conflicting_limits(categories, limits, depth, windows)
      return Unmet { depth, cause: :conflict(chosen(limits, blamed)) }
    }

    if placed is none {
      caps = blame.capping_limits(categories, depth, windows)
      return Unmet { depth, cause: :all_capped(chosen(limits, caps)) }
    }
  }

  none
}

// The limits that have these indexes, in the caller's order.
fn chosen<Category: Copy + Owned>(
  limits: [Limit<Category>],
  indexes: [Size],
) -> List<Limit<Category>> {
  indexes.sorted().map(index => limits[index])
}
