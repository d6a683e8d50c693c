// The items that are still waiting for a place, sorted by their latest places. It answers the
// question behind each place in O(log n): which is the best item that leaves time for the rest?
//
// An item is its index in merit order, so a smaller one is better.

part proofs/tree

import ./windows { Window }

// These lose every `min`, so an empty stretch needs no special case.
const no_item = Int.max_value()
const no_deadline = Int.max_value()

// Sums up some neighboring items of the agenda.
type Stretch {
  waiting: Int = 0,
  // The last place from which they can be placed one after another, with none of them late.
  start_by: Int = no_deadline,
  // The best of them whose window has opened.
  best_open: Int = no_item,
}

fn Stretch.followed_by(self, next: Stretch) -> Stretch {
  Stretch {
    waiting: @waiting + next.waiting,
    start_by: min(@start_by, next.start_by - @waiting),
    best_open: min(@best_open, next.best_open),
  }
}

// A segment tree. Node 1 is the root, node n has the children 2n and 2n + 1, and the second half
// of the nodes are leaves.
pub type Agenda { nodes: List<Stretch>, leaf_of: List<Size> }
  claim is_tree(@nodes)
  claim every leaf in @leaf_of { @nodes.size / 2 <= leaf < @nodes.size }

// At first every item is waiting, and none is open.
pub fn Agenda.new(windows: [Window]) -> Agenda {
  var leaf_count = 1
  while leaf_count < windows.size {
    invariant is_power_of_two(leaf_count)

    leaf_count *= 2
  }

  var by_latest = List.filled_by(windows.size, item => item)
  by_latest.sort_by_int(item => windows[item].latest)

  var nodes = List.filled(2 * leaf_count, Stretch {})
  var leaf_of = List.filled(windows.size, Size(0))
  for index, item in by_latest {
    leaf_of[item] = leaf_count + index
    nodes[leaf_count + index] = Stretch { waiting: 1, start_by: windows[item].latest }
  }

  for node in reverse 1..leaf_count {
    invariant every done in node..leaf_count { is_joined(nodes, done) }

    nodes[node] = nodes[2 * node].followed_by(nodes[2 * node + 1])
  }

  Agenda { nodes, leaf_of }
}

// Lets a waiting item be chosen from now on.
pub fn Agenda.open(edit self, item: Size) {
  leaf = @leaf_of[item]
  @set(leaf, Stretch { ..@nodes[leaf], best_open: item })
}

pub fn Agenda.remove(edit self, item: Size) { @set(@leaf_of[item], Stretch {}) }

// Has an item that was removed wait again. It isn't open.
pub fn Agenda.restore(edit self, item: Size, window: Window) {
  @set(@leaf_of[item], Stretch { waiting: 1, start_by: window.latest })
}

// Whether the waiting items, open or not, can follow one another from this place with none late.
pub fn Agenda.has_time_from(self, place: Int) -> Bool { place <= @nodes[1].start_by }

// The best open item, whether or not placing it would make another late.
pub fn Agenda.best_open(self) -> Size? { as_item(@nodes[1].best_open) }

// The best open item that can have this place without making another late.
//
// If the first few waiting items have to start here to be on time, the place must go to one of
// them. So this finds the shortest such run, and returns its best.
pub fn Agenda.best_for(self, place: Int) -> Size? {
  var node = 1, start = place, best = no_item
  proof rows_span_the_leaves(1, @nodes.size / 2)
  while 2 * node < @nodes.size {
    invariant leads_on(@nodes, node, place, start, best)

    proof one_level_down(@nodes, node, place, start, best)
    left = @nodes[2 * node]
    if left.start_by <= start {
      node = 2 * node
    } else {
      best = min(best, left.best_open)
      start += left.waiting
      node = 2 * node + 1
    }
  }

  as_item(min(best, @nodes[node].best_open))
}

fn Agenda.set(edit self, leaf: Size, stretch: Stretch) {
  proved require @nodes.size / 2 <= leaf < @nodes.size

  @nodes[leaf] = stretch
  var node = leaf / 2
  while node >= 1 {
    invariant every other in 1..@nodes.size / 2 { other == node or is_joined(@nodes, other) }

    @nodes[node] = @nodes[2 * node].followed_by(@nodes[2 * node + 1])
    node /= 2
  }
}

fn as_item(best: Int) -> Size? {
  if best == no_item { none } else { Size(best) }
}
