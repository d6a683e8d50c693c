// The items that are still waiting for a place, sorted by their latest places. It answers the
// question behind each place in O(log n): which is the best item that leaves time for the rest?
//
// An item is its index in merit order, so a smaller one is better.

part proofs/leaves, proofs/tree

import ./proofs/counting { count_at_most }
import ./windows { Window }

// These lose every `min`, so an empty stretch needs no special case.
const no_item = Int.max_value()
const no_deadline = Int.max_value()

// Sums up some neighboring items of the agenda.
type Stretch {
  waiting: Int = 0,
  // The last place from which they can be placed one after another, with none of them late.
  start_by: Int = no_deadline,
  // The best of them whose window has opened.
  best_open: Int = no_item,
}

fn Stretch.followed_by(self, next: Stretch) -> Stretch {
  Stretch {
    waiting: @waiting + next.waiting,
    start_by: min(@start_by, next.start_by - @waiting),
    best_open: min(@best_open, next.best_open),
  }
}

// A segment tree. Node 1 is the root, node n has the children 2n and 2n + 1, and the second half
// of the nodes are leaves.
pub type Agenda {
  nodes: List<Stretch>,
  leaf_of: List<Size>,
  pub readonly windows: ProofOnly<List<Window>>,
  by_latest: ProofOnly<List<Int>>,
}
  claim is_tree(@nodes) and are_in_range(@nodes)
  claim is_laid_out(@windows, @by_latest, @leaf_of, @nodes.size / 2)
  claim every leaf in @nodes.size / 2..@nodes.size {
    @nodes[leaf].suits(@windows, @by_latest, leaf - @nodes.size / 2)
  }

// For each item, whether it has stopped waiting.
pub spec fn Agenda.removed(self) -> [Bool] {
  @leaf_of.map(leaf => leaf < @nodes.size and @nodes[leaf].waiting == 0)
}

pub spec fn Agenda.is_open(self, item: Int) -> Bool {
  0 <= item < @leaf_of.size and @nodes[@leaf_of[item]].best_open == item
}

// Whether the item is waiting, and has to be within the first `depth`.
pub spec fn is_needed(windows: [Window], removed: [Bool], item: Int, depth: Int) -> Bool {
  0 <= item < min(windows.size, removed.size)
    and not removed[item]
    and windows[item].latest <= depth
}

pub spec fn count_needed(windows: [Window], removed: [Bool], depth: Int) -> Int {
  range_list(0, windows.size).count(item => is_needed(windows, removed, item, depth))
}

// Whether the places from `place` through `depth` are enough for all that's needed by then.
pub spec fn has_time_through(windows: [Window], removed: [Bool], place: Int, depth: Int) -> Bool {
  count_needed(windows, removed, depth) <= max(depth - place + 1, 0)
}

pub spec fn has_time(windows: [Window], removed: [Bool], place: Int) -> Bool {
  every depth: Size { has_time_through(windows, removed, place, depth) }
}

// Whether giving the item this place leaves time for all that's needed before it is.
pub spec fn leaves_time(windows: [Window], removed: [Bool], item: Int, place: Int) -> Bool {
  0 <= item < windows.size and every depth in 0..windows[item].latest {
    has_time_through(windows, removed, place + 1, depth)
  }
}

// At first every item is waiting, and none is open.
pub fn Agenda.new(windows: [Window]) -> Agenda {
  claim never panics
  claim result.windows == windows and result.removed().size == windows.size
  claim every item in 0..windows.size { not result.removed()[item] and not result.is_open(item) }

  var leaf_count = 1
  while leaf_count < windows.size { leaf_count *= 2 }

  var by_latest = List.filled_by(windows.size, item => item)
  by_latest.sort_by_int(item => windows[item].latest)

  var nodes = List.filled(2 * leaf_count, Stretch {})
  var leaf_of = List.filled(windows.size, Size(0))
  prove every node in 1..nodes.size {
    first_leaf(node, leaf_count) < end_leaf(node, leaf_count)
  } by {
    node_has_leaves(node, leaf_count)
  }

  for index, item in by_latest {
    invariant every done in 0..index { leaf_of[by_latest[done]] == leaf_count + done }

    leaf_of[item] = leaf_count + index
    nodes[leaf_count + index] = Stretch { waiting: 1, start_by: windows[item].latest }
  }

  prove is_laid_out(windows, by_latest, leaf_of, leaf_count)
  for node in reverse 1..leaf_count {
    invariant are_in_range(nodes) and every done in node..leaf_count { is_joined(nodes, done) }

    proof neighbors_meet(2 * node, leaf_count)
    nodes[node] = nodes[2 * node].followed_by(nodes[2 * node + 1])
  }

  Agenda { nodes, leaf_of, windows: proof_only(windows), by_latest: proof_only(by_latest) }
}

// Lets a waiting item be chosen from now on.
internal fn Agenda.open(edit self, item: Size) {
  proved require item < @windows.size and not @removed()[item]
  claim @windows == old @windows and @removed() == (old self).removed()
  claim every other in 0..@windows.size {
    @is_open(other) == (other == item or (old self).is_open(other))
  }

  @set(item, Stretch { ..@nodes[@leaf_of[item]], best_open: item })
}

pub fn Agenda.remove(edit self, item: Size) {
  claim @windows == old @windows and @removed() == (old self).removed().with_item_at(item, true)
  claim every other in 0..@windows.size {
    @is_open(other) == (other != item and (old self).is_open(other))
  }

  @set(item, Stretch {})
}

// Has an item that was removed wait again. It isn't open.
internal fn Agenda.restore(edit self, item: Size, window: Window) {
  proved require @windows.get(item) == window
  claim @windows == old @windows and @removed() == (old self).removed().with_item_at(item, false)

  @set(item, Stretch { waiting: 1, start_by: window.latest })
}

// Whether the waiting items, open or not, can follow one another from this place with none late.
pub fn Agenda.has_time_from(self, place: Size) -> Bool {
  claim result == has_time(@windows, @removed(), place)

  proof root_tells_the_time(self, place)
  place <= @nodes[1].start_by
}

// The best open item, whether or not placing it would make another late.
pub fn Agenda.best_open(self) -> Size? {
  claim never panics
  claim if result is some(best) { @is_open(best) }
  claim every item in 0..@windows.size {
    if @is_open(item) { result is some(best) and best <= item }
  }

  proof {
    node_sums_up(@nodes, 1)
    rows_span_the_leaves(1, @nodes.size / 2)
  }

  as_item(@nodes[1].best_open)
}

// The best open item that can have this place without making another late.
//
// If the first few waiting items have to start here to be on time, the place must go to one of
// them. So this finds the shortest such run, and returns its best.
pub fn Agenda.best_for(self, place: Size) -> Size? {
  claim never panics
  claim if result is some(item) { @is_open(item) }
  claim if has_time(@windows, @removed(), place) {
    (if result is some(item) { leaves_time(@windows, @removed(), item, place) })
      and every other in 0..@windows.size {
        if @is_open(other) and leaves_time(@windows, @removed(), other, place) {
          result is some(item) and item <= other
        }
      }
  }

  var node = 1, start = Int(place), best = no_item
  proof rows_span_the_leaves(1, @nodes.size / 2)
  while 2 * node < @nodes.size {
    invariant leads_on(@nodes, node, place, start, best)

    proof count_waiting_before(self, first_leaf(2 * node + 1, @nodes.size / 2))
    proof one_level_down(@nodes, node, place, start, best)
    left = @nodes[2 * node]
    if left.start_by <= start {
      node = 2 * node
    } else {
      best = min(best, left.best_open)
      start += left.waiting
      node = 2 * node + 1
    }
  }

  prove every item, leaf in @leaf_of {
    if has_time(@windows, @removed(), place) and not @removed()[item] {
      leaves_time(@windows, @removed(), item, place) == (leaf <= node)
    }
  } by {
    run_ends_at(self, node, place, item)
  }

  as_item(min(best, @nodes[node].best_open))
}

fn Agenda.set(edit self, item: Size, stretch: Stretch) {
  proved require if @leaf_of.get(item) is some(its) {
    stretch.suits(@windows, @by_latest, its - @nodes.size / 2)
  }

  claim @windows == old @windows and @leaf_of == old @leaf_of
  claim every other, its in @leaf_of {
    @nodes[its] == if other == item { stretch } else { (old @nodes)[its] }
  }

  leaf = @leaf_of[item]
  @nodes[leaf] = stretch
  var node = leaf / 2
  while node >= 1 {
    invariant are_in_range(@nodes)
    invariant every other in 1..@nodes.size / 2 { other == node or is_joined(@nodes, other) }
    invariant every other in @nodes.size / 2..@nodes.size {
      @nodes[other] == if other == leaf { stretch } else { (old @nodes)[other] }
    }

    proof neighbors_meet(2 * node, @nodes.size / 2)
    @nodes[node] = @nodes[2 * node].followed_by(@nodes[2 * node + 1])
    node /= 2
  }
}

fn as_item(best: Int) -> Size? {
  if best == no_item { none } else { Size(best) }
}
