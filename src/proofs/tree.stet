// Why each node of the segment tree sums up the run of leaves below it.

part of agenda

spec fn is_power_of_two(number: Int) -> Bool {
  number == 1 or (number > 1 and number % 2 == 0 and is_power_of_two(number / 2))
}

// Whether the node is its left child followed by its right.
spec fn is_joined(nodes: [Stretch], node: Int) -> Bool {
  if not (1 <= node and 2 * node + 1 < nodes.size) { return false }
  (left, right) = (nodes[2 * node], nodes[2 * node + 1])
  nodes[node].waiting == left.waiting + right.waiting
    and nodes[node].start_by == min(left.start_by, right.start_by - left.waiting)
    and nodes[node].best_open == min(left.best_open, right.best_open)
}

spec fn is_tree(nodes: [Stretch]) -> Bool {
  nodes.size % 2 == 0
    and nodes.size >= 2
    and is_power_of_two(nodes.size / 2)
    and every node in 1..nodes.size / 2 { is_joined(nodes, node) }
}

// Whether no node counts more items than it has leaves, so that joining two can't overflow.
spec fn are_in_range(nodes: [Stretch]) -> Bool {
  every node in 1..nodes.size {
    0 <= nodes[node].waiting <= end_leaf(node, nodes.size / 2) - first_leaf(node, nodes.size / 2)
      and nodes[node].start_by >= -nodes[node].waiting
  }
}

// The leaves below a node are `first_leaf..end_leaf`.
spec fn first_leaf(node: Int, leaf_count: Int) -> Int {
  decreases leaf_count - node
  claim if 1 <= node < 2 * leaf_count { leaf_count <= result < 2 * leaf_count }

  if 1 <= node < leaf_count { first_leaf(2 * node, leaf_count) } else { node }
}

spec fn end_leaf(node: Int, leaf_count: Int) -> Int {
  decreases leaf_count - node
  claim if 1 <= node < 2 * leaf_count { leaf_count < result <= 2 * leaf_count }

  if 1 <= node < leaf_count { end_leaf(2 * node + 1, leaf_count) } else { node + 1 }
}

proof fn node_has_leaves(node: Int, leaf_count: Int) {
  require is_power_of_two(leaf_count), node >= 1
  decreases leaf_count - node
  claim first_leaf(node, leaf_count) < end_leaf(node, leaf_count)

  if node < leaf_count {
    node_has_leaves(2 * node, leaf_count)
    node_has_leaves(2 * node + 1, leaf_count)
    neighbors_meet(2 * node, leaf_count)
  }
}

// A power of two starts a row of the tree, and the node before it ends the row above.
proof fn rows_span_the_leaves(node: Int, leaf_count: Int) {
  require is_power_of_two(leaf_count), is_power_of_two(node), node <= leaf_count
  decreases leaf_count - node
  claim first_leaf(node, leaf_count) == leaf_count
    and end_leaf(2 * node - 1, leaf_count) == 2 * leaf_count

  if node < leaf_count {
    powers_double(node, leaf_count)
    rows_span_the_leaves(2 * node, leaf_count)
  }
}

proof fn powers_double(smaller: Int, larger: Int) {
  require is_power_of_two(smaller), is_power_of_two(larger), smaller < larger
  claim 2 * smaller <= larger

  if smaller > 1 { powers_double(smaller / 2, larger / 2) }
}

proof fn neighbors_meet(node: Int, leaf_count: Int) {
  require is_power_of_two(leaf_count), node >= 1, not is_power_of_two(node + 1)
  decreases leaf_count - node
  claim end_leaf(node, leaf_count) == first_leaf(node + 1, leaf_count)

  if node < leaf_count { neighbors_meet(2 * node + 1, leaf_count) }
}

spec fn waiting_before(nodes: [Stretch], leaf: Int) -> Int {
  decreases leaf

  if nodes.size / 2 < leaf <= nodes.size {
    waiting_before(nodes, leaf - 1) + nodes[leaf - 1].waiting
  } else {
    0
  }
}

// The last place at which the first waiting item can go, if this leaf's is to be on time.
spec fn start_for(nodes: [Stretch], leaf: Int) -> Int {
  require 0 <= leaf < nodes.size

  nodes[leaf].start_by - waiting_before(nodes, leaf)
}

spec fn sums_up(nodes: [Stretch], node: Int) -> Bool {
  first = first_leaf(node, nodes.size / 2)
  end = end_leaf(node, nodes.size / 2)
  if not (1 <= node < nodes.size and 0 <= first < end <= nodes.size) { return false }
  start = nodes[node].start_by - waiting_before(nodes, first)
  nodes[node].waiting == waiting_before(nodes, end) - waiting_before(nodes, first)
    and (every leaf in first..end {
      start <= start_for(nodes, leaf) and nodes[node].best_open <= nodes[leaf].best_open
    })
    and (any leaf in first..end { start == start_for(nodes, leaf) })
    and any leaf in first..end { nodes[node].best_open == nodes[leaf].best_open }
}

proof fn node_sums_up(nodes: [Stretch], node: Int) {
  require is_tree(nodes), 1 <= node < nodes.size
  decreases nodes.size - node
  claim sums_up(nodes, node)

  if node < nodes.size / 2 {
    node_sums_up(nodes, 2 * node)
    node_sums_up(nodes, 2 * node + 1)
    neighbors_meet(2 * node, nodes.size / 2)
  }
}

// Whether every leaf before `end` has time to spare at this place, and `best` is the best of them.
spec fn can_wait(nodes: [Stretch], end: Int, place: Int, best: Int) -> Bool {
  end <= nodes.size
    and (every leaf in nodes.size / 2..end {
      start_for(nodes, leaf) > place and best <= nodes[leaf].best_open
    })
    and (best == no_item or any leaf in nodes.size / 2..end { best == nodes[leaf].best_open })
}

// Whether the first leaf that has no time to spare, or else the last leaf, is below this node.
spec fn leads_on(nodes: [Stretch], node: Int, place: Int, start: Int, best: Int) -> Bool {
  first = first_leaf(node, nodes.size / 2)
  1 <= node < nodes.size
    and start == place + waiting_before(nodes, first)
    and can_wait(nodes, first, place, best)
    and (nodes[node].start_by <= start or end_leaf(node, nodes.size / 2) == nodes.size)
}

proof fn one_level_down(nodes: [Stretch], node: Int, place: Int, start: Int, best: Int) {
  spec left = nodes[2 * node]

  require is_tree(nodes), leads_on(nodes, node, place, start, best), 2 * node < nodes.size

  claim if left.start_by <= start {
    leads_on(nodes, 2 * node, place, start, best)
  } else {
    leads_on(nodes, 2 * node + 1, place, start + left.waiting, min(best, left.best_open))
  }

  node_sums_up(nodes, 2 * node)
  neighbors_meet(2 * node, nodes.size / 2)
}
