// What the tree's leaves say about the items, given that they're sorted by their latest places.

part of agenda

// Whether `by_latest` has the items sorted, and `leaf_of` gives them the first leaves in that
// order.
spec fn is_laid_out(windows: [Window], by_latest: [Int], leaf_of: [Size], leaf_count: Int) -> Bool {
  by_latest.size == windows.size
    and leaf_of.size == windows.size
    and windows.size <= leaf_count
    and (every index, item in by_latest {
      0 <= item < windows.size and leaf_of[item] == leaf_count + index
    })
    and (every item, leaf in leaf_of {
      leaf_count <= leaf < leaf_count + windows.size and by_latest[leaf - leaf_count] == item
    })
    and every item, leaf in leaf_of {
      every other, its in leaf_of {
        if leaf <= its { windows[item].latest <= windows[other].latest }
      }
    }
}

spec fn Stretch.is_empty(self) -> Bool {
  @waiting == 0 and @start_by == no_deadline and @best_open == no_item
}

// A leaf is empty, or else stands for its own item.
spec fn Stretch.suits(self, windows: [Window], by_latest: [Int], index: Int) -> Bool {
  @is_empty()
    or (by_latest.get(index) is some(item)
      and 0 <= item < windows.size
      and @waiting == 1
      and @start_by == windows[item].latest
      and (@best_open == item or @best_open == no_item))
}

spec fn Agenda.waits_before(self, item: Int, leaf: Int) -> Bool {
  0 <= item < @leaf_of.size and not @removed()[item] and @leaf_of[item] < leaf
}

proof fn count_waiting_before(agenda: Agenda, leaf: Int) {
  spec items = range_list(0, agenda.windows.size)
  spec leaf_count = agenda.nodes.size / 2

  require leaf_count <= leaf <= agenda.nodes.size
  decreases leaf

  claim waiting_before(agenda.nodes, leaf) == items.count(item => agenda.waits_before(item, leaf))

  if leaf > leaf_count {
    count_waiting_before(agenda, leaf - 1)
    if agenda.by_latest.get(leaf - 1 - leaf_count) is some(last) {
      count_differs_at(
        items,
        last,
        item => agenda.waits_before(item, leaf),
        item => agenda.waits_before(item, leaf - 1),
      )
    }
  }
}

// If all that's due by `depth` is in leaves that can start at `place`, there's time for it.
proof fn leaves_have_time(agenda: Agenda, end: Int, place: Int, depth: Int) {
  spec size = agenda.windows.size
  spec leaf_count = agenda.nodes.size / 2

  require leaf_count <= end <= leaf_count + size
  require every leaf in leaf_count..end { start_for(agenda.nodes, leaf) >= place }
  require every item in 0..size {
    if is_needed(agenda.windows, agenda.removed(), item, depth) { agenda.waits_before(item, end) }
  }

  decreases end

  claim has_time_through(agenda.windows, agenda.removed(), place, depth)

  if end > leaf_count
      and not is_needed(
        agenda.windows,
        agenda.removed(),
        agenda.by_latest[end - 1 - leaf_count],
        depth,
      ) {
    leaves_have_time(agenda, end - 1, place, depth)
  } else {
    count_waiting_before(agenda, end)
  }
}

// Each item that waits in this item's leaf or an earlier one is needed by the time that it is.
proof fn earlier_leaves_are_needed(agenda: Agenda, last: Int) {
  spec leaf = agenda.leaf_of[last]
  spec depth = agenda.windows[last].latest
  spec needed = count_needed(agenda.windows, agenda.removed(), depth)

  require 0 <= last < agenda.windows.size, not agenda.removed()[last]

  claim depth - needed + 1 <= start_for(agenda.nodes, leaf) <= depth
  claim if any item, its in agenda.leaf_of {
    its > leaf and is_needed(agenda.windows, agenda.removed(), item, depth)
  } {
    depth - needed + 1 < start_for(agenda.nodes, leaf)
  }

  (end, latest) = (leaf + 1, depth)
  count_waiting_before(agenda, end)
  count_at_most(
    agenda.windows.size,
    item => agenda.waits_before(item, end),
    item => is_needed(agenda.windows, agenda.removed(), item, latest),
  )
}

proof fn root_tells_the_time(agenda: Agenda, place: Size) {
  claim (place <= agenda.nodes[1].start_by) == has_time(agenda.windows, agenda.removed(), place)

  leaf_count = agenda.nodes.size / 2
  node_sums_up(agenda.nodes, 1)
  rows_span_the_leaves(1, leaf_count)
  if place <= agenda.nodes[1].start_by {
    prove every depth: Size {
      has_time_through(agenda.windows, agenda.removed(), place, depth)
    } by {
      leaves_have_time(agenda, leaf_count + agenda.windows.size, place, depth)
    }
  } else if has_time(agenda.windows, agenda.removed(), place) {
    prove every leaf in leaf_count..agenda.nodes.size {
      start_for(agenda.nodes, leaf) >= place
    } by {
      pressed_leaf_has_no_time(agenda, leaf, place)
    }
  }
}

proof fn pressed_leaf_has_no_time(agenda: Agenda, leaf: Int, place: Int) {
  require agenda.nodes.size / 2 <= leaf < agenda.nodes.size,
    start_for(agenda.nodes, leaf) < place <= 1 << 57
  claim agenda.by_latest.get(leaf - agenda.nodes.size / 2) is some(item)
    and not agenda.removed()[item]
    and not has_time_through(agenda.windows, agenda.removed(), place, agenda.windows[item].latest)

  earlier_leaves_are_needed(agenda, agenda.by_latest[leaf - agenda.nodes.size / 2])
}

// The items that can go next are those up to the first leaf that has no time to spare.
proof fn run_ends_at(agenda: Agenda, leaf: Int, place: Size, item: Int) {
  spec leaf_count = agenda.nodes.size / 2

  require has_time(agenda.windows, agenda.removed(), place), leaf_count <= leaf < agenda.nodes.size
  require every earlier in leaf_count..leaf { start_for(agenda.nodes, earlier) > place }
  require leaf == agenda.nodes.size - 1 or start_for(agenda.nodes, leaf) <= place
  require 0 <= item < agenda.windows.size, not agenda.removed()[item]

  claim leaves_time(agenda.windows, agenda.removed(), item, place) == (agenda.leaf_of[item] <= leaf)

  if agenda.leaf_of[item] <= leaf {
    prove every depth in 0..agenda.windows[item].latest {
      has_time_through(agenda.windows, agenda.removed(), place + 1, depth)
    } by {
      leaves_have_time(agenda, agenda.leaf_of[item], place + 1, depth)
    }
  } else {
    last = agenda.by_latest[leaf - leaf_count]
    earlier_leaves_are_needed(agenda, last)
  }
}
