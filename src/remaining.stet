// The items that have no place yet. It knows the best of them, and the one that would have room
// soonest.

import ./windows { Window }

pub type Remaining {
  pub readonly windows: [Window],
  pub readonly is_placed: List<Bool>,
  // The best remaining item, or the number of items once they're all placed.
  pub readonly best: Size,
  // The one with room soonest is last. Most lists never need this, so it's none until one does.
  by_room: List<Size>?,
}
  claim @is_placed.size == @windows.size and @best <= @windows.size
  claim (every better in 0..@best { @is_placed[better] }) and @is_placed.get(@best) != true
  claim if @by_room is some(items) { is_by_room(@windows, @is_placed, items) }

pub fn Remaining.new(windows: [Window]) -> Remaining {
  claim result.windows == windows and every is_placed in result.is_placed { not is_placed }

  Remaining { windows, is_placed: List.filled(windows.size, false), best: 0, by_room: none }
}

pub fn Remaining.remove(edit self, item: Size) {
  require item < @windows.size
  claim @windows == old @windows and @is_placed == (old @is_placed).with_item_at(item, true)

  @is_placed[item] = true
  while @is_placed.get(@best) == true { @best += 1 }
}

// The best of the items that would have room soonest.
pub fn Remaining.with_room_soonest(edit self) -> Size {
  require @best < @windows.size
  claim @windows == old @windows and @is_placed == old @is_placed
  claim result < @windows.size and not @is_placed[result]
  claim every other, is_placed in @is_placed {
    is_placed or gets_room_first(@windows, result, other)
  }

  var by_room = @by_room.take() else sorted_by_room(@windows)
  while @is_placed[by_room[by_room.size - 1]] {
    invariant is_by_room(@windows, @is_placed, by_room)
    decreases by_room.size

    _ = by_room.pop()
  }

  item = by_room[by_room.size - 1]
  @by_room = by_room
  item
}

fn sorted_by_room(windows: [Window]) -> List<Size> {
  claim is_by_room(windows, List.filled(windows.size, false), result)

  // The sort is stable, so the better item wins a tie.
  var items = List.filled_by(windows.size, item => Size(item))
  items.sort_by(item => windows[item].earliest)
  items.reverse()
  items
}

// Whether `item` would have room sooner than `other`, or as soon and is no worse.
pub spec fn gets_room_first(windows: [Window], item: Int, other: Int) -> Bool {
  0 <= item < windows.size
    and 0 <= other < windows.size
    and (windows[item].earliest < windows[other].earliest
      or (windows[item].earliest == windows[other].earliest and item <= other))
}

// Whether `items` has every remaining item, and each gets room before those that it follows.
spec fn is_by_room(windows: [Window], is_placed: [Bool], items: [Size]) -> Bool {
  (every item in 0..is_placed.size {
    is_placed[item] or any listed in items { listed == item }
  })
    and every j, later in items {
      every i in 0..j + 1 { gets_room_first(windows, later, items[i]) }
    }
}
