import ./limits { no_depth }

fn windows_from(earliest_places: [i128]) -> List<Window> {
  earliest_places.map(earliest => Window { earliest, latest: earliest_places.size })
}

test "the best remaining item moves past all that have been placed" {
  windows = windows_from([1, 1, 1])
  var remaining = Remaining(windows)
  remaining.remove(1)
  expect remaining.best == 0
  remaining.remove(0)
  expect remaining.best == 2
}

test "items have room in turn, a tie goes to the better, and placed ones are skipped" {
  windows = windows_from([no_depth, 7, 5, 7, 6, no_depth])
  var remaining = Remaining(windows)
  remaining.remove(4)
  for item in [2, 1, 3, 0, 5] {
    expect remaining.with_room_soonest() == item
    remaining.remove(item)
  }
}
