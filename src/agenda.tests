fn agenda_of(latest_places: [Int], open_items: [Size]) -> Agenda {
  var agenda = Agenda(latest_places.map(latest => Window { earliest: 1, latest }))
  for item in open_items { agenda.open(item) }
  agenda
}

test "the best item goes first while the others have time" {
  var agenda = agenda_of([3, 3, 2], [0, 1, 2])
  expect agenda.best_for(1) == 0
  agenda.remove(0)
  expect agenda.best_open() == 1 and agenda.best_for(2) == 2
}

test "items that are due together have to start early" {
  expect agenda_of([5, 5, 3, 3, 3], [0, 1, 2, 3, 4]).best_for(1) == 2
}

test "of the items that have to start, the best goes first, and not the most urgent" {
  expect agenda_of([4, 3, 2, 3], [0, 1, 2, 3]).best_for(1) == 1
}

test "an item that isn't open can't be chosen, but a place is kept for it" {
  expect agenda_of([3, 2, 2], [0, 2]).best_for(1) == 2
  expect agenda_of([2, 2], []).best_for(1) is none
  expect agenda_of([], []).best_open() is none
}

test "there's time for the items only while few enough are waiting" {
  var agenda = agenda_of([4, 2, 2, 2], [])
  expect not agenda.has_time_from(1)
  agenda.remove(1)
  expect agenda.has_time_from(1) and not agenda.has_time_from(2)
  agenda.restore(1, Window { earliest: 1, latest: 2 })
  expect not agenda.has_time_from(1)
}
