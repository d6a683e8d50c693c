// Fills the places from the top, each with the best item that keeps every window within reach.

import ./agenda { Agenda }
import ./windows { Openings, Window }

// An item, by its index in merit order. It has a reason if it went ahead of a better item.
pub data Pick { item: Size, reason: Reason? }

// A limit, by its index, and the depth at which it applied.
pub data Reason { limit: Size, depth: Size }

// There has to be an order that puts every item inside its window.
//
// Only latest places need any looking ahead. Whichever open item gets a place, as many are left
// open for each later one, so no choice can leave a later place with nothing to fill it.
pub fn place_all(windows: [Window]) -> List<Pick> {
  var agenda = Agenda(windows), openings = Openings(windows)
  var picks = List<Pick>(), is_placed = List.filled(windows.size, false), best_waiting: Size = 0
  for place in 1..windows.size + 1 {
    invariant is_in_step(windows, agenda, openings, is_placed, place)

    while openings.next_by(place) is some(opened) {
      invariant is_in_step(windows, agenda, openings, is_placed, place)

      agenda.open(opened)
    }

    while is_placed[best_waiting] { best_waiting += 1 }

    item = agenda.best_for(place) else panic("the windows can be met, so some item fits")
    reason: Reason? = if item == best_waiting {
      none
    } else if agenda.best_open() == item {
      limit = windows[best_waiting].held_by else panic("only a maximum keeps a window shut")
      Reason { limit, depth: place }
    } else {
      limit = windows[item].due_by else panic("only a minimum lets an item pass an open one")
      Reason { limit, depth: windows[item].latest }
    }

    picks.push(Pick { item, reason })
    agenda.remove(item)
    is_placed[item] = true
  }

  picks
}

// Whether the agenda's open items are those that have been handed out and not yet placed.
spec fn is_in_step(
  windows: [Window],
  agenda: Agenda,
  openings: Openings,
  is_placed: [Bool],
  place: Int,
) -> Bool {
  agenda.windows == windows
    and openings.windows == windows
    and is_placed.size == windows.size
    and agenda.removed() == is_placed
    and every item, window in windows {
      agenda.is_open(item) == (openings.has_given(item) and not is_placed[item])
        and if openings.has_given(item) { window.earliest <= place } else { not is_placed[item] }
    }
}
