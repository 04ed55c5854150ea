// Decides which page each student belongs on.
//
// It never looks at what the open pages hold now, so it gives the same answer after a kill.
import ./alphabet { sort_key }
import ./inputs { Grids, Roster }
import ./pages { Book, Page, PageName, Portrait, count_id, has_id, in_book_order, is_in, times_in }

// The late page has fewer places than this, or has been sent, or has no grid.
pub data NoRoom { places_needed: Size }

// Returns the finished book. `printed` has the pages that were sent to the printer.
pub fn lay_out(roster: Roster, grids: Grids, printed: Book) -> Book {
  claim if succeeds {
    every name: PageName {
      if printed.has(name) { result.get(name) == printed.get(name) }
    }
  }

  claim if succeeds {
    every name: PageName {
      if result.get(name) is some(page) and not printed.has(name) {
        name != :overflow and grids.get(name) == page.grid
      }
    }
  }

  // Each student who isn't on a printed page is added once, and nobody else is added.
  claim if succeeds {
    every id: Text {
      times_in(result, id)
        == times_in(printed, id)
          + if is_in(printed, id) { 0 } else { count_id(roster.portraits, id) }
    }
  }

  queue = waiting_students(roster, printed)
  landmarks = landmarks_of(printed)
  var book = copy printed, late = List<Portrait>(), next = 0
  for name in in_book_order(grids.keys()) {
    invariant 0 <= next <= queue.size and book.has(:late) == printed.has(:late)
    invariant every other: PageName {
      if printed.has(other) { book.get(other) == printed.get(other) }
    }

    invariant every other: PageName {
      if book.get(other) is some(page) and not printed.has(other) {
        other != :overflow and grids.get(other) == page.grid
      }
    }

    invariant every id: Text {
      times_in(book, id) + count_id(late, id) == times_in(printed, id) + count_id(queue[..next], id)
    }

    :numbered(number) = name else continue
    if book.has(name) { continue }

    grid = grids[name]
    gap = gap_around(number, landmarks)
    while next < queue.size and gap.starts_after(sort_key(queue[next])) {
      invariant every id: Text {
        times_in(book, id) + count_id(late, id)
          == times_in(printed, id) + count_id(queue[..next], id)
      }

      late.push(queue[next])
      next += 1
    }

    var portraits = List<Portrait>()
    while next < queue.size
        and portraits.size < grid.capacity()
        and not gap.ends_before(sort_key(queue[next])) {
      invariant every id: Text {
        times_in(book, id) + count_id(late, id) + count_id(portraits, id)
          == times_in(printed, id) + count_id(queue[..next], id)
      }

      portraits.push(queue[next])
      next += 1
    }

    book[name] = Page { grid, portraits }
  }

  late.extend(queue[next..])
  if not printed.has(:late) and grids.get(:late) is some(grid) and late.size <= grid.capacity() {
    book[:late] = Page { grid, portraits: late }
  } else if not late.is_empty() {
    fail NoRoom { places_needed: late.size }
  }

  book
}

// The students who aren't on a printed page, in alphabetical order.
fn waiting_students(roster: Roster, printed: Book) -> List<Portrait> {
  claim every id: Text {
    count_id(result, id) == if is_in(printed, id) { 0 } else { count_id(roster.portraits, id) }
  }

  placed = pages.ids_in(printed)
  roster.portraits
    .filter(portrait => not placed.has(portrait.id))
    .sorted_by(portrait => (sort_key(portrait), portrait.id[..]))
}

// The first and last names on a printed page. They're the names as printed, and not as corrected
// since, because those are what a reader goes by.
data Landmark { number: Int, first: Text, last: Text }

fn landmarks_of(printed: Book) -> List<Landmark> {
  printed.filter_map((name, page) => {
    :numbered(number) = name else return none
    keys = page.portraits.map(portrait => sort_key(portrait))
    Landmark { number, first: try keys.min(), last: try keys.max() }
  })
}

// The names that an open page may hold, including both ends.
data Gap { low: Text?, high: Text? }

fn Gap.starts_after(self, key: Str) -> Bool { @low is some(low) and key < low }

fn Gap.ends_before(self, key: Str) -> Bool { @high is some(high) and high < key }

// This heeds every printed page, and not just the nearest two, since they may be out of order.
fn gap_around(number: Int, landmarks: [Landmark]) -> Gap {
  var gap = Gap { low: none, high: none }
  for landmark in landmarks {
    if landmark.number < number {
      if not gap.starts_after(landmark.last) { gap.low = landmark.last }
    } else if not gap.ends_before(landmark.first) {
      gap.high = landmark.first
    }
  }

  gap
}
