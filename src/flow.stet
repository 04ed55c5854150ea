// Decides which page each student belongs on.
//
// It never looks at what the open pages hold now, so it gives the same answer after a kill.
import ./alphabet { sort_key }
import ./inputs { Grids, Roster }
import ./pages { Book, Page, PageName, Portrait, in_book_order }

// The late page has fewer places than this, or has been sent, or has no grid.
pub data NoRoom { places_needed: Size }

// Returns the finished book. `printed` has the pages that were sent to the printer.
pub fn lay_out(roster: Roster, grids: Grids, printed: Book) -> Book {
  queue = waiting_students(roster, printed)
  landmarks = landmarks_of(printed)
  var book = copy printed, late = List<Portrait>(), next = 0
  for name in in_book_order(grids.keys()) {
    :numbered(number) = name else continue
    if printed.has(name) { continue }

    grid = grids[name]
    gap = gap_around(number, landmarks)
    while next < queue.size and gap.starts_after(sort_key(queue[next])) {
      late.push(queue[next])
      next += 1
    }

    var portraits = List<Portrait>()
    while next < queue.size
        and portraits.size < grid.capacity()
        and not gap.ends_before(sort_key(queue[next])) {
      portraits.push(queue[next])
      next += 1
    }

    book[name] = Page { grid, portraits }
  }

  late.extend(queue[next..])
  if not printed.has(:late) and grids.get(:late) is some(grid) and late.size <= grid.capacity() {
    book[:late] = Page { grid, portraits: late }
  } else if not late.is_empty() {
    fail NoRoom { places_needed: late.size }
  }

  book
}

// The students who aren't on a printed page, in alphabetical order.
fn waiting_students(roster: Roster, printed: Book) -> List<Portrait> {
  placed = pages.ids_in(printed)
  roster.portraits
    .filter(portrait => not placed.has(portrait.id))
    .sorted_by(portrait => (sort_key(portrait), portrait.id[..]))
}

// The first and last names on a printed page. They're the names as printed, and not as corrected
// since, because those are what a reader goes by.
data Landmark { number: Int, first: Text, last: Text }

fn landmarks_of(printed: Book) -> List<Landmark> {
  printed.filter_map((name, page) => {
    :numbered(number) = name else return none
    keys = page.portraits.map(portrait => sort_key(portrait))
    Landmark { number, first: try keys.min(), last: try keys.max() }
  })
}

// The names that an open page may hold, including both ends.
data Gap { low: Text?, high: Text? }

fn Gap.starts_after(self, key: Str) -> Bool { @low is some(low) and key < low }

fn Gap.ends_before(self, key: Str) -> Bool { @high is some(high) and high < key }

// This heeds every printed page, and not just the nearest two, since they may be out of order.
fn gap_around(number: Int, landmarks: [Landmark]) -> Gap {
  var gap = Gap { low: none, high: none }
  for landmark in landmarks {
    if landmark.number < number {
      if not gap.starts_after(landmark.last) { gap.low = landmark.last }
    } else if not gap.ends_before(landmark.first) {
      gap.high = landmark.first
    }
  }

  gap
}
