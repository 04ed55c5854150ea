// Decides which page each student belongs on.
//
// It never looks at what the open pages hold now, so it gives the same answer after a kill.
import ./alphabet { are_in_order, is_alphabetical, sort_key }
import ./inputs { Grids, Roster }
import ./pages { Book, Page, PageName, Portrait, Positive, count_id, is_in, portraits_on, times_in }

part proofs/flow

// The late page has fewer places than this, or has been sent, or has no grid.
pub data NoRoom { places_needed: Size }

pub spec fn is_open(grids: Grids, printed: Book, number: Positive) -> Bool {
  grids.has(:numbered(number)) and not printed.has(:numbered(number))
}

// A printed page before this one has a later name.
pub spec fn is_too_early(portrait: Portrait, number: Positive, printed: Book) -> Bool {
  any other: Positive {
    other < number and any shown in portraits_on(printed, :numbered(other)) {
      sort_key(portrait) < sort_key(shown)
    }
  }
}

// A printed page after this one has an earlier name.
pub spec fn is_too_late(portrait: Portrait, number: Positive, printed: Book) -> Bool {
  any other: Positive {
    number < other and any shown in portraits_on(printed, :numbered(other)) {
      sort_key(shown) < sort_key(portrait)
    }
  }
}

// This is an open page, on which the portrait would be in order with all that has been printed.
pub spec fn may_go_on(portrait: Portrait, number: Positive, grids: Grids, printed: Book) -> Bool {
  is_open(grids, printed, number)
    and not is_too_early(portrait, number, printed)
    and not is_too_late(portrait, number, printed)
}

// Returns the finished book. `printed` has the pages that were sent to the printer.
pub fn lay_out(roster: Roster, grids: Grids, printed: Book) -> Book {
  claim if succeeds {
    every name: PageName {
      if printed.has(name) { result.get(name) == printed.get(name) }
    }
  }

  claim if succeeds {
    every name: PageName {
      if result.get(name) is some(page) and not printed.has(name) {
        name != :overflow and grids.get(name) == page.grid
      }
    }
  }

  // Each student who isn't on a printed page is added once, and nobody else is added.
  claim if succeeds {
    every id: Text {
      times_in(result, id)
        == times_in(printed, id)
          + if is_in(printed, id) { 0 } else { count_id(roster.portraits, id) }
    }
  }

  // Every open page in the grids is in the book, even if nobody is on it.
  claim if succeeds {
    every name: PageName {
      if grids.has(name) and name != :overflow { result.has(name) }
    }
  }

  // A portrait on an open page is just as the roster has it, with its name and photo.
  claim if succeeds {
    every name: PageName {
      if result.get(name) is some(page) and not printed.has(name) {
        every portrait in page.portraits { roster.portraits.has(portrait) }
      }
    }
  }

  // Each open page is alphabetical, including the late page.
  claim if succeeds {
    every name: PageName {
      if not printed.has(name) { is_alphabetical(portraits_on(result, name)) }
    }
  }

  // So are the open numbered pages, from one to the next.
  claim if succeeds {
    every first: Positive {
      every second: Positive {
        if first < second and is_open(grids, printed, first) and is_open(grids, printed, second) {
          every earlier in portraits_on(result, :numbered(first)) {
            every later in portraits_on(result, :numbered(second)) { are_in_order(earlier, later) }
          }
        }
      }
    }
  }

  // And nobody on one of them is out of order with a printed page.
  claim if succeeds {
    every number: Positive {
      if not printed.has(:numbered(number)) {
        every portrait in portraits_on(result, :numbered(number)) {
          may_go_on(portrait, number, grids, printed)
        }
      }
    }
  }

  queue = waiting_students(roster, printed)
  spans = share_out(queue, open_numbers(grids, printed), grids, printed)
  var (book, late) = seat(queue, spans, grids, printed)
  if not printed.has(:late) and grids.get(:late) is some(grid) and late.size <= grid.capacity() {
    book[:late] = Page { grid, portraits: late }
  } else if not late.is_empty() {
    fail NoRoom { places_needed: late.size }
  }

  book
}

// The students who aren't on a printed page, in alphabetical order.
fn waiting_students(roster: Roster, printed: Book) -> List<Portrait> {
  claim every id: Text {
    count_id(result, id) == if is_in(printed, id) { 0 } else { count_id(roster.portraits, id) }
  }

  claim every portrait in result { roster.portraits.has(portrait) }
  claim is_alphabetical(result)

  placed = pages.ids_in(printed)
  roster.portraits
    .filter(portrait => not placed.has(portrait.id))
    .sorted_by(portrait => (sort_key(portrait), portrait.id[..]))
}

fn open_numbers(grids: Grids, printed: Book) -> List<Positive> {
  claim every number: Positive { result.has(number) == is_open(grids, printed, number) }
  claim every j in 0..result.size {
    every i in 0..j { result[i] < result[j] }
  }

  var numbers = List<Positive>()
  for name, _ in grids {
    invariant every number: Positive {
      numbers.has(number) == (is_open(grids, printed, number) and not _rest.has(:numbered(number)))
    }

    invariant every j in 0..numbers.size {
      every i in 0..j { numbers[i] != numbers[j] }
    }

    if name is :numbered(number) and not printed.has(name) { numbers.push(number) }
  }

  numbers.sorted()
}

// The part of the queue that goes on one open page. Whoever is in no span is late.
data Span { number: Positive, start: Size, end: Size }

// Each page in turn passes over those who come too early for it, and then takes all that it can.
fn share_out(queue: [Portrait], numbers: [Positive], grids: Grids, printed: Book) -> List<Span> {
  proved require is_alphabetical(queue), every number in numbers { is_open(grids, printed, number) }
  claim result.size == numbers.size and every at, span in result { span.number == numbers[at] }
  claim are_apart(result, queue.size)
  claim every span in result { keeps_order(span, queue, printed) }

  landmarks = landmarks_of(printed)
  var spans = List<Span>(), next = 0
  for done, number in numbers {
    invariant spans.size == done and every at, span in spans { span.number == numbers[at] }
    invariant 0 <= next <= queue.size and are_apart(spans, next)
    invariant every span in spans { keeps_order(span, queue, printed) }

    gap = gap_around(number, landmarks)
    proof gap_is_bounded_by_printed(gap, number, landmarks, printed)
    rest = queue[next..]
    start =
      next + (rest.find_where(portrait => not gap.starts_after(sort_key(portrait))) else rest.size)
    room = queue[start..].first_items(grids[:numbered(number)].capacity())
    next = start + (room.find_where(portrait => gap.ends_before(sort_key(portrait))) else room.size)
    spans.push(Span { number, start, end: next })
  }

  spans
}

// Adds the open numbered pages to the printed ones, and also returns the students who are left.
fn seat(queue: [Portrait], spans: [Span], grids: Grids, printed: Book) -> (Book, List<Portrait>) {
  proved require are_apart(spans, queue.size), are_open_pages(spans, grids, printed)
  claim are_seated(result.0, queue, spans, grids, printed)
  claim if is_alphabetical(queue) { is_alphabetical(result.1) }
  claim every portrait in result.1 {
    any at in 0..queue.size { queue[at] == portrait and is_left_over(spans, at) }
  }

  claim every id: Text {
    times_in(result.0, id) + count_id(result.1, id) == times_in(printed, id) + count_id(queue, id)
  }

  var book = copy printed, late = List<Portrait>(), next = 0
  for done, span in spans {
    invariant next == end_of(spans[..done])
    invariant are_seated(book, queue, spans[..done], grids, printed)
    invariant if is_alphabetical(queue) { is_alphabetical(late + queue[next..]) }
    invariant every portrait in late {
      any at in 0..queue.size { queue[at] == portrait and is_left_over(spans, at) }
    }

    invariant every id: Text {
      times_in(book, id) + count_id(late, id) == times_in(printed, id) + count_id(queue[..next], id)
    }

    name = PageName.numbered(span.number)
    late.extend(queue[next..span.start])
    book[name] = Page { grid: grids[name], portraits: queue[span.start..span.end] }
    next = span.end
  }

  late.extend(queue[next..])
  (book, late)
}

// The first and last names on a printed page. They're the names as printed, and not as corrected
// since, because those are what a reader goes by.
data Landmark { number: Positive, first: Text, last: Text }

fn landmarks_of(printed: Book) -> List<Landmark> {
  claim are_landmarks(result, printed)

  printed.filter_map((name, page) => {
    :numbered(number) = name else return none
    keys = page.portraits.map(portrait => sort_key(portrait))
    Landmark { number, first: try keys.min(), last: try keys.max() }
  })
}

// The names that an open page may hold, including both ends.
data Gap { low: Text?, high: Text? }

fn Gap.starts_after(self, key: Str) -> Bool { @low is some(low) and key < low }

fn Gap.ends_before(self, key: Str) -> Bool { @high is some(high) and high < key }

// This heeds every printed page, and not just the nearest two, since they may be out of order.
fn gap_around(number: Int, landmarks: [Landmark]) -> Gap {
  claim is_gap(result, number, landmarks)

  var gap = Gap { low: none, high: none }
  for done, landmark in landmarks {
    invariant is_gap(gap, number, landmarks[..done])

    if landmark.number < number {
      if not gap.starts_after(landmark.last) { gap.low = landmark.last }
    } else if not gap.ends_before(landmark.first) {
      gap.high = landmark.first
    }
  }

  gap
}
