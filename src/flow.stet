// Decides which page each student belongs on.
//
// The students queue up by section, and so do the open pages, so one pass fills them all.
//
// It never looks at what the open pages hold now, so it gives the same answer after a kill.
import ./alphabet { is_alphabetical, sort_key }
import ./inputs { Grids, Roster, Setup }
import ./order {
  Seats, are_all_before, is_open, is_sent_in, is_seating, is_too_early, is_too_late, may_go_on,
  places_on, section_in,
}
import ./pages {
  Book, Page, PageName, Portrait, Positive, Section, count_id, is_in, saved_portraits, shows,
  students_on, times_in,
}

part proofs/flow, proofs/fewest_late, proofs/sections_apart

// The late page has fewer places than this, or has been sent, or has no grid.
pub data NoRoom { places_needed: Size }

// Returns the finished book, which has `sent_pages` as they are.
pub fn lay_out(roster: Roster, grids: Grids, sent_pages: Book) -> Book {
  claim if succeeds {
    every name: PageName {
      if sent_pages.has(name) { result.get(name) == sent_pages.get(name) }
    }
  }

  claim if succeeds {
    every name: PageName {
      if result.get(name) is some(page) and not sent_pages.has(name) {
        name != :overflow
          and grids.get(name)?.grid == page.grid
          and page.section == if name is :numbered(number) { section_in(grids, number) } else { "" }
      }
    }
  }

  // Each student who isn't on a sent page is added once, and nobody else is added.
  claim if succeeds {
    every id: Text {
      times_in(result, id)
        == times_in(sent_pages, id)
          + if is_in(sent_pages, id) { 0 } else { count_id(roster.portraits, id) }
    }
  }

  // Every open page in the grids is in the book, even if nobody is on it.
  claim if succeeds {
    every name: PageName {
      if grids.has(name) and name != :overflow { result.has(name) }
    }
  }

  // A portrait on an open page is just as the roster has it, with its name, photo and section,
  // and is of nobody on a sent page.
  claim if succeeds {
    every name: PageName {
      if not sent_pages.has(name) {
        every student in students_on(result, name) {
          roster.portraits.has(student) and not is_in(sent_pages, student.id)
        }
      }
    }
  }

  // An open numbered page records its section once, and not for each portrait.
  claim if succeeds {
    every number: Positive {
      if not sent_pages.has(:numbered(number)) {
        every portrait in saved_portraits(result, :numbered(number)) { portrait.section.is_empty() }
      }
    }
  }

  // Each section is alphabetical, and a student is only late if no page that they may go on has
  // room.
  claim if succeeds { order.has_sorted_pages(result, sent_pages) }
  claim if succeeds { order.reads_in_order(result, grids, sent_pages) }
  claim if succeeds { order.fills_in_order(result, grids, sent_pages) }

  // No other seating would leave fewer students late, and the run is only refused if every one
  // would leave too many for the late page.
  claim every seats: Seats {
    if is_seating(seats, roster.portraits, grids, sent_pages) {
      late = order.late_count(seats, roster.portraits, sent_pages)
      if succeeds {
        sent_pages.has(:late) or saved_portraits(result, :late).size <= late
      } else {
        late > order.late_places(grids, sent_pages)
      }
    }
  }

  queue = waiting_students(roster, sent_pages)
  spans = share_out(queue, grids, sent_pages)
  var (book, late) = seat(queue, spans, grids, sent_pages)
  prove every seats: Seats {
    if is_seating(seats, roster.portraits, grids, sent_pages) {
      late.size <= order.late_count(seats, roster.portraits, sent_pages)
    }
  } by {
    leaves_fewest_late(Flow { queue, spans, grids, sent_pages }, roster.portraits, seats)
  }

  if not sent_pages.has(:late)
      and grids.get(:late)?.grid is some(grid)
      and late.size <= grid.capacity() {
    book[:late] = Page { grid, portraits: alphabetized(late) }
  } else if not late.is_empty() {
    fail NoRoom { places_needed: late.size }
  }

  prove students_on(book, :late) == saved_portraits(book, :late)
  proof is_in_order(book, Flow { queue, spans, grids, sent_pages })
  book
}

// Sections keep apart: nobody is ever put on a numbered page of a section that isn't theirs.
pub proof fn nobody_is_in_another_section(
  roster: Roster,
  grids: Grids,
  sent_pages: Book,
  book: Book,
  student: Portrait,
  number: Positive,
) {
  spec name = PageName.numbered(number)

  require lay_out(roster, grids, sent_pages) returns finished and identical(finished, book)
  require roster.portraits.has(student), not sent_pages.has(name), shows(book.get(name), student.id)

  claim book.get(name)?.section == student.section and grids.get(name)?.section == student.section

  prove every shown in students_on(book, name) {
    if shown.id == student.id { shown == student }
  } by {
    pages.id_tells_who(roster.portraits, shown, student)
  }
}

pub spec fn have_same_students(section: Section, one: [Portrait], other: [Portrait]) -> Bool {
  (every student in one { student.section != section or other.has(student) })
    and every student in other { student.section != section or one.has(student) }
}

// Whatever else differs between two rosters, a section that has the same students in both
// gets the same numbered pages.
pub proof fn other_sections_make_no_difference(
  section: Section,
  before: Roster,
  after: Roster,
  grids: Grids,
  sent_pages: Book,
  was: Book,
  now: Book,
) {
  require have_same_students(section, before.portraits, after.portraits)
  require lay_out(before, grids, sent_pages) returns book and identical(book, was)
  require lay_out(after, grids, sent_pages) returns book and identical(book, now)
  claim every number: Positive {
    if was.get(:numbered(number)) is some(page) and page.section == section {
      now.get(:numbered(number)) == page
    }
  }

  counting_seats_each_once(was, before.portraits, sent_pages)
  counting_seats_each_once(now, after.portraits, sent_pages)
  (one, other) = (
    Layout { students: before.portraits, book: was },
    Layout { students: after.portraits, book: now },
  )
  pages_match(one, other, grids, sent_pages, section, Int.max_value())
}

pub fn alphabetized(students: [Portrait]) -> List<Portrait> {
  claim is_alphabetical(result) and is_permutation(result, students)

  students.sorted_by(student => (sort_key(student), student.id[..]))
}

// The students who aren't on a sent page, by section and then in alphabetical order.
fn waiting_students(roster: Roster, sent_pages: Book) -> List<Portrait> {
  claim every id: Text {
    count_id(result, id) == if is_in(sent_pages, id) { 0 } else { count_id(roster.portraits, id) }
  }

  claim every portrait in result { roster.portraits.has(portrait) }
  claim is_queue(result)
  claim is_permutation(
    result,
    roster.portraits.filter(portrait => not is_in(sent_pages, portrait.id)),
  )

  placed = pages.ids_in(sent_pages)
  roster.portraits
    .filter(portrait => not placed.has(portrait.id))
    .sorted_by(portrait => (portrait.section[..], sort_key(portrait), portrait.id[..]))
}

// The open numbered pages, by section and then by number.
fn open_numbers(grids: Grids, sent_pages: Book) -> List<Positive> {
  claim every number: Positive { result.has(number) == is_open(grids, sent_pages, number) }
  claim every j in 0..result.size {
    every i in 0..j { fills_before(grids, result[i], result[j]) }
  }

  var numbers = List<Positive>()
  for name, _ in grids {
    invariant every number: Positive {
      numbers.has(number)
        == (is_open(grids, sent_pages, number) and not _rest.has(:numbered(number)))
    }

    invariant every j in 0..numbers.size {
      every i in 0..j { numbers[i] != numbers[j] }
    }

    if name is :numbered(number) and not sent_pages.has(name) { numbers.push(number) }
  }

  turns = numbers.map(number => (grids[:numbered(number)].section, number))
  turns.sorted().map(((_, number)) => number)
}

// The part of the queue that goes on one open page. Whoever is in no span is late.
data Span { number: Positive, start: Size, end: Size }

// Gives each open page in turn its span.
fn share_out(queue: [Portrait], grids: Grids, sent_pages: Book) -> List<Span> {
  proved require is_queue(queue)
  claim Flow { queue, spans: result, grids, sent_pages }.is_valid()
  claim fit_their_grids(result, grids), keep_their_sections(result, queue, grids)

  (numbers, landmarks) = (open_numbers(grids, sent_pages), landmarks_of(sent_pages))
  var spans = List<Span>(), next = 0
  for done, number in numbers {
    invariant spans.size == done and every at, span in spans { span.number == numbers[at] }
    invariant 0 <= next <= queue.size and are_apart(spans, next) and next == end_before(spans, done)
    invariant every at, span in spans {
      is_greedy(span, end_before(spans, at), queue, grids, sent_pages)
    }

    setup = grids[:numbered(number)]
    gap = gap_around(number, setup.section, landmarks)
    (start, end) = gap.span_of(queue, next, setup.grid.capacity())
    span = Span { number, start, end }
    prove is_greedy(span, next, queue, grids, sent_pages) by {
      gap_is_bounded_by_sent_pages(gap, number, queue, landmarks, grids, sent_pages)
      unfold is_greedy(span, next, queue, grids, sent_pages)
    }

    spans.push(span)
    next = end
  }

  spans
}

// Adds the open numbered pages to the sent ones, and also returns the students who are left.
fn seat(
  queue: [Portrait],
  spans: [Span],
  grids: Grids,
  sent_pages: Book,
) -> (Book, List<Portrait>) {
  proved require are_apart(spans, queue.size), are_open_pages(spans, grids, sent_pages)
  proved require fit_their_grids(spans, grids), keep_their_sections(spans, queue, grids)
  claim are_seated(result.0, queue, spans, grids, sent_pages)
  claim result.1.size == queue.size - seated_by(spans)
  claim every portrait in result.1 {
    any at in 0..queue.size { queue[at] == portrait and is_left_over(spans, at) }
  }

  claim every id: Text {
    times_in(result.0, id) + count_id(result.1, id)
      == times_in(sent_pages, id) + count_id(queue, id)
  }

  var book = copy sent_pages, late = List<Portrait>(), next = 0
  for done, span in spans {
    invariant next == end_before(spans, done) and late.size == next - seated_by(spans[..done])
    invariant are_seated(book, queue, spans[..done], grids, sent_pages)
    invariant every portrait in late {
      any at in 0..next { queue[at] == portrait and is_left_over(spans, at) }
    }

    invariant every id: Text {
      times_in(book, id) + count_id(late, id)
        == times_in(sent_pages, id) + count_id(queue[..next], id)
    }

    name = PageName.numbered(span.number)
    prove every at in next..span.start { is_left_over(spans, at) }
    late.extend(queue[next..span.start])
    book[name] = numbered_page(grids[name], queue[span.start..span.end])
    next = span.end
  }

  prove every at in next..queue.size { is_left_over(spans, at) }
  late.extend(queue[next..])
  (book, late)
}

// The page records the section, so its portraits don't.
fn numbered_page(setup: Setup, students: [Portrait]) -> Page {
  proved require students.size <= setup.grid.capacity()

  Page {
    section: setup.section,
    grid: setup.grid,
    portraits: students.map(student => Portrait { ..student, section: "" }),
  }
}

// The first and last names on a sent page. They're the names as they were sent, and not as
// corrected since, because those are what a reader goes by.
data Landmark { number: Positive, section: Section, first: Text, last: Text }

fn landmarks_of(sent_pages: Book) -> List<Landmark> {
  claim are_landmarks(result, sent_pages)

  sent_pages.filter_map((name, page) => {
    :numbered(number) = name else return none
    keys = page.portraits.map(portrait => sort_key(portrait))
    Landmark { number, section: page.section, first: try keys.min(), last: try keys.max() }
  })
}

// The section and the names that an open page may hold, including both ends.
data Gap { section: Section, low: Text?, high: Text? }

fn Gap.starts_after(self, student: Portrait) -> Bool {
  if student.section != @section { return student.section < @section }
  @low is some(low) and sort_key(student) < low
}

fn Gap.ends_before(self, student: Portrait) -> Bool {
  if student.section != @section { return @section < student.section }
  @high is some(high) and high < sort_key(student)
}

// Passes over those who come too early for the gap, and then takes as many as it can.
fn Gap.span_of(self, queue: [Portrait], from: Size, places: Int) -> (Size, Size) {
  proved require is_queue(queue), from <= queue.size, places >= 0
  claim from <= result.0 <= result.1 <= queue.size and result.1 - result.0 <= places
  claim every at in from..result.0 { is_before_gap(queue[at], self) }
  claim every at in result.0..result.1 {
    not is_before_gap(queue[at], self) and not is_after_gap(queue[at], self)
  }

  claim result.1 - result.0 == places
    or every at in result.1..queue.size { is_after_gap(queue[at], self) }

  rest = queue[from..]
  start = from + (rest.find_where(portrait => not @starts_after(portrait)) else rest.size)
  room = queue[start..].first_items(places)
  (start, start + (room.find_where(portrait => @ends_before(portrait)) else room.size))
}

// This heeds all of the section's sent pages, and not just the nearest two, since they may be
// out of order.
fn gap_around(number: Int, section: Section, landmarks: [Landmark]) -> Gap {
  claim result.section == section and is_gap(result, number, landmarks)

  var gap = Gap { section, low: none, high: none }
  for landmark in landmarks {
    if landmark.section != section { continue }
    if landmark.number < number {
      if not (gap.low is some(low) and landmark.last < low) { gap.low = landmark.last }
    } else if not (gap.high is some(high) and high < landmark.first) {
      gap.high = landmark.first
    }
  }

  gap
}
