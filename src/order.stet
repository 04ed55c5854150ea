// What it means for a book to be alphabetical around its sent pages, in each section. These are
// terms for claims, and the code doesn't use them.
import ./alphabet { are_in_order, is_alphabetical, sort_key }
import ./inputs { Grids }
import ./pages { Book, PageName, Portrait, Positive, Section, is_in, saved_portraits, students_on }

pub spec fn is_open(grids: Grids, sent_pages: Book, number: Positive) -> Bool {
  grids.has(:numbered(number)) and not sent_pages.has(:numbered(number))
}

// The section that the grids give a page.
pub spec fn section_in(grids: Grids, number: Positive) -> Section {
  if grids.get(:numbered(number)) is some(setup) { setup.section } else { "" }
}

pub spec fn places_on(grids: Grids, name: PageName) -> Int {
  if grids.get(name) is some(setup) { setup.grid.rows * setup.grid.columns } else { 0 }
}

pub spec fn is_sent_in(section: Section, number: Positive, sent_pages: Book) -> Bool {
  sent_pages.get(:numbered(number)) is some(page) and page.section == section
}

// A sent page of the student's section, before this one, has a later name.
pub spec fn is_too_early(portrait: Portrait, number: Positive, sent_pages: Book) -> Bool {
  opaque
  any other: Positive {
    other < number
      and is_sent_in(portrait.section, other, sent_pages)
      and any shown in saved_portraits(sent_pages, :numbered(other)) {
        sort_key(portrait) < sort_key(shown)
      }
  }
}

// A sent page of the student's section, after this one, has an earlier name.
pub spec fn is_too_late(portrait: Portrait, number: Positive, sent_pages: Book) -> Bool {
  opaque
  any other: Positive {
    number < other
      and is_sent_in(portrait.section, other, sent_pages)
      and any shown in saved_portraits(sent_pages, :numbered(other)) {
        sort_key(shown) < sort_key(portrait)
      }
  }
}

// This is an open page of the student's section, where they'd be in order with its sent pages.
pub spec fn may_go_on(
  portrait: Portrait,
  number: Positive,
  grids: Grids,
  sent_pages: Book,
) -> Bool {
  is_open(grids, sent_pages, number)
    and section_in(grids, number) == portrait.section
    and not is_too_early(portrait, number, sent_pages)
    and not is_too_late(portrait, number, sent_pages)
}

// Each open page is alphabetical, including the late page.
pub spec fn has_sorted_pages(book: Book, sent_pages: Book) -> Bool {
  every name: PageName {
    if not sent_pages.has(name) { is_alphabetical(students_on(book, name)) }
  }
}

// Whoever is on an open numbered page is in order with its section's other pages, open or sent.
pub spec fn reads_in_order(book: Book, grids: Grids, sent_pages: Book) -> Bool {
  every number: Positive {
    if not sent_pages.has(:numbered(number)) {
      every portrait in students_on(book, :numbered(number)) {
        may_go_on(portrait, number, grids, sent_pages) and every other: Positive {
          if other < number
              and is_open(grids, sent_pages, other)
              and section_in(grids, other) == portrait.section {
            are_all_before(students_on(book, :numbered(other)), portrait)
          }
        }
      }
    }
  }
}

pub spec fn are_all_before(portraits: [Portrait], later: Portrait) -> Bool {
  every portrait in portraits { are_in_order(portrait, later) }
}

// A student only goes past a page that they may go on, to a later page or the late one, if it's
// full of students who come before them.
pub spec fn fills_in_order(book: Book, grids: Grids, sent_pages: Book) -> Bool {
  every name: PageName {
    if not sent_pages.has(name) {
      every portrait in students_on(book, name) {
        every number: Positive {
          if may_go_on(portrait, number, grids, sent_pages) and comes_after(name, number) {
            students_on(book, :numbered(number)).size == places_on(grids, :numbered(number))
              and are_all_before(students_on(book, :numbered(number)), portrait)
          }
        }
      }
    }
  }
}

pub spec fn comes_after(name: PageName, number: Positive) -> Bool {
  if name is :numbered(own) { own > number } else { true }
}

// A way to put students on the open numbered pages, by id, however it was found.
pub type Seats = Map<Text, Positive>

// Nobody is in the wrong section or out of order with a sent page, and no page holds more than
// its grid.
pub spec fn is_seating(seats: Seats, students: [Portrait], grids: Grids, sent_pages: Book) -> Bool {
  (every student in students {
    if seats.get(student.id) is some(number) { may_go_on(student, number, grids, sent_pages) }
  })
    and every number: Positive {
      students.count(student => seats.get(student.id) == number)
        <= places_on(grids, :numbered(number))
    }
}

// How many students this seating leaves for the late page.
pub spec fn late_count(seats: Seats, students: [Portrait], sent_pages: Book) -> Int {
  students.count(student => not is_in(sent_pages, student.id) and not seats.has(student.id))
}

pub spec fn late_places(grids: Grids, sent_pages: Book) -> Int {
  if sent_pages.has(:late) { 0 } else { places_on(grids, :late) }
}
