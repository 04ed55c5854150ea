// Works out a whole run, before any file changes.
import ./flow
import ./inputs { Grids, Roster }
import ./one_section
import ./one_section_terms { owns_page }
import ./order
import ./pages { Book, PageName, Section, count_id, has_id, is_in, saved_portraits, times_in }
import ./problem { Problem }
import ./ripple { Step, is_in_after, page_after }
import ./sections

// Taking the steps in order leaves the pages as `book`.
pub data Arrangement { book: Book, steps: List<Step> }

// How many portraits of this student have gone to the printer.
pub spec fn times_sent(book: Book, sent_list: Set<PageName>, id: Text) -> Int {
  sent_list.keys().sum(name => count_id(saved_portraits(book, name), id))
}

// Brings the whole book up to date, or only one section of it. `sent_list` has the names in
// sent.txt, and the layout is given those pages themselves, as `sent_pages`.
pub fn arrange(
  roster: Roster,
  grids: Grids,
  sent_list: Set<PageName>,
  current: Book,
  only: Section? = none,
) -> Arrangement {
  require not sent_list.has(:overflow)

  // Nobody falls off: a continuing student is on some page however many of the steps are taken.
  claim if succeeds {
    every id: Text {
      if has_id(roster.portraits, id) and is_in(current, id) {
        every taken in 0..=result.steps.size { is_in_after(current, result.steps[..taken], id) }
      }
    }
  }

  // So is anyone else who is in the book both before and after.
  claim if succeeds {
    every id: Text {
      if is_in(current, id) and is_in(result.book, id) {
        every taken in 0..=result.steps.size { is_in_after(current, result.steps[..taken], id) }
      }
    }
  }

  // No step touches a page that was sent.
  claim if succeeds {
    every step in result.steps { not sent_list.has(step.name) }
  }

  // A run of one section never writes, makes or removes a numbered page of another.
  claim if succeeds and only is some(section) {
    every step in result.steps {
      if step.name is :numbered(number) { owns_page(section, number, grids, current) }
    }
  }

  claim if succeeds {
    every name: PageName {
      page_after(current, result.steps, name) == result.book.get(name)
    }
  }

  claim if succeeds { not result.book.has(:overflow) }

  // The book is the layout around the sent pages, so all that lay_out claims is true of it.
  claim if succeeds and only is none {
    result.book == flow.lay_out(roster, grids, pages_listed(sent_list, current))
  }

  claim if succeeds and only is some(section) {
    result.book
      == one_section.lay_out(section, roster, grids, pages_listed(sent_list, current), current)
  }

  claim if succeeds {
    sections.agree(roster.portraits, grids, pages_listed(sent_list, current))
  }

  claim if fails {
    pages_listed(sent_list, current) fails
      or not sections.agree(roster.portraits, grids, pages_listed(sent_list, current))
      or if only is some(section) {
        one_section.lay_out(section, roster, grids, pages_listed(sent_list, current), current) fails
      } else {
        flow.lay_out(roster, grids, pages_listed(sent_list, current)) fails
      }
  }

  // Everybody is in the book once, apart from what the sent pages had already got wrong.
  claim if succeeds and only is none {
    every id: Text {
      times_in(result.book, id)
        == if times_sent(current, sent_list, id) > 0 {
          times_sent(current, sent_list, id)
        } else if has_id(roster.portraits, id) {
          1
        } else {
          0
        }
    }
  }

  // A run is accepted if the sent pages are there, the files agree about the sections, and any
  // seating leaves room on the late page.
  claim if only is none and pages_listed(sent_list, current) returns sent_pages {
    every seats: order.Seats {
      if sections.agree(roster.portraits, grids, sent_pages)
          and order.is_seating(seats, roster.portraits, grids, sent_pages)
          and order.late_count(seats, roster.portraits, sent_pages)
            <= order.late_places(grids, sent_pages) {
        succeeds
      }
    }
  }

  sent_pages = pages_listed(sent_list, current)
  sections.check(roster, grids, sent_pages)
  book = (if only is some(section) {
    one_section.lay_out(section, roster, grids, sent_pages, current)
  } else {
    flow.lay_out(roster, grids, sent_pages)
  }) catch flow.NoRoom(e) {
    fail no_room(e.places_needed, is_late_page_sent: sent_list.has(:late))
  }

  prove every id: Text { is_in(sent_pages, id) == (times_in(sent_pages, id) > 0) } by {
    pages.is_in_if_counted(sent_pages, id)
  }

  prove every id: Text { is_in(book, id) == (times_in(book, id) > 0) } by {
    pages.is_in_if_counted(book, id)
  }

  Arrangement { book, steps: ripple.plan(current, book) }
}

// Running it again finishes the job: whichever step a run was killed after, the next is accepted,
// and ends in the same book.
pub proof fn rerun_reaches_the_same_book(
  roster: Roster,
  grids: Grids,
  sent_list: Set<PageName>,
  current: Book,
  first: Arrangement,
  taken: Size,
  left: Book,
) {
  require not sent_list.has(:overflow),
    arrange(roster, grids, sent_list, current) returns plan and identical(plan, first)
  require taken <= first.steps.size
  require every name: PageName {
    left.get(name) == page_after(current, first.steps[..taken], name)
  }

  claim not arrange(roster, grids, sent_list, left) fails
  claim if arrange(roster, grids, sent_list, left) returns second { second.book == first.book }

  prove every name in sent_list { left.get(name) == current.get(name) } by {
    ripple.origin_of_page(current, first.steps[..taken], name)
  }

  maps_go_by_entries()
  prove identical(
    pages_listed(sent_list, left).entry_list(),
    pages_listed(sent_list, current).entry_list(),
  )
  prove identical(pages_listed(sent_list, left), pages_listed(sent_list, current))
}

// Their order comes from `sent_list`, so that nothing about the open pages reaches the layout.
fn pages_listed(sent_list: Set<PageName>, current: Book) -> Book {
  claim succeeds == every name in sent_list { current.has(name) }
  claim if succeeds { result.keys() == sent_list.keys() }
  claim if succeeds {
    every name: PageName {
      result.has(name) == sent_list.has(name)
        and if sent_list.has(name) { result.get(name) == current.get(name) }
    }
  }

  claim if succeeds {
    every id: Text { times_in(result, id) == times_sent(current, sent_list, id) }
  }

  var sent_pages: Book = Map()
  names = sent_list.keys()
  for done, name in names {
    invariant sent_pages.keys() == names[..done]
    invariant every other in names[..done] {
      current.has(other) and sent_pages.get(other) == current.get(other)
    }

    invariant every id: Text {
      times_in(sent_pages, id)
        == names[..done].sum(other => count_id(saved_portraits(current, other), id))
    }

    sent_pages[name] = current.get(name) else fail Problem {
      message: "sent.txt lists {name.title()}, but pages/{name.file_name()} is missing",
    }
  }

  sent_pages
}

fn no_room(places_needed: Int, is_late_page_sent: Bool) -> Problem {
  advice = if is_late_page_sent {
    "the late page has been sent to the printer"
  } else {
    "the late page needs a grid in grids.csv with that many places"
  }

  Problem {
    message: "{places_needed.with_noun("student", "students")} can't fit alphabetically, and {advice}",
  }
}
