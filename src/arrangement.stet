// Works out a whole run, before any file changes.
import ./flow
import ./inputs { Grids, Roster }
import ./pages { Book, PageName }
import ./problem { Problem }
import ./ripple { Step }

// Taking the steps in order leaves the pages as `book`.
pub data Arrangement { book: Book, steps: List<Step> }

pub fn arrange(roster: Roster, grids: Grids, sent: Set<PageName>, current: Book) -> Arrangement {
  printed = printed_pages(sent, current)
  book = flow.lay_out(roster, grids, printed) catch e {
    fail no_room(e.places_needed, is_late_page_sent: sent.has(:late))
  }

  Arrangement { book, steps: ripple.plan(current, book) }
}

fn printed_pages(sent: Set<PageName>, current: Book) -> Book {
  var printed: Book = Map()
  for name in sent {
    printed[name] = current.get(name) else fail Problem {
      message: "sent.txt lists {name.title()}, but pages/{name.file_name()} is missing",
    }
  }

  printed
}

fn no_room(places_needed: Int, is_late_page_sent: Bool) -> Problem {
  advice = if is_late_page_sent {
    "the late page has been sent to the printer"
  } else {
    "the late page needs a grid in grids.csv with that many places"
  }

  Problem {
    message: "{places_needed.with_noun("student", "students")} can't fit alphabetically, and {advice}",
  }
}
