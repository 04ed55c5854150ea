// What the committee should know about particular students after a run.
import ./inputs { Roster }
import ./pages { Book, PageName, Portrait, Section, in_book_order }

pub data Notice { portrait: Portrait, event: Event }

pub type Event =
  | removed
  | duplicate_removed
  | late
  | printed_but_left(PageName)
  | printed_but_corrected(PageName)
  | printed_but_renamed(name: PageName, now: Portrait)
  | printed_again(first: PageName, again: PageName)

// A student who was printed twice is the one case in which a run can't leave everyone in once.
pub fn Notice.is_fault(self) -> Bool { @event is :printed_again(_, _) }

pub fn gather(roster: Roster, sent: Set<PageName>, before: Book, after: Book) -> List<Notice> {
  removals(before, after) + misfits(roster, sent, after)
}

// What a run of one section has to say.
pub fn for_section(section: Section, all: [Notice], roster: Roster, before: Book) -> List<Notice> {
  var members = pages.ids_of(roster.only(section).portraits)
  for name, page in before {
    for shown in page.portraits {
      if page.student(name, shown).section == section { members.add(shown.id) }
    }
  }

  all.filter(notice => match notice.event {
    :removed => true  // No later run could name them.
    :late => notice.portrait.section == section
    else => members.has(notice.portrait.id)
  })
}

fn removals(before: Book, after: Book) -> List<Notice> {
  remaining = appearances(after)
  appearances(before).filter_map((id, places) => {
    kept = remaining.get(id) else return Notice { portrait: places[0].portrait, event: :removed }
    if kept.size < places.size {
      Notice { portrait: kept[0].portrait, event: :duplicate_removed }
    } else {
      none
    }
  })
}

// The portraits that aren't where or how the roster alone would have them.
fn misfits(roster: Roster, sent: Set<PageName>, book: Book) -> List<Notice> {
  entries = Map.of(roster.portraits, portrait => (portrait.id, portrait))
  var notices = List<Notice>()
  for id, places in appearances(book) {
    entry = entries.get(id)
    if not sent.has(:late)
        and places.first_where(place => place.name == :late and entry == place.portrait)
          is some(late) {
      notices.push(Notice { portrait: late.portrait, event: :late })
    }

    // An open page may be out of date too, if it's waiting for its section's run.
    printed = places.filter(place => sent.has(place.name))
    for index, place in printed {
      (name, portrait) = (place.name, place.portrait)
      if entry is none {
        notices.push(Notice { portrait, event: :printed_but_left(name) })
      } else if entry is some(now) and not now.has_name_of(portrait) {
        // This may be a newcomer who was given the same id, and so is on no page.
        notices.push(Notice { portrait, event: :printed_but_renamed(name, now) })
      } else if entry != portrait {
        notices.push(Notice { portrait, event: :printed_but_corrected(name) })
      }

      if index > 0 {
        notices.push(Notice { portrait, event: :printed_again(printed[0].name, name) })
      }
    }
  }

  notices
}

data Appearance { name: PageName, portrait: Portrait }

// Where each student is, by id, in the order of the book.
fn appearances(book: Book) -> Map<Text, List<Appearance>> {
  claim every _, places in result { places.size > 0 }

  var found = Map<Text, List<Appearance>>()
  for name in in_book_order(book.keys()) {
    page = book[name]
    for shown in page.portraits {
      portrait = page.student(name, shown)
      found.get_or_insert(portrait.id, []).push(Appearance { name, portrait })
    }
  }

  found
}
