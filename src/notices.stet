// What the committee should know about particular students after a run.
import ./inputs { Roster }
import ./pages { Book, PageName, Portrait, Section, has_id, in_book_order, is_in, saved_portraits }

pub data Notice { portrait: Portrait, event: Event }

pub type Event =
  | removed
  | duplicate_removed
  | late
  | sent_but_left(PageName)
  | sent_but_corrected(PageName)
  | sent_but_renamed(name: PageName, now: Portrait)
  | sent_again(first: PageName, again: PageName)

// A student who was sent twice is the one case in which a run can't leave everyone in once.
pub fn Notice.is_fault(self) -> Bool { @event is :sent_again(_, _) }

// Names each student whom a run takes out of the book, whatever their section.
pub fn removals(before: Book, after: Book) -> List<Notice> {
  claim every id: Text {
    (any notice in result { notice.portrait.id == id })
      == (is_in(before, id) and not is_in(after, id))
  }

  claim every notice in result {
    notice.event is :removed
      and any name: PageName { saved_portraits(before, name).has(notice.portrait) }
  }

  shown = pages.all_saved_portraits(before)
  var settled = pages.ids_in(after), notices = List<Notice>()
  for done, portrait in shown {
    invariant every id: Text {
      settled.has(id) == (is_in(after, id) or has_id(shown[..done], id))
    }

    invariant every id: Text {
      (any notice in notices { notice.portrait.id == id })
        == (settled.has(id) and not is_in(after, id))
    }

    if settled.add(portrait.id) { notices.push(Notice { portrait, event: :removed }) }
  }

  notices
}

// All that there is to say of the students who are still in the book.
pub fn gather(roster: Roster, sent_list: Set<PageName>, before: Book, after: Book) -> List<Notice> {
  duplicates(before, after) + misfits(roster, sent_list, after)
}

// What a run of one section has to say.
pub fn for_section(section: Section, all: [Notice], roster: Roster, before: Book) -> List<Notice> {
  var members = pages.ids_of(roster.only(section).portraits)
  for name, page in before {
    for shown in page.portraits {
      if page.student(name, shown).section == section { members.add(shown.id) }
    }
  }

  all.filter(notice => match notice.event {
    :late => notice.portrait.section == section
    else => members.has(notice.portrait.id)
  })
}

fn duplicates(before: Book, after: Book) -> List<Notice> {
  remaining = appearances(after)
  appearances(before).filter_map((id, places) => {
    kept = try remaining.get(id)
    if kept.size < places.size {
      Notice { portrait: kept[0].portrait, event: :duplicate_removed }
    } else {
      none
    }
  })
}

// The portraits that aren't where or how the roster alone would have them.
fn misfits(roster: Roster, sent_list: Set<PageName>, book: Book) -> List<Notice> {
  entries = Map.of(roster.portraits, portrait => (portrait.id, portrait))
  var notices = List<Notice>()
  for id, places in appearances(book) {
    entry = entries.get(id)
    if not sent_list.has(:late)
        and places.first_where(place => place.name == :late and entry == place.portrait)
          is some(late) {
      notices.push(Notice { portrait: late.portrait, event: :late })
    }

    // An open page may be out of date too, if it's waiting for its section's run.
    sent_places = places.filter(place => sent_list.has(place.name))
    for index, place in sent_places {
      (name, portrait) = (place.name, place.portrait)
      if entry is none {
        notices.push(Notice { portrait, event: :sent_but_left(name) })
      } else if entry is some(now) and not now.has_name_of(portrait) {
        // This may be a newcomer who was given the same id, and so is on no page.
        notices.push(Notice { portrait, event: :sent_but_renamed(name, now) })
      } else if entry != portrait {
        notices.push(Notice { portrait, event: :sent_but_corrected(name) })
      }

      if index > 0 {
        notices.push(Notice { portrait, event: :sent_again(sent_places[0].name, name) })
      }
    }
  }

  notices
}

data Appearance { name: PageName, portrait: Portrait }

// Where each student is, by id, in the order of the book.
fn appearances(book: Book) -> Map<Text, List<Appearance>> {
  claim every _, places in result { places.size > 0 }

  var found = Map<Text, List<Appearance>>()
  for name in in_book_order(book.keys()) {
    page = book[name]
    for shown in page.portraits {
      portrait = page.student(name, shown)
      found.get_or_insert(portrait.id, []).push(Appearance { name, portrait })
    }
  }

  found
}
