// What the committee should know about the students who are still in the book after a run. Those
// who leave it are named before the run, by removals.stet.
import ./inputs { Roster }
import ./pages { Book, PageName, Portrait, Section, in_book_order }

pub data Notice { portrait: Portrait, event: Event }

pub type Event =
  | duplicate_removed
  | late
  | sent_but_left(PageName)
  // If the name differs, this may be a newcomer who was given the same id, and so is on no page.
  | sent_but_corrected(name: PageName, new_caption: Text?)
  | sent_again(first: PageName, again: PageName)

// A student who was sent twice is the one case in which a run can't leave everyone in once.
pub fn Notice.is_fault(self) -> Bool { @event is :sent_again(_, _) }

// The notices of a run of the whole book, or of only one section.
pub fn gather(
  roster: Roster,
  sent_list: Set<PageName>,
  before: Book,
  after: Book,
  only: Section? = none,
) -> List<Notice> {
  all = duplicates(before, after) + misfits(roster, sent_list, after)
  if only is some(section) { for_section(section, all, roster, before) } else { all }
}

// Keeps the section's own late students, and the rest about whoever is or was in the section.
fn for_section(section: Section, all: [Notice], roster: Roster, before: Book) -> List<Notice> {
  var members = pages.ids_of(roster.only(section).portraits)
  for name, page in before {
    for shown in page.portraits {
      if page.student(name, shown).section == section { members.add(shown.id) }
    }
  }

  all.filter(notice => match notice.event {
    :late => notice.portrait.section == section
    else => members.has(notice.portrait.id)
  })
}

fn duplicates(before: Book, after: Book) -> List<Notice> {
  remaining = appearances(after)
  appearances(before).filter_map((id, places) => {
    kept = try remaining.get(id)
    if kept.size < places.size {
      Notice { portrait: kept[0].portrait, event: :duplicate_removed }
    } else {
      none
    }
  })
}

// The students who aren't where or how the roster alone would have them, in the order of the book.
fn misfits(roster: Roster, sent_list: Set<PageName>, book: Book) -> List<Notice> {
  entries = Map.of(roster.portraits, portrait => (portrait.id, portrait))
  var notices = List<Notice>()
  for id, places in appearances(book) {
    entry = entries.get(id)
    if not sent_list.has(:late) and lateness(entry, places) is some(notice) { notices.push(notice) }
    notices.append(about_sent_pages(entry, places.filter(place => sent_list.has(place.name))))
  }

  notices
}

// A portrait that isn't as the roster has it is only waiting for its own section's run.
fn lateness(entry: read Portrait?, places: [Appearance]) -> Notice? {
  late = try places.first_where(place => place.name == :late and entry == place.portrait)
  Notice { portrait: late.portrait, event: :late }
}

// What's wrong with each of one student's sent portraits. No run can mend these.
fn about_sent_pages(entry: read Portrait?, places: [Appearance]) -> List<Notice> {
  var notices = List<Notice>()
  for index, place in places {
    (name, portrait) = (place.name, place.portrait)
    if change_since_sent(entry, place) is some(event) { notices.push(Notice { portrait, event }) }
    if index > 0 {
      notices.push(Notice { portrait, event: :sent_again(places[0].name, name) })
    }
  }

  notices
}

// `entry` is what the roster now has for the student.
fn change_since_sent(entry: read Portrait?, place: Appearance) -> Event? {
  now = entry else return :sent_but_left(place.name)
  if now == place.portrait { return none }
  new_caption = if now.has_name_of(place.portrait) { none } else { some(now.caption()) }
  :sent_but_corrected(place.name, new_caption)
}

data Appearance { name: PageName, portrait: Portrait }

// Where each student is, by id, in the order of the book.
fn appearances(book: Book) -> Map<Text, List<Appearance>> {
  claim every _, places in result { places.size > 0 }

  var found = Map<Text, List<Appearance>>()
  for name in in_book_order(book.keys()) {
    page = book[name]
    for shown in page.portraits {
      portrait = page.student(name, shown)
      found.get_or_insert(portrait.id, []).push(Appearance { name, portrait })
    }
  }

  found
}
