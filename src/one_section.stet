// Decides what the book holds once just one section has been brought up to date.
import ./alphabet { is_alphabetical }
import ./flow { NoRoom }
import ./inputs { Grids, Roster }
import ./one_section_terms { is_any_displaced, is_any_held, late_others, owns_page, owns_student }
import ./order
import ./pages {
  Book, Page, PageName, Portrait, Positive, Section, count_id, has_id, in_book_order, is_in,
  saved_portraits, shows,
}
import ./problem { Problem }
import ./sections

part proofs/one_section

// Returns `current` with this section laid out afresh.
pub fn lay_out(
  section: Section,
  roster: Roster,
  grids: Grids,
  sent_pages: Book,
  current: Book,
) -> Book {
  proved require not sent_pages.has(:overflow)
  proved require every name: PageName {
    if sent_pages.has(name) { sent_pages.get(name) == current.get(name) }
  }

  // The section's numbered pages are laid out from its own students, and the rest stay as they are.
  claim if succeeds {
    flow.lay_out(roster.only(section), grids, sent_pages) returns fresh and every number: Positive {
      result.get(:numbered(number))
        == if owns_page(section, number, grids, current) {
          fresh.get(:numbered(number))
        } else {
          current.get(:numbered(number))
        }
    }
  }

  claim if succeeds {
    not result.has(:overflow) and every name: PageName {
      if sent_pages.has(name) { result.get(name) == current.get(name) }
    }
  }

  // Nobody falls off, whatever their section.
  claim if succeeds {
    every student in roster.portraits {
      if is_in(current, student.id) { is_in(result, student.id) }
    }
  }

  // The open late page has its grid, this section's late students and the others, in one order.
  claim if succeeds and not sent_pages.has(:late) {
    flow.lay_out(roster.only(section), grids, sent_pages) returns fresh
      and result.get(:late)?.grid == grids.get(:late)?.grid
      and is_alphabetical(saved_portraits(result, :late))
      and is_permutation(
        saved_portraits(result, :late),
        saved_portraits(fresh, :late) + late_others(section, roster, sent_pages, current),
      )
  }

  claim if succeeds { not is_any_held(section, roster, grids, sent_pages, current) }

  // It's only refused for want of room, for a section with no page, or for a student out of place.
  claim if fails NoRoom(_) {
    if flow.lay_out(roster.only(section), grids, sent_pages) returns fresh {
      not sent_pages.has(:late)
        and saved_portraits(fresh, :late).size
            + late_others(section, roster, sent_pages, current).size
          > order.late_places(grids, sent_pages)
    }
  }

  claim if fails Problem(_) {
    (every number: Positive { not owns_page(section, number, grids, current) })
      or is_any_held(section, roster, grids, sent_pages, current)
      or is_any_displaced(section, roster, grids, sent_pages, current)
  }

  on_late_page = if sent_pages.has(:late) { [] } else { saved_portraits(current, :late) }
  staying = others_among(on_late_page, section, roster)

  // A run that drops a section may have been killed between its last page and the late page.
  if staying.size == on_late_page.size
      and not (grids.keys() + current.keys()).any(name => owner(name, grids, current) == section) {
    fail sections.unknown(section)
  }

  fresh = flow.lay_out(roster.only(section), grids, sent_pages) catch e {
    fail NoRoom { places_needed: e.places_needed + staying.size }
  }

  var book = numbered_pages(section, grids, current, fresh)
  if late_page(fresh.get(:late), staying) is some(page) { book[:late] = page }
  check_nobody_is_held(section, roster, grids, sent_pages, current)
  spec run = Run { section, roster, grids, sent_pages, current, fresh, book }
  prove run.is_valid()
  prove every student in roster.portraits {
    if is_in(current, student.id)
        and not is_any_displaced(section, roster, grids, sent_pages, current) {
      is_in(book, student.id)
    }
  } by {
    only_the_displaced_fall_off(run, student)
  }

  check_nobody_falls_off(roster, current, book)
  book
}

// A numbered page counts by its line in the grids, or by its file if it has no line.
fn owner(name: PageName, grids: Grids, current: Book) -> Section? {
  if name is not :numbered(_) { return none }
  grids.get(name)?.section else current.get(name)?.section
}

// The roster says which section a student is in, and the page only does once they've left.
fn others_among(portraits: [Portrait], section: Section, roster: Roster) -> List<Portrait> {
  claim result == portraits.filter(portrait => not owns_student(section, portrait, roster))

  enrolled = pages.ids_of(roster.portraits)
  members = pages.ids_of(roster.only(section).portraits)
  portraits.filter(portrait => if enrolled.has(portrait.id) {
    not members.has(portrait.id)
  } else {
    portrait.section != section
  })
}

// The section's pages come from `fresh`, and the others from `current`.
fn numbered_pages(section: Section, grids: Grids, current: Book, fresh: Book) -> Book {
  claim not result.has(:late) and not result.has(:overflow)
  claim every number: Positive {
    result.get(:numbered(number))
      == if owns_page(section, number, grids, current) {
        fresh.get(:numbered(number))
      } else {
        current.get(:numbered(number))
      }
  }

  var book: Book = Map()
  names = grids.keys() + current.keys()
  for done, name in names {
    invariant every other: PageName {
      book.get(other)
        == if other is :numbered(number) and names[..done].has(other) {
          if owns_page(section, number, grids, current) {
            fresh.get(other)
          } else {
            current.get(other)
          }
        } else {
          none
        }
    }

    owned_by = owner(name, grids, current) else continue
    page = if owned_by == section { fresh.get(name) } else { current.get(name) }
    if page is some(kept) { book[name] = kept }
  }

  book
}

// Adds the other sections' students to a late page that has only this section's.
fn late_page(own: Page?, staying: [Portrait]) -> Page? {
  spec ours = own?.portraits else []
  claim succeeds == (ours.size + staying.size <= (own?.grid.capacity() else 0))
  claim if succeeds {
    result?.grid == own?.grid and is_permutation(result?.portraits else [], ours + staying)
  }

  claim if succeeds {
    if staying.is_empty() {
      result == own
    } else {
      result is some(page) and is_alphabetical(page.portraits)
    }
  }

  if staying.is_empty() { return own }

  page = own else fail NoRoom { places_needed: staying.size }
  portraits = flow.alphabetized(page.portraits + staying)
  if portraits.size > page.grid.capacity() { fail NoRoom { places_needed: portraits.size } }
  Page { grid: page.grid, portraits }
}

// Another section's page can't give a student up in this run, so they'd be in the book twice.
fn check_nobody_is_held(
  section: Section,
  roster: Roster,
  grids: Grids,
  sent_pages: Book,
  current: Book,
) {
  claim fails == is_any_held(section, roster, grids, sent_pages, current)

  members = pages.ids_of(roster.only(section).portraits)
  names = in_book_order(current.keys())
  for done, name in names {
    invariant every number: Positive {
      if names[..done].has(:numbered(number))
          and not sent_pages.has(:numbered(number))
          and not owns_page(section, number, grids, current) {
        every id in members { not shows(current.get(:numbered(number)), id) }
      }
    }

    owned_by = owner(name, grids, current) else continue
    if owned_by == section or sent_pages.has(name) { continue }
    if current[name].portraits.first_where(portrait => members.has(portrait.id)) is some(held) {
      prove has_id(roster.only(section).portraits, held.id) and shows(current.get(name), held.id)
      prove name is :numbered(number) and not owns_page(section, number, grids, current)
      prove any student in roster.portraits { student.section == section and student.id == held.id }
      fail needs_whole_book(
        held,
        "would be on two pages, since {name.title()} is in {sections.title(owned_by)}",
      )
    }
  }
}

// Nor can it receive one from this section's pages, or from the overflow page.
fn check_nobody_falls_off(roster: Roster, current: Book, book: Book) {
  claim succeeds == every student in roster.portraits {
    if is_in(current, student.id) { is_in(book, student.id) }
  }

  (before, after) = (pages.ids_in(current), pages.ids_in(book))
  lost = roster.portraits.first_where(
    student => before.has(student.id) and not after.has(student.id)
  ) else return
  fail needs_whole_book(
    lost,
    "would be on no page until {sections.title(lost.section)} is arranged",
  )
}

fn needs_whole_book(student: Portrait, why: Str) -> Problem {
  Problem { message: "{student.caption()} ({student.id}) {why}, so run arrange without --section" }
}
