// Decides what the book holds once just one section has been brought up to date.
import ./flow { NoRoom }
import ./inputs { Grids, Roster }
import ./pages { Book, Page, PageName, Portrait, Section, portraits_on }
import ./sections

// Returns `current` with this section laid out afresh. `printed` has the pages that were sent.
pub fn lay_out(
  section: Section,
  roster: Roster,
  grids: Grids,
  printed: Book,
  current: Book,
) -> Book {
  on_late_page = if printed.has(:late) { [] } else { portraits_on(current, :late) }
  staying = others_among(on_late_page, section, roster)

  // A run that drops a section may have been killed between its last page and the late page.
  if staying.size == on_late_page.size
      and not (grids.keys() + current.keys()).any(name => owner(name, grids, current) == section) {
    fail sections.unknown(section)
  }

  fresh = flow.lay_out(roster.only(section), grids, printed) catch e {
    fail NoRoom { places_needed: e.places_needed + staying.size }
  }

  var book = numbered_pages(section, grids, current, fresh)
  if late_page(fresh.get(:late), staying) is some(page) { book[:late] = page }
  book
}

// A numbered page counts by its line in the grids, or by its file if it has no line.
fn owner(name: PageName, grids: Grids, current: Book) -> Section? {
  if name is not :numbered(_) { return none }
  grids.get(name)?.section else current.get(name)?.section
}

// The roster says which section a student is in, and the page only does once they've left.
fn others_among(portraits: [Portrait], section: Section, roster: Roster) -> List<Portrait> {
  enrolled = pages.ids_of(roster.portraits)
  members = pages.ids_of(roster.only(section).portraits)
  portraits.filter(portrait => if enrolled.has(portrait.id) {
    not members.has(portrait.id)
  } else {
    portrait.section != section
  })
}

// The section's pages come from `fresh`, and the others from `current`.
fn numbered_pages(section: Section, grids: Grids, current: Book, fresh: Book) -> Book {
  var book: Book = Map()
  for name in grids.keys() + current.keys() {
    owned_by = owner(name, grids, current) else continue
    page = if owned_by == section { fresh.get(name) } else { current.get(name) }
    if page is some(kept) { book[name] = kept }
  }

  book
}

// Adds the other sections' students to a late page that has only this section's.
fn late_page(own: Page?, staying: [Portrait]) -> Page? {
  if staying.is_empty() { return own }

  page = own else fail NoRoom { places_needed: staying.size }
  portraits = flow.alphabetized(page.portraits + staying)
  if portraits.size > page.grid.capacity() { fail NoRoom { places_needed: portraits.size } }
  Page { grid: page.grid, portraits }
}
