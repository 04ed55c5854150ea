// Which pages and students are a section's own, and who is out of place for a run of that section.
// These are terms for one_section's claims, and the code doesn't use them.
import ./inputs { Grids, Roster }
import ./pages {
  Book, PageName, Portrait, Positive, Section, has_id, is_in, saved_portraits, shows,
}

// A page is the section's by its line in the grids, or by its file if it has no line.
pub spec fn owns_page(section: Section, number: Positive, grids: Grids, current: Book) -> Bool {
  if grids.get(:numbered(number)) is some(setup) {
    setup.section == section
  } else {
    current.get(:numbered(number)) is some(page) and page.section == section
  }
}

pub spec fn owns_student(section: Section, portrait: Portrait, roster: Roster) -> Bool {
  if has_id(roster.portraits, portrait.id) {
    any student in roster.portraits { student.id == portrait.id and student.section == section }
  } else {
    portrait.section == section
  }
}

// The other sections' students on the late page, unless it has been sent.
pub spec fn late_others(
  section: Section,
  roster: Roster,
  sent_pages: Book,
  current: Book,
) -> [Portrait] {
  if sent_pages.has(:late) { return [] }
  saved_portraits(current, :late).filter(portrait => not owns_student(section, portrait, roster))
}

// One of the section's students is on an open numbered page of another section.
pub spec fn is_any_held(
  section: Section,
  roster: Roster,
  grids: Grids,
  sent_pages: Book,
  current: Book,
) -> Bool {
  any student in roster.portraits {
    student.section == section and any number: Positive {
      shows(current.get(:numbered(number)), student.id)
        and not sent_pages.has(:numbered(number))
        and not owns_page(section, number, grids, current)
    }
  }
}

// Another section's student is in the book, but only on this section's open pages or the overflow
// page.
pub spec fn is_any_displaced(
  section: Section,
  roster: Roster,
  grids: Grids,
  sent_pages: Book,
  current: Book,
) -> Bool {
  any student in roster.portraits {
    student.section != section and is_in(current, student.id) and every name: PageName {
      if shows(current.get(name), student.id) {
        name == :overflow
          or (name is :numbered(number)
            and not sent_pages.has(name)
            and owns_page(section, number, grids, current))
      }
    }
  }
}
