// Checks that the roster, the grids and the sent pages agree about the sections.
import ./inputs { Grids, Roster }
import ./pages { Book, PageName, Portrait, Positive, Section, in_book_order }
import ./problem { Problem }

// No sent page's line in the grids has a different section from its file.
pub spec fn keep_sent_sections(grids: Grids, sent_pages: Book) -> Bool {
  every number: Positive {
    if sent_pages.get(:numbered(number)) is some(page)
        and grids.get(:numbered(number)) is some(setup) {
      setup.section == page.section
    }
  }
}

// Some numbered page is the section's, either in the grids or among the sent pages.
pub spec fn has_numbered_page(section: Section, grids: Grids, sent_pages: Book) -> Bool {
  any number: Positive {
    grids.get(:numbered(number))?.section == section
      or sent_pages.get(:numbered(number))?.section == section
  }
}

pub spec fn are_unnamed(students: [Portrait], grids: Grids, sent_pages: Book) -> Bool {
  (every student in students { student.section.is_empty() }) and every number: Positive {
    (if grids.get(:numbered(number)) is some(setup) { setup.section.is_empty() })
      and if sent_pages.get(:numbered(number)) is some(page) { page.section.is_empty() }
  }
}

pub spec fn agree(students: [Portrait], grids: Grids, sent_pages: Book) -> Bool {
  keep_sent_sections(grids, sent_pages)
    and (are_unnamed(students, grids, sent_pages)
      or every student in students { has_numbered_page(student.section, grids, sent_pages) })
}

pub fn check(roster: Roster, grids: Grids, sent_pages: Book) {
  claim succeeds == agree(roster.portraits, grids, sent_pages)

  // A book without sections is never refused for them.
  claim if are_unnamed(roster.portraits, grids, sent_pages) { succeeds }

  check_sent_pages(grids, sent_pages)
  check_students(roster.portraits, sections_with_pages(grids, sent_pages))
}

fn check_sent_pages(grids: Grids, sent_pages: Book) {
  claim succeeds == keep_sent_sections(grids, sent_pages)

  for name in in_book_order(sent_pages.keys()) {
    setup = grids.get(name) else continue
    sent_as = sent_pages[name].section
    if name is :numbered(_) and setup.section != sent_as {
      fail Problem {
        message: "{name.title()} was sent in {title(sent_as)}, but grids.csv has it in {title(setup.section)}",
      }
    }
  }
}

fn sections_with_pages(grids: Grids, sent_pages: Book) -> Set<Section> {
  claim every section: Section {
    result.has(section) == has_numbered_page(section, grids, sent_pages)
  }

  var found = Set<Section>()
  for name, setup in grids {
    invariant every section in found { has_numbered_page(section, grids, sent_pages) }
    invariant every number: Positive {
      if grids.get(:numbered(number)) is some(done) and not _rest.has(:numbered(number)) {
        found.has(done.section)
      }
    }

    if name is :numbered(_) { found.add(setup.section) }
  }

  for name, page in sent_pages {
    invariant every section in found { has_numbered_page(section, grids, sent_pages) }
    invariant every number: Positive {
      if grids.get(:numbered(number)) is some(done) { found.has(done.section) }
    }

    invariant every number: Positive {
      if sent_pages.get(:numbered(number)) is some(done) and not _rest.has(:numbered(number)) {
        found.has(done.section)
      }
    }

    if name is :numbered(_) { found.add(page.section) }
  }

  found
}

fn check_students(students: [Portrait], with_pages: Set<Section>) {
  // A book without sections may have everyone on the late page.
  if students.all(student => student.section.is_empty())
      and with_pages.all(section => section.is_empty()) {
    return
  }

  stray = students.first_where(student => not with_pages.has(student.section)) else return
  fail Problem {
    message: "{stray.caption()} ({stray.id}) is in {title(stray.section)}, which has no numbered page",
  }
}

pub fn unknown(section: Section) -> Problem {
  Problem { message: "no page is in {title(section)}" }
}

pub fn title(section: Section) -> Text {
  if section.is_empty() { "the unnamed section" } else { "section \"{section}\"" }
}
