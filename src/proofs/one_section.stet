// Why a run of one section keeps its rules, and what follows from those.
part of one_section

// The section's numbered pages come out as a run of the whole book would leave them.
pub proof fn matches_a_plain_run(
  section: Section,
  roster: Roster,
  grids: Grids,
  sent_pages: Book,
  current: Book,
  partial: Book,
  whole: Book,
) {
  require not sent_pages.has(:overflow)
  require every name: PageName {
    if sent_pages.has(name) { sent_pages.get(name) == current.get(name) }
  }

  require lay_out(section, roster, grids, sent_pages, current) returns book
    and identical(book, partial)
  require flow.lay_out(roster, grids, sent_pages) returns book and identical(book, whole)
  claim every number: Positive {
    if owns_page(section, number, grids, current) {
      partial.get(:numbered(number)) == whole.get(:numbered(number))
    }
  }

  if flow.lay_out(roster.only(section), grids, sent_pages) returns fresh {
    flow.other_sections_make_no_difference(
      section,
      roster,
      roster.only(section),
      grids,
      sent_pages,
      whole,
      fresh,
    )
  }
}

// What a run is made from, with the layout of the section by itself and the book that results.
spec data Run {
  section: Section,
  roster: Roster,
  grids: Grids,
  sent_pages: Book,
  current: Book,
  fresh: Book,
  book: Book,
}

spec fn Run.is_valid(self) -> Bool {
  (every name: PageName {
    if @sent_pages.has(name) {
      @book.get(name) == @sent_pages.get(name) and @current.get(name) == @sent_pages.get(name)
    }
  })
    and (every number: Positive {
      @book.get(:numbered(number))
        == if owns_page(@section, number, @grids, @current) {
          @fresh.get(:numbered(number))
        } else {
          @current.get(:numbered(number))
        }
    })
    and not @book.has(:overflow)
    and (@sent_pages.has(:late)
      or is_permutation(
        saved_portraits(@book, :late),
        saved_portraits(@fresh, :late) + late_others(@section, @roster, @sent_pages, @current),
      ))
}

proof fn keeps_own_student(run: Run, student: Portrait) {
  require run.is_valid(), run.roster.portraits.has(student), student.section == run.section
  require flow.lay_out(run.roster.only(run.section), run.grids, run.sent_pages) returns fresh
    and identical(fresh, run.fresh)
  claim is_in(run.book, student.id)

  pages.is_in_if_counted(run.fresh, student.id)
  pages.is_in_if_counted(run.sent_pages, student.id)
  prove count_id(run.roster.only(run.section).portraits, student.id) >= 1
  prove every name: PageName {
    if shows(run.fresh.get(name), student.id) { shows(run.book.get(name), student.id) }
  }
}

proof fn only_the_displaced_fall_off(run: Run, student: Portrait) {
  require run.is_valid(), run.roster.portraits.has(student), is_in(run.current, student.id)
  require flow.lay_out(run.roster.only(run.section), run.grids, run.sent_pages) returns fresh
    and identical(fresh, run.fresh)
  require not is_any_displaced(run.section, run.roster, run.grids, run.sent_pages, run.current)
  claim is_in(run.book, student.id)

  if student.section == run.section {
    keeps_own_student(run, student)
  } else {
    prove every other in run.roster.portraits {
      if other.id == student.id { other == student }
    } by {
      pages.id_tells_who(run.roster.portraits, student, other)
    }

    prove if shows(run.current.get(:late), student.id) {
      shows(run.book.get(:late), student.id)
    } by {
      prove run.sent_pages.has(:late)
        or has_id(late_others(run.section, run.roster, run.sent_pages, run.current), student.id)
    }
  }
}

// Each of the section's students is on exactly one page, or else just on those that were sent.
pub proof fn has_its_students_once(
  section: Section,
  roster: Roster,
  grids: Grids,
  sent_pages: Book,
  current: Book,
  book: Book,
  student: Portrait,
  one: PageName,
  other: PageName,
) {
  require not sent_pages.has(:overflow)
  require every name: PageName {
    if sent_pages.has(name) { sent_pages.get(name) == current.get(name) }
  }

  require lay_out(section, roster, grids, sent_pages, current) returns finished
    and identical(finished, book)
  require roster.portraits.has(student), student.section == section
  claim is_in(book, student.id)
  claim if shows(book.get(one), student.id) and not sent_pages.has(one) {
    count_id(saved_portraits(book, one), student.id) == 1
      and (other == one or not shows(book.get(other), student.id))
  }

  if flow.lay_out(roster.only(section), grids, sent_pages) returns fresh {
    run = Run { section, roster, grids, sent_pages, current, fresh, book }
    keeps_own_student(run, student)
    adds_no_copy(run, student, one)
    adds_no_copy(run, student, other)
    pages.two_pages_count(fresh, one, other, student.id)
    pages.is_in_if_counted(sent_pages, student.id)
    if shows(book.get(one), student.id) and not sent_pages.has(one) {
      prove count_id(saved_portraits(book, one), student.id) >= 1
      pages.counts_as_student(fresh, one, student.id)
      prove not is_in(sent_pages, student.id)
      prove count_id(roster.only(section).portraits, student.id) <= 1
      pages.counts_as_student(book, other, student.id)
    }
  }
}

proof fn adds_no_copy(run: Run, student: Portrait, name: PageName) {
  require run.is_valid(), run.roster.portraits.has(student), student.section == run.section
  require not is_any_held(run.section, run.roster, run.grids, run.sent_pages, run.current)
  claim run.sent_pages.has(name)
    or count_id(saved_portraits(run.book, name), student.id)
      <= count_id(saved_portraits(run.fresh, name), student.id)

  prove count_id(late_others(run.section, run.roster, run.sent_pages, run.current), student.id) == 0
}
