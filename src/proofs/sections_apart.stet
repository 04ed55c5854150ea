// Why one section's students can't change another's pages: the rules that lay_out claims leave only
// one way to fill a section's first page, and then only one way to fill its next.
part of flow

spec fn is_on_open_page(student: Portrait, name: PageName, book: Book, sent_pages: Book) -> Bool {
  not sent_pages.has(name) and students_on(book, name).has(student)
}

spec fn have_own_ids(students: [Portrait]) -> Bool {
  every j in 0..students.size {
    every i in 0..j { students[i].id != students[j].id }
  }
}

// The open pages have just the students who aren't on a sent page, once each.
spec fn seats_each_once(book: Book, students: [Portrait], sent_pages: Book) -> Bool {
  opaque
  (every student in students {
    is_in(sent_pages, student.id)
      or any name: PageName { is_on_open_page(student, name, book, sent_pages) }
  })
    and every name: PageName {
      if not sent_pages.has(name) {
        have_own_ids(students_on(book, name)) and every student in students_on(book, name) {
          students.has(student) and not is_in(sent_pages, student.id) and every other: PageName {
            if is_on_open_page(student, other, book, sent_pages) { other == name }
          }
        }
      }
    }
}

spec fn counts_each_once(book: Book, students: [Portrait], sent_pages: Book) -> Bool {
  (every id: Text { count_id(students, id) <= 1 })
    and (every name: PageName {
      if sent_pages.has(name) {
        book.get(name) == sent_pages.get(name)
      } else {
        every student in students_on(book, name) {
          students.has(student) and not is_in(sent_pages, student.id)
        }
      }
    })
    and every id: Text {
      times_in(book, id)
        == times_in(sent_pages, id) + if is_in(sent_pages, id) { 0 } else { count_id(students, id) }
    }
}

proof fn is_seated_once(
  book: Book,
  students: [Portrait],
  sent_pages: Book,
  name: PageName,
  student: Portrait,
) {
  require counts_each_once(book, students, sent_pages),
    is_on_open_page(student, name, book, sent_pages)
  claim not is_in(sent_pages, student.id) and count_id(students_on(book, name), student.id) == 1
  claim every other: PageName {
    if is_on_open_page(student, other, book, sent_pages) { other == name }
  }

  pages.two_pages_count(book, name, name, student.id)
  pages.is_in_if_counted(sent_pages, student.id)
  prove count_id(saved_portraits(book, name), student.id) >= 1
}

proof fn is_seated(book: Book, students: [Portrait], sent_pages: Book, student: Portrait) {
  require counts_each_once(book, students, sent_pages),
    students.has(student),
    not is_in(sent_pages, student.id)
  claim any name: PageName { is_on_open_page(student, name, book, sent_pages) }

  pages.is_in_if_counted(book, student.id)
  prove every name: PageName {
    if shows(book.get(name), student.id) { is_on_open_page(student, name, book, sent_pages) }
  }
}

proof fn counting_seats_each_once(book: Book, students: [Portrait], sent_pages: Book) {
  require counts_each_once(book, students, sent_pages)
  claim seats_each_once(book, students, sent_pages)

  prove every student in students {
    if not is_in(sent_pages, student.id) {
      any name: PageName { is_on_open_page(student, name, book, sent_pages) }
    }
  } by {
    is_seated(book, students, sent_pages, student)
  }

  prove every name: PageName {
    if not sent_pages.has(name) {
      every student in students_on(book, name) {
        not is_in(sent_pages, student.id)
          and count_id(students_on(book, name), student.id) == 1
          and every other: PageName {
            if is_on_open_page(student, other, book, sent_pages) { other == name }
          }
      }
    }
  } by {
    prove every student in students_on(book, name) {
      not is_in(sent_pages, student.id)
        and count_id(students_on(book, name), student.id) == 1
        and every other: PageName {
          if is_on_open_page(student, other, book, sent_pages) { other == name }
        }
    } by {
      is_seated_once(book, students, sent_pages, name, student)
    }
  }
}

// The student is on the page, unless it's full of those who come before them.
spec fn is_on_or_past(student: Portrait, page: [Portrait], places: Int) -> Bool {
  opaque
  page.has(student) or (page.size == places and are_all_before(page, student))
}

proof fn fill_alike(one: [Portrait], other: [Portrait], places: Int) {
  require is_alphabetical(one), have_own_ids(one), one.size <= places
  require is_alphabetical(other), have_own_ids(other), other.size <= places
  require every student in one { is_on_or_past(student, other, places) }
  require every student in other { is_on_or_past(student, one, places) }
  require every ours in one {
    every theirs in other {
      if ours.id == theirs.id { ours == theirs }
    }
  }

  claim one == other

  if one.is_empty() { return }
  prove one[0] == other[0]
  fill_alike(one[1..], other[1..], places - 1)
}

spec data Layout { students: List<Portrait>, book: Book }

spec fn Layout.is_valid(self, grids: Grids, sent_pages: Book) -> Bool {
  (every id: Text { count_id(@students, id) <= 1 })
    and seats_each_once(@book, @students, sent_pages)
    and order.has_sorted_pages(@book, sent_pages)
    and order.reads_in_order(@book, grids, sent_pages)
    and order.fills_in_order(@book, grids, sent_pages)
    and every number: Positive {
      if is_open(grids, sent_pages, number) {
        students_on(@book, :numbered(number)).size <= places_on(grids, :numbered(number))
      }
    }
}

// The section's open pages up to this one have the same students in both books.
spec fn match_up_to(
  last: Int,
  section: Section,
  one: Book,
  other: Book,
  grids: Grids,
  sent_pages: Book,
) -> Bool {
  every number: Positive {
    if number <= last
        and is_open(grids, sent_pages, number)
        and section_in(grids, number) == section {
      students_on(one, :numbered(number)) == students_on(other, :numbered(number))
    }
  }
}

proof fn is_on_page_or_later(
  one: Layout,
  other: Layout,
  grids: Grids,
  sent_pages: Book,
  number: Positive,
  student: Portrait,
) {
  spec name = PageName.numbered(number)

  require one.is_valid(grids, sent_pages),
    other.is_valid(grids, sent_pages),
    is_open(grids, sent_pages, number)
  require have_same_students(section_in(grids, number), one.students, other.students)
  require match_up_to(
    number - 1,
    section_in(grids, number),
    one.book,
    other.book,
    grids,
    sent_pages,
  )
  require students_on(one.book, name).has(student)

  spec page = students_on(other.book, name)
  claim other.students.has(student)
  claim is_on_or_past(student, page, places_on(grids, name))

  unfold seats_each_once(one.book, one.students, sent_pages)
  unfold seats_each_once(other.book, other.students, sent_pages)
  prove may_go_on(student, number, grids, sent_pages)
  prove other.students.has(student) and not is_in(sent_pages, student.id)
  prove any place: PageName { is_on_open_page(student, place, other.book, sent_pages) }
  prove every earlier: Positive {
    if earlier < number {
      not is_on_open_page(student, :numbered(earlier), other.book, sent_pages)
    }
  } by {
    prove not is_on_open_page(student, :numbered(earlier), one.book, sent_pages)
  }
}

proof fn page_matches(
  one: Layout,
  other: Layout,
  grids: Grids,
  sent_pages: Book,
  number: Positive,
) {
  require one.is_valid(grids, sent_pages),
    other.is_valid(grids, sent_pages),
    is_open(grids, sent_pages, number)
  require have_same_students(section_in(grids, number), one.students, other.students)
  require match_up_to(
    number - 1,
    section_in(grids, number),
    one.book,
    other.book,
    grids,
    sent_pages,
  )

  spec name = PageName.numbered(number)
  spec (ours, theirs) = (students_on(one.book, name), students_on(other.book, name))
  claim ours == theirs

  places = places_on(grids, name)
  prove every student in ours {
    other.students.has(student) and is_on_or_past(student, theirs, places)
  } by {
    is_on_page_or_later(one, other, grids, sent_pages, number, student)
  }

  prove every student in theirs { is_on_or_past(student, ours, places) } by {
    is_on_page_or_later(other, one, grids, sent_pages, number, student)
  }

  prove every student in ours {
    every namesake in theirs {
      if student.id == namesake.id { student == namesake }
    }
  } by {
    pages.id_tells_who(other.students, student, namesake)
  }

  fill_alike(ours, theirs, places)
}

proof fn pages_match(
  one: Layout,
  other: Layout,
  grids: Grids,
  sent_pages: Book,
  section: Section,
  last: Int,
) {
  require one.is_valid(grids, sent_pages), other.is_valid(grids, sent_pages)
  require have_same_students(section, one.students, other.students)
  require 0 <= last <= Int.max_value()
  claim match_up_to(last, section, one.book, other.book, grids, sent_pages)

  if last == 0 { return }
  pages_match(one, other, grids, sent_pages, section, last - 1)
  if is_open(grids, sent_pages, last) and section_in(grids, last) == section {
    page_matches(one, other, grids, sent_pages, last)
  }
}
