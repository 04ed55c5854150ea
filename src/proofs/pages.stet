// General facts about ids and pages, which the other proofs share.
part of pages

pub proof fn id_tells_who(students: [Portrait], one: Portrait, other: Portrait) {
  require count_id(students, one.id) <= 1, students.has(one), students.has(other)
  claim if one.id == other.id { one == other }
}

pub proof fn two_pages_count(book: Book, one: PageName, other: PageName, id: Text) {
  claim times_in(book, id) >= count_id(saved_portraits(book, one), id)
  claim if one != other {
    times_in(book, id)
      >= count_id(saved_portraits(book, one), id) + count_id(saved_portraits(book, other), id)
  }
}

pub proof fn is_in_if_counted(book: Book, id: Text) {
  claim times_in(book, id) >= 0
  claim is_in(book, id) == (times_in(book, id) > 0)
}

pub proof fn counts_as_student(book: Book, name: PageName, id: Text) {
  claim shows(book.get(name), id) == (count_id(saved_portraits(book, name), id) > 0)
  claim shows(book.get(name), id) == has_id(students_on(book, name), id)
}
