import random
import ./inputs { Setup }
import ./pages { Grid }
import ./samples { book_of, grids_of, roster_csv, roster_of, sectioned_roster_header, sketch }

fn flowed(letters: Str, grids: Str, sent_pages: Str = "") -> Text {
  sketch(lay_out(roster_of(letters), grids_of(grids), book_of(sent_pages)))
}

test "students fill the pages in alphabetical order" {
  expect flowed("edcba", "10:3 2:2 11:1 late:1") == "2:ab 10:cde 11: late:"
  expect flowed("", "") == ""
}

test "a student who belongs in the middle of a sent page is late" {
  expect flowed("abcde", "1:2 2:2 3:2 late:1", "2:bd") == "1:a 2:bd 3:e late:c"
}

test "a student who belongs between two sent pages with no page between them is late" {
  expect flowed("abc", "3:2 late:1", "1:a 2:c") == "1:a 2:c 3: late:b"
}

test "when the pages before a sent page or the book's end are full, the last names are late" {
  expect flowed("abcdefg", "1:2 3:2 late:2", "2:d") == "1:ab 2:d 3:ef late:cg"
}

test "the flow passes over a blank sent page" {
  expect flowed("abc", "1:1 3:2", "2:") == "1:a 2: 3:bc"
}

test "a student on the sent late page stays there, and doesn't bound the others" {
  expect flowed("abc", "1:3", "late:b") == "1:ac late:b"
}

test "a student with the same name as one on a sent page fits beside it" {
  expect flowed("Bb", "1:1", "2:B") == "1:b 2:B"
  expect flowed("Bb", "3:1", "2:b") == "2:b 3:B"
}

test "students with the same name go by id, whatever the roster's order" {
  expect flowed(each("Bb", "bB"), "1:2") == "1:Bb"
}

test "a late page that's full, missing or sent is refused" {
  expect flowed("abc", "1:1 late:1") fails NoRoom { places_needed: 2 }
  expect flowed("abc", "1:2") fails NoRoom { places_needed: 1 }
  expect flowed("abc", "1:1 late:5", "late:c") fails NoRoom { places_needed: 1 }
}

test "each section fills its own pages, which needn't be together" {
  expect flowed("ace/Y bdf/X g", "1:2/Y 2:2/X 3:1 4:2/Y 5:2/X 6:1/Z")
    == "1:ac/Y 2:bd/X 3:g 4:e/Y 5:f/X 6:/Z"
}

test "whoever can't fit in their section is late, in one order, though another section has room" {
  expect flowed("ace/Y bdf/X", "1:1/X 2:1/Y 3:9/Z 4:9 late:4") == "1:b/X 2:a/Y 3:/Z 4: late:cdef"
  expect flowed("ac/Y bd/X", "1:1/X 2:1/Y 3:9/Z late:1") fails NoRoom { places_needed: 2 }
}

test "a sent page bounds only the section in its file" {
  expect flowed("amz/X by/Y", "1:2/X 3:2/X 4:2/Y", "2:m/X") == "1:a/X 2:m/X 3:z/X 4:by/Y"
  expect flowed("amz/X by", "1:2 late:2", "2:m/X") == "1:by 2:m/X late:az"
}

test "a student who changes section stays on a sent page, and bounds its section" {
  expect flowed("az/X m/Y", "1:2/X 3:1/Y late:1", "2:m/X") == "1:a/X 2:m/X 3:/Y late:z"
}

type Letter = u8 where 'a' <= it <= 'l'
type Places = Int where 1 <= it <= 3
type Sheet = open(Places) | sent([Letter?; 2])

fn text_of(letters: [u8]) -> Text { letters.map(letter => "{Char(letter)}").join("") }

fn letters_on(sheet: Sheet) -> List<u8> {
  if sheet is :sent(letters) {
    letters.filter_map(letter => letter.map(present => u8(present)))
  } else {
    []
  }
}

// The sent pages here may be out of order, or repeat a student.
test "the layout matches a model that seats one student at a time" (
  sheets: [Sheet; 5],
  absent: [Letter; 3],
) {
  everyone = "abcdefghijkl".bytes.filter(letter => not absent.has(letter))
  var seated = sheets.map(sheet => letters_on(sheet)), late = List<u8>()
  for letter in everyone {
    if seated.any(page => page.has(letter)) { continue }
    seat = List.filled_by(sheets.size, at => at).find_where(at => {
      sheets[at] is :open(places)
        and seated[at].size < places
        and seated[..at].all(page => page.all(other => other < letter))
        and seated[at + 1..].all(page => page.all(other => other > letter))
    })

    if seat is some(at) { seated[at].push(letter) } else { late.push(letter) }
  }

  var grids = "late:12", sent_pages = "", expected = ""
  for at, sheet in sheets {
    page = "{at + 1}:{text_of(seated[at])} "
    expected.add(page)
    if sheet is :open(places) { grids.add(" {at + 1}:{places}") } else { sent_pages.add(page) }
  }

  expect flowed(text_of(everyone.reversed()), grids, sent_pages) == "{expected}late:{text_of(late)}"
}

// Four surnames among eight students, so that most books have ties. Each is spelled in two ways.
table Surname | plain: Str | fancy: Str {
  abel        | "Abel"     | "ÁBEL"
  deleon      | "Deleon"   | "de León"
  obrien      | "Obrien"   | "O’Brien"
  zane        | "Zane"     | "zane"
}

data Name { surname: Surname, is_fancy: Bool, is_zoe: Bool }

// The model's own order of names, which doesn't use the alphabet module.
fn Name.rank(self) -> Int { 2 * Int(@surname) + Int(@is_zoe) }

// As text, these are in order.
const ids: List<Text> = ["1", "10", "2", "9", "A", "B", "a", "b"]

type StudentIndex = Int where 0 <= it < 8

table Grade | section: Str {
  unnamed   | ""
  ninth     | "Grade 9"
  tenth     | "Grade 10"
}

data Student { index: StudentIndex, name: Name, grade: Grade }

fn Student.portrait(self, photo: Str) -> Portrait {
  Portrait {
    id: ids[@index],
    last_name: if @name.is_fancy { @name.surname.fancy } else { @name.surname.plain },
    first_name: if @name.is_zoe { "Zoe" } else { "Al" },
    photo,
    section: @grade.section,
  }
}

// A sent student's name needn't be the one that the roster has for them now.
type Leaf = unused | open(Places) | sent([Student?; 2])

fn Leaf.students(self) -> List<Student> {
  if self is :sent(students) { students.filter_map(student => student) } else { [] }
}

// The late page has no grade, and gives each student's.
fn page_of(places: Positive, grade: Grade?, students: [Student], photo: Str) -> Page {
  Page {
    section: grade?.section else "",
    grid: Grid { rows: 1, columns: places },
    portraits: students.map(student => if grade is none {
      student.portrait(photo)
    } else {
      Student { ..student, grade: :unnamed }.portrait(photo)
    }),
  }
}

// Returns the students on each numbered page, and then those on the late page.
fn model_seats(
  leaves: [Leaf],
  grades: [Grade],
  waiting: [Student],
) -> (List<List<Student>>, List<Student>) {
  var seated = leaves.map(leaf => leaf.students()), late = List<Student>()
  for student in waiting.sorted_by(student => (student.name.rank(), student.index)) {
    rank = student.name.rank()
    own = List.filled_by(leaves.size, at => at).filter(at => grades[at] == student.grade)
    seat = own.first_where(at => {
      leaves[at] is :open(places)
        and seated[at].size < places
        and own.all(page => page >= at or seated[page].all(other => other.name.rank() <= rank))
        and own.all(page => page <= at or seated[page].all(other => other.name.rank() >= rank))
    })

    if seat is some(at) { seated[at].push(student) } else { late.push(student) }
  }

  (seated, late)
}

test "the layout matches a model when names tie, or were corrected after their page was sent" (
  leaves: [Leaf; 5],
  late_leaf: Leaf,
  names: [Name?; 8],
  seed: Int,
) {
  expect_model(leaves, [:unnamed; 5], late_leaf, names, [:unnamed; 8], seed)
}

test "the layout matches a model in a book with sections" (
  leaves: [Leaf; 7],
  page_grades: [Grade; 7],
  late_leaf: Leaf,
  names: [Name?; 8],
  student_grades: [Grade; 8],
  seed: Int,
) {
  expect_model(leaves, page_grades, late_leaf, names, student_grades, seed)
}

fn expect_model(
  leaves: [Leaf],
  page_grades: [Grade],
  late_leaf: Leaf,
  names: [Name?; 8],
  student_grades: [Grade; 8],
  seed: Int,
) {
  var students = List
    .filled_by(8, index => index)
    .filter_map(index => Student { index, name: try names[index], grade: student_grades[index] })
  var rng = random.new(seed)
  rng.shuffle(edit students)
  rows = students
    .map(student => student.portrait("new.jpg"))
    .map(row => "{row.id},{row.last_name},{row.first_name},{row.photo},{row.section}\n")
  roster = inputs.parse_roster(sectioned_roster_header + rows.join(""))

  sent_students = leaves.flat_map(leaf => leaf.students()) + late_leaf.students()
  waiting = students.filter(student => not sent_students.any(sent => sent.index == student.index))
  (seated, late) = model_seats(leaves, page_grades, waiting)

  // Pages from 8 on would be in another order as text.
  var parts = List.filled_by(
    leaves.size,
    at => (PageName.numbered(at + 8), some(page_grades[at]), leaves[at], seated[at]),
  )
  parts.push((:late, none, late_leaf, late))
  rng.shuffle(edit parts)
  var grids: Grids = Map(), sent_pages: Book = Map(), expected: Book = Map()
  for (name, grade, leaf, on_page) in parts {
    section = grade?.section else ""
    match leaf {
      :unused => {}
      :open(places) => {
        grids[name] = Setup { grid: Grid { rows: 1, columns: places }, section }
        if on_page.size <= places { expected[name] = page_of(places, grade, on_page, "new.jpg") }
      }
      :sent(_) => {
        if rng.below(2) == 0 {
          grids[name] = Setup { grid: Grid { rows: 3, columns: 3 }, section }
        }

        sent_pages[name] = page_of(2, grade, leaf.students(), "old.jpg")
        expected[name] = sent_pages[name]
      }
    }
  }

  late_places = if late_leaf is :open(places) { places } else { 0 }
  if late.size > late_places {
    expect lay_out(roster, grids, sent_pages) fails NoRoom { places_needed: late.size }
    if sent_pages.has(:late) { return }

    // Doing as the refusal says is enough.
    expected[:late] = page_of(late.size, none, late, "new.jpg")
    grids[:late] = Setup { grid: expected[:late].grid }
  }

  expect lay_out(roster, grids, sent_pages) == expected
}

test "a student who was corrected after their page was sent stays, and bounds it by the old name" {
  roster = inputs.parse_roster(roster_csv("abdef") + "c,Young,,\n")
  expect sketch(lay_out(roster, grids_of("1:3 3:3 late:1"), book_of("2:c")))
    == "1:ab 2:c 3:def late:"
}
