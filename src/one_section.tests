import ./samples { book_of, grids_of, roster_of, sketch, times_shown }

// `late` has the students on the late page, written as a roster is.
fn with_late(numbered: Str, late: Str) -> Book {
  var book = book_of(numbered)
  book[:late] = Page {
    grid: pages.Grid { rows: 1, columns: 9 },
    portraits: roster_of(late).portraits,
  }

  book
}

// Lays out section X.
fn laid_out(letters: Str, grids: Str, current: Book, sent_list: Str = "") -> Book {
  names = inputs.parse_sent(sent_list).keys()
  sent_pages = Map.of(names, name => (name, current[name]))
  lay_out("X", roster_of(letters), grids_of(grids), sent_pages, current)
}

test "the section's pages are made, rewritten and removed, and no others are" {
  current = book_of("1:b/X 2:c/X 4:mn/Y 5:o/Y")
  expect sketch(laid_out("abc/X kmo/Y z", "1:2/X 3:2/X 4:9/Y 6:1/Y 7:1", current))
    == "1:ab/X 3:c/X 4:mn/Y 5:o/Y"
}

test "a page counts by its line, and by its file only if it has no line" {
  expect sketch(laid_out("a/X", "1:1/Y 2:1/X", book_of("1:/X 2:/Y 3:/X 4:/Y"))) == "1:/X 2:a/X 4:/Y"
}

test "sent pages stay, and bound the section as ever" {
  current = book_of("2:bd/X 4:m/Y")
  expect sketch(laid_out("abcde/X", "1:2/X 3:2/X late:1", current, "2\n4"))
    == "1:a/X 2:bd/X 3:e/X 4:m/Y late:c"
}

test "the late page keeps the others as they are, in one order with the section's own" {
  book = laid_out("ace/X b/Y", "1:1/X 2:9/Y late:5", with_late("", "db/Y af/X"))
  expect book[:late] == Page {
    grid: grids_of("late:5")[:late].grid,
    portraits: roster_of("b/Y c/X d/Y e/X").portraits,
  }
}

test "on the late page, the roster says whose student someone is" {
  book = laid_out("ac/X b/Y", "1:1/X 2:9/Y late:2", with_late("", "b/X ac/Y"))
  expect sketch(book) == "1:a/X late:bc" and book[:late].portraits == roster_of("bc/X").portraits
}

test "the late page is made blank or removed, as its line says" {
  expect sketch(laid_out("a/X", "1:1/X late:1", book_of(""))) == "1:a/X late:"
  expect sketch(laid_out("a/X", "1:1/X", with_late("", "a/X"))) == "1:a/X"
}

test "a refusal counts the others who are on the late page, and not those who are still to come" {
  current = with_late("", "m/Y")
  expect laid_out("abc/X", each("1:1/X", "1:1/X late:1", "1:1/X late:2"), current) fails NoRoom {
    places_needed: 3,
  }

  expect laid_out("a/X", "1:1/X", current) fails NoRoom { places_needed: 1 }
  expect sketch(laid_out("ab/X klmno/Y", "1:1/X 2:1/Y late:2", current)) == "1:a/X late:bm"
}

test "a late page that was sent stays as it is, and only this section's need for it is refused" {
  current = with_late("", "zm/Y c/X")
  expect laid_out("a/X kl/Y", "1:1/X 2:1/Y late:1", current, "late")[:late] == current[:late]
  expect laid_out("ab/X", "1:1/X late:9", current, "late") fails NoRoom { places_needed: 1 }
}

test "a section that no numbered page has is refused" {
  expect laid_out("", "1:1/Y 2:1/x late:1", book_of(each("", "1:/X"))) fails Problem {
    message: `no page is in section "X"`,
  }

  expect laid_out("", "1:1/Y", with_late("", "a/X"), "late") fails Problem { .. }
}

test "a section that's being dropped is accepted until nothing is left of it" {
  current = with_late(each("1:a/X 2:m/Y", "2:m/Y"), "b/X n/Y")
  expect sketch(laid_out("mn/Y", "2:1/Y late:1", current)) == "2:m/Y late:n"
}

fn refusal(reason: Str) -> Text { "{reason}, so run arrange without --section" }

test "nobody is taken off their only page, whether they or the page changed section" {
  (grids, current) = each(
    ("1:2/X 2:2/Y", "1:ab/X 2:/Y"),
    ("2:2/Y 3:2/X", "1:ab/X 2:/Y"),
    ("1:2/X 2:2/Y", "1:b/Y 2:/Y"),
    ("1:2/X 2:2/Y", "1:a/X 2:/Y overflow:b"),
  )
  expect laid_out("a/X b/Y", grids, book_of(current)) fails Problem {
    message: refusal(`b (b) would be on no page until section "Y" is arranged`),
  }
}

test "nobody is left on another section's page as well as their own" {
  expect laid_out(
    "ab/X",
    "1:2/X 2:2/Y",
    book_of(each("1:a/X 2:b/Y", "1:ab/X 2:b/Y", "1:a/X 2:b/X")),
  ) fails Problem {
    message: refusal(`b (b) would be on two pages, since page 2 is in section "Y"`),
  }
}

test "a move that harms nobody doesn't hold the section up" {
  grids = "1:2/X 2:2/Y 3:2/Z"
  expect sketch(laid_out("a/X b/Y", grids, book_of("1:ab/X 2:b/Y overflow:abz"))) == "1:a/X 2:b/Y"
  expect sketch(laid_out("ab/X", grids, book_of("2:b/Y"), "2")) == "1:a/X 2:b/Y"
  expect sketch(laid_out("a/X b/Y", grids, book_of("4:b/X"), "4")) == "1:a/X 4:b/X"
  expect sketch(laid_out("a/X b/Z", grids, book_of("2:b/Y"))) == "1:a/X 2:b/Y"
}

// Any book at all, such as a kill and further edits might leave. Student n is the nth letter.
type Student = Int where 0 <= it < 6
type Places = Int where 1 <= it <= 3

table Grade | section: Str {
  ours      | "X"
  theirs    | "Y"
}

data Line { places: Places, grade: Grade }
data Sheet { students: [Student?; 2], grade: Grade, is_sent: Bool }

fn Sheet.page(self, name: PageName) -> Page {
  Page {
    section: if name is :numbered(_) { @grade.section } else { "" },
    grid: pages.Grid { rows: 2, columns: 1 },
    portraits: @students.filter_map(student => Portrait {
      ..samples.portrait_of(letter_of(try student)),
      photo: "old.jpg",
      section: if name == :late { @grade.section } else { "" },
    }),
  }
}

fn letter_of(student: Int) -> Char { "abcdef".char_list()[student] }

// What a run of section X should leave on the numbered pages, and who should be on the open late
// page. X's share is taken from a plain run whose late page has room, and the rest from `current`.
fn model(roster: Roster, grids: Grids, sent_pages: Book, current: Book) -> (Book, List<Portrait>) {
  var roomy = copy grids
  roomy[:late] = grids_of("late:9")[:late]
  var sent_numbered = copy sent_pages
  late_ids = pages.ids_of(saved_portraits(sent_pages, :late))
  _ = sent_numbered.swap_remove(:late)
  unsent = roster.portraits.filter(student => not late_ids.has(student.id))
  plain = flow.lay_out(
    roster_of(unsent.map(student => "{student.id}/{student.section}").join(" ")),
    roomy,
    sent_numbered,
  )

  var book: Book = Map()
  for number in 1..=4 {
    name = PageName.numbered(number)
    section = if grids.has(name) { grids[name].section } else { current.get(name)?.section else "" }
    if (if section == "X" { plain } else { current }).get(name) is some(page) { book[name] = page }
  }

  var late = plain[:late].portraits.filter(student => student.section == "X")
  for shown in saved_portraits(current, :late) {
    student = roster.portraits.first_where(student => student.id == shown.id) else shown
    if student.section != "X" and not sent_pages.has(:late) { late.push(shown) }
  }

  (book, late.sorted_by(student => student.id[..]))
}

test "a section matches a model, and is refused just when that doesn't fit or harms someone" (
  grades: [Grade?; 6],
  lines: [Line?; 3],
  late_places: Places?,
  sheets: [Sheet?; 6],
) {
  var letters = "", setups = "4:1/X", current: Book = Map(), sent_pages: Book = Map()
  for student, grade in grades {
    if grade is some(own) { letters.add(" {letter_of(student)}/{own.section}") }
  }

  for at, name in [
    PageName.numbered(1),
    :numbered(2),
    :numbered(3),
    :numbered(4),
    :late,
    :overflow,
  ] {
    sheet = sheets[at]
    if sheet is some(file) { current[name] = file.page(name) }
    if sheet?.is_sent == true and name != :overflow and at != 3 {
      sent_pages[name] = current[name]
    } else if at < 3 and lines[at] is some(line) {
      setups.add(" {at + 1}:{line.places}/{line.grade.section}")
    }
  }

  if late_places is some(places) { setups.add(" late:{places}") }
  (roster, grids) = (roster_of(letters), grids_of(setups))
  var (expected, late) = model(roster, grids, sent_pages, current)
  if late.size > if sent_pages.has(:late) { 0 } else { late_places else 0 } {
    expect lay_out("X", roster, grids, sent_pages, current) fails NoRoom {
      places_needed: late.size,
    }

    return
  }

  if sent_pages.get(:late) is some(page) {
    expected[:late] = page
  } else if grids.get(:late) is some(setup) {
    expected[:late] = Page { grid: setup.grid, portraits: late }
  }

  is_harmful = roster.portraits.any(student => {
    times = times_shown(expected, student.id)
    (times == 0 and times_shown(current, student.id) > 0)
      or (student.section == "X" and times != max(times_shown(sent_pages, student.id), 1))
  })

  if is_harmful {
    expect lay_out("X", roster, grids, sent_pages, current) fails Problem { .. }
  } else {
    expect lay_out("X", roster, grids, sent_pages, current) == expected
  }
}
