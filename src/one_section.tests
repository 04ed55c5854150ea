import ./problem { Problem }
import ./samples { book_of, grids_of, sectioned_roster_csv, sketch }

fn roster_of(letters: Str) -> Roster { inputs.parse_roster(sectioned_roster_csv(letters)) }

// `late` has the students on the late page, written as a roster is.
fn with_late(numbered: Str, late: Str) -> Book {
  var book = book_of(numbered)
  book[:late] = Page {
    grid: pages.Grid { rows: 1, columns: 9 },
    portraits: roster_of(late).portraits,
  }

  book
}

// Lays out section X.
fn laid_out(letters: Str, grids: Str, current: Book, sent: Str = "") -> Book {
  names = inputs.parse_sent(sent).keys()
  printed = Map.of(names, name => (name, current[name]))
  lay_out("X", roster_of(letters), grids_of(grids), printed, current)
}

test "the section's pages are made, rewritten and removed, and no others are" {
  current = book_of("1:b/X 2:c/X 4:mn/Y 5:o/Y")
  expect sketch(laid_out("abc/X kmo/Y z", "1:2/X 3:2/X 4:9/Y 6:1/Y 7:1", current))
    == "1:ab/X 3:c/X 4:mn/Y 5:o/Y"
}

test "a page counts by its line, and by its file only if it has no line" {
  expect sketch(laid_out("a/X", "1:1/Y 2:1/X", book_of("1:/X 2:/Y 3:/X 4:/Y"))) == "1:/X 2:a/X 4:/Y"
}

test "sent pages stay, and bound the section as ever" {
  current = book_of("2:bd/X 4:m/Y")
  expect sketch(laid_out("abcde/X", "1:2/X 3:2/X late:1", current, "2\n4"))
    == "1:a/X 2:bd/X 3:e/X 4:m/Y late:c"
}

test "the late page keeps the others as they are, in one order with the section's own" {
  book = laid_out("ace/X b/Y", "1:1/X 2:9/Y late:5", with_late("", "db/Y af/X"))
  expect book[:late] == Page {
    grid: grids_of("late:5")[:late].grid,
    portraits: roster_of("b/Y c/X d/Y e/X").portraits,
  }
}

test "on the late page, the roster says whose student someone is" {
  book = laid_out("ac/X b/Y", "1:1/X 2:9/Y late:2", with_late("", "b/X ac/Y"))
  expect sketch(book) == "1:a/X late:bc" and book[:late].portraits == roster_of("bc/X").portraits
}

test "the late page is made blank or removed, as its line says" {
  expect sketch(laid_out("a/X", "1:1/X late:1", book_of(""))) == "1:a/X late:"
  expect sketch(laid_out("a/X", "1:1/X", with_late("", "a/X"))) == "1:a/X"
}

test "a refusal counts the others who are on the late page, and not those who are still to come" {
  current = with_late("", "m/Y")
  expect laid_out("abc/X", each("1:1/X", "1:1/X late:1", "1:1/X late:2"), current) fails NoRoom {
    places_needed: 3,
  }

  expect laid_out("a/X", "1:1/X", current) fails NoRoom { places_needed: 1 }
  expect sketch(laid_out("ab/X klmno/Y", "1:1/X 2:1/Y late:2", current)) == "1:a/X late:bm"
}

test "a late page that was sent stays as it is, and only this section's need for it is refused" {
  current = with_late("", "zm/Y c/X")
  expect laid_out("a/X kl/Y", "1:1/X 2:1/Y late:1", current, "late")[:late] == current[:late]
  expect laid_out("ab/X", "1:1/X late:9", current, "late") fails NoRoom { places_needed: 1 }
}

test "a section that no numbered page has is refused" {
  expect laid_out("", "1:1/Y 2:1/x late:1", book_of(each("", "1:/X"))) fails Problem {
    message: `no page is in section "X"`,
  }

  expect laid_out("", "1:1/Y", with_late("", "a/X"), "late") fails Problem { .. }
}

test "a section that's being dropped is accepted until nothing is left of it" {
  current = with_late(each("1:a/X 2:m/Y", "2:m/Y"), "b/X n/Y")
  expect sketch(laid_out("mn/Y", "2:1/Y late:1", current)) == "2:m/Y late:n"
}
