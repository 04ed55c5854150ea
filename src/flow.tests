import ./samples { book_of, grids_of, roster_of, sketch }

fn flowed(letters: Str, grids: Str, printed: Str = "") -> Text {
  sketch(lay_out(roster_of(letters), grids_of(grids), book_of(printed)))
}

test "students fill the pages in alphabetical order" {
  expect flowed("edcba", "10:3 2:2 11:1 late:1") == "2:ab 10:cde 11: late:"
  expect flowed("", "") == ""
}

test "a student who belongs in the middle of a printed page is late" {
  expect flowed("abcde", "1:2 2:2 3:2 late:1", "2:bd") == "1:a 2:bd 3:e late:c"
}

test "so is one who belongs between two printed pages with no page between them" {
  expect flowed("abc", "3:2 late:1", "1:a 2:c") == "1:a 2:c 3: late:b"
}

test "when the pages before a printed page or the book's end are full, the last names are late" {
  expect flowed("abcdefg", "1:2 3:2 late:2", "2:d") == "1:ab 2:d 3:ef late:cg"
}

test "the flow passes over a blank printed page" {
  expect flowed("abc", "1:1 3:2", "2:") == "1:a 2: 3:bc"
}

test "a student on the printed late page stays there, and doesn't bound the others" {
  expect flowed("abc", "1:3", "late:b") == "1:ac late:b"
}

test "a student with the same name as one on a printed page fits beside it" {
  expect flowed("Bb", "1:1", "2:B") == "1:b 2:B"
  expect flowed("Bb", "3:1", "2:b") == "2:b 3:B"
}

test "students with the same name go by id, whatever the roster's order" {
  expect flowed(each("Bb", "bB"), "1:2") == "1:Bb"
}

test "a late page that's full, missing or printed is refused" {
  expect flowed("abc", "1:1 late:1") fails NoRoom { places_needed: 2 }
  expect flowed("abc", "1:2") fails NoRoom { places_needed: 1 }
  expect flowed("abc", "1:1 late:5", "late:c") fails NoRoom { places_needed: 1 }
}

type Letter = u8 where 'a' <= it <= 'l'
type Places = Int where 1 <= it <= 3
type Sheet = open(Places) | printed([Letter?; 2])

fn text_of(letters: [u8]) -> Text { letters.map(letter => "{Char(letter)}").join("") }

fn letters_on(sheet: Sheet) -> List<u8> {
  if sheet is :printed(letters) {
    letters.filter_map(letter => letter.map(present => u8(present)))
  } else {
    []
  }
}

// The printed pages here may be out of order, or repeat a student.
test "matches a model that seats one student at a time" (sheets: [Sheet; 5], absent: [Letter; 3]) {
  everyone = "abcdefghijkl".bytes.filter(letter => not absent.has(letter))
  var seated = sheets.map(sheet => letters_on(sheet)), late = List<u8>()
  for letter in everyone {
    if seated.any(page => page.has(letter)) { continue }
    seat = List.filled_by(sheets.size, at => at).find_where(at => {
      sheets[at] is :open(places)
        and seated[at].size < places
        and seated[..at].all(page => page.all(other => other < letter))
        and seated[at + 1..].all(page => page.all(other => other > letter))
    })

    if seat is some(at) { seated[at].push(letter) } else { late.push(letter) }
  }

  var grids = "late:12", printed = "", expected = ""
  for at, sheet in sheets {
    page = "{at + 1}:{text_of(seated[at])} "
    expected.add(page)
    if sheet is :open(places) { grids.add(" {at + 1}:{places}") } else { printed.add(page) }
  }

  expect flowed(text_of(everyone.reversed()), grids, printed) == "{expected}late:{text_of(late)}"
}
