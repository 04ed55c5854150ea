// A short notation for books in tests. Each student is one letter, which is both id and name.
import ./inputs { Grids, Roster }
import ./pages { Book, Grid, Page, PageName, Portrait, in_book_order }

pub fn portrait_of(letter: Char) -> Portrait {
  Portrait { id: "{letter}", last_name: "{letter}", first_name: "", photo: "" }
}

pub const roster_header: Text = "id,last_name,first_name,photo\n"
pub const sectioned_roster_header: Text = "id,last_name,first_name,photo,section\n"

// "ab/X c" is a and b in section X, and c in the unnamed section. Like the grids below, the file
// only has a column for sections if the sketch names one.
pub fn roster_csv(sketch: Str) -> Text {
  has_sections = sketch.has('/')
  var text = if has_sections { sectioned_roster_header } else { roster_header }
  for word in sketch.words() {
    (letters, section) = word.cut('/')
    ending = if has_sections { ",{section else ""}\n" } else { "\n" }
    for letter in letters.chars { text.add("{letter},{letter},,{ending}") }
  }

  text
}

pub fn roster_of(sketch: Str) -> Roster { inputs.parse_roster(roster_csv(sketch)) }

// "1:3/X late:2" is page 1 with three places for section X, and the late page with two places.
pub fn grids_csv(sketch: Str) -> Text {
  has_sections = sketch.has('/')
  var text = if has_sections { "page,rows,columns,section\n" } else { "page,rows,columns\n" }
  for word in sketch.words() {
    (page, section) = word.cut('/')
    text.add(page.replace(":", ",1,") + if has_sections { ",{section else ""}\n" } else { "\n" })
  }

  text
}

pub fn grids_of(sketch: Str) -> Grids { inputs.parse_grids(grids_csv(sketch)) }

// "1:ab/X 2: overflow:c" is page 1 of section X with a and b, an empty page 2, and c on the
// overflow page.
pub fn book_of(sketch: Str) -> Book {
  Map.of(sketch.words().list(), word => {
    (page, section) = word.cut('/')
    (label, some(letters)) = page.cut(':') else panic("a page has a colon")
    name: PageName = PageName.parse(label) else :overflow
    portraits = letters.chars.map(letter => portrait_of(letter))
    grid = Grid { rows: 1, columns: max(portraits.size, 1) }
    (name, Page { section: section else "", grid, portraits })
  })
}

pub fn sketch_page(name: PageName, page: Page) -> Text {
  section = if page.section.is_empty() { "" } else { "/{page.section}" }
  "{name.label()}:" + page.portraits.map(portrait => portrait.id).join("") + section
}

pub fn sketch(book: Book) -> Text {
  in_book_order(book.keys()).map(name => sketch_page(name, book[name])).join(" ")
}

pub fn times_shown(book: Book, id: Text) -> Int {
  book.values().sum(page => page.portraits.count(portrait => portrait.id == id))
}
