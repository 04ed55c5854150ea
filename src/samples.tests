// A short notation for books in tests. Each student is one letter, which is both id and name.
import ./inputs { Grids, Roster }
import ./pages { Book, Grid, Page, PageName, Portrait, in_book_order }

pub fn portrait_of(letter: Char) -> Portrait {
  Portrait { id: "{letter}", last_name: "{letter}", first_name: "", photo: "" }
}

pub fn roster_csv(letters: Str) -> Text {
  "id,last_name,first_name,photo\n" + letters.chars.map(letter => "{letter},{letter},,\n").join("")
}

pub fn roster_of(letters: Str) -> Roster { inputs.parse_roster(roster_csv(letters)) }

// "1:3 late:2" is page 1 with three places, and the late page with two.
pub fn grids_csv(sketch: Str) -> Text {
  "page,rows,columns\n" + sketch.words().map(word => word.replace(":", ",1,") + "\n").join("")
}

pub fn grids_of(sketch: Str) -> Grids { inputs.parse_grids(grids_csv(sketch)) }

// "1:ab 2: overflow:c" is page 1 with a and b, an empty page 2, and c on the overflow page.
pub fn book_of(sketch: Str) -> Book {
  Map.of(sketch.words().list(), word => {
    (label, some(letters)) = word.cut(':') else panic("a page has a colon")
    name: PageName = PageName.parse(label) else :overflow
    portraits = letters.chars.map(letter => portrait_of(letter))
    (name, Page { grid: Grid { rows: 1, columns: max(portraits.size, 1) }, portraits })
  })
}

pub fn sketch_page(name: PageName, page: Page) -> Text {
  "{name.label()}:" + page.portraits.map(portrait => portrait.id).join("")
}

pub fn sketch(book: Book) -> Text {
  in_book_order(book.keys()).map(name => sketch_page(name, book[name])).join(" ")
}
