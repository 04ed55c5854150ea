// Reads the three files that the committee writes.
import csv
import unicode
import ./pages { Grid, PageName, Portrait, Positive, count_id }
import ./problem { Problem }

// Everyone who belongs in the book, in any order.
pub type Roster { pub readonly portraits: List<Portrait> }
  claim every id: Text { count_id(@portraits, id) <= 1 }

pub type Grids = Map<PageName, Grid>

data RosterRow { id: Text, last_name: Text, first_name: Text, photo: Text }
RosterRow is csv.Csv

data GridRow { page: Text, rows: Positive, columns: Positive }
GridRow is csv.Csv

pub fn parse_roster(text: Str) -> Roster {
  file = "roster.csv"
  var portraits = List<Portrait>(), ids = Set<Text>()
  for (line, row) in read_rows<RosterRow>(file, text) {
    invariant every id: Text {
      count_id(portraits, id) == if ids.has(id) { 1 } else { 0 }
    }

    portrait = Portrait {
      id: unicode.trim(row.id),
      last_name: unicode.trim(row.last_name),
      first_name: unicode.trim(row.first_name),
      photo: row.photo,
    }

    if portrait.id.is_empty() { fail on_line(file, line, "the id is blank") }
    if portrait.last_name.is_empty() { fail on_line(file, line, "the last name is blank") }
    if not ids.add(portrait.id) { fail on_line(file, line, "id {portrait.id} is used twice") }
    portraits.push(portrait)
  }

  Roster { portraits }
}

pub fn parse_grids(text: Str) -> Grids {
  file = "grids.csv"
  var grids: Grids = Map()
  for (line, row) in read_rows<GridRow>(file, text) {
    name = PageName.parse(row.page) else fail on_line(file, line, not_a_page)
    if grids.has(name) { fail on_line(file, line, "{name.title()} is listed twice") }
    if row.rows.checked_mul(row.columns) is none {
      fail on_line(file, line, "the grid is too large")
    }

    grids[name] = Grid { rows: row.rows, columns: row.columns }
  }

  grids
}

// A line that isn't understood is an error, since it may have been meant to protect a page.
pub fn parse_sent(text: Str) -> Set<PageName> {
  var sent = Set<PageName>()
  for index, line in text.trim_prefix(byte_order_mark).lines() {
    (entry, comment) = line.cut('#')
    if comment is some(remark) and has_line_break(remark.trim_end()) {
      fail on_line("sent.txt", index + 1, "save the file with Unix or Windows line endings")
    }

    if entry.is_blank() { continue }
    sent.add(PageName.parse(entry.trim()) else fail on_line("sent.txt", index + 1, not_a_page))
  }

  sent
}

// An editor shows these as the end of a line, so what follows one doesn't look like a comment.
fn has_line_break(text: Str) -> Bool {
  text.chars.any(char => char is '\r' | '\u{b}' | '\u{c}' | '\u{85}' | '\u{2028}' | '\u{2029}')
}

const byte_order_mark = "\u{feff}"
const not_a_page = "expected a page number or the word late"

fn on_line(file: Str, line: Int, message: Str) -> Problem {
  Problem { message: "{file}: line {line}: {message}" }
}

// Returns each row with its line number. Spreadsheets export rows of empty cells, which are
// skipped.
fn read_rows<Row: csv.Csv + Owned>(file: Str, text: Str) -> List<(Int, Row)> {
  var rows = List<(Int, Row)>()
  {
    var reader = csv.named_reader(text, ',')
    reader.rename_columns(name => name.trim().lower_ascii().replace(" ", "_"))

    // Without this, a file that had lost its contents would pass for a list with nobody on it.
    if csv.column_names<Row>().first_where(name => not reader.names.has(name)) is some(missing) {
      fail Problem { message: "{file}: the first line has no column called {missing}" }
    }

    while reader.next() {
      if reader.row.all(cell => cell.is_blank()) { continue }
      rows.push((reader.line, reader.decode<Row>(csv.RecordOptions { trim_cells: true })))
    }
  } catch e {
    match e {
      Problem(problem) => fail problem
      csv.ParseError(failure) => fail on_line(file, failure.line, "{failure.kind.message()}")
      csv.RecordError(failure) =>
        fail on_line(file, failure.line, "{failure.column} {failure.message}")
    }
  }

  rows
}
