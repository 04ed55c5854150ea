// Reads the three files that the committee writes, and adds to the sent list.
import csv
import unicode
import ./pages { Grid, PageName, Portrait, Positive, Section, count_id, is_label }
import ./problem { Problem }

part proofs/sent_list

// Everyone who belongs in the book, in any order.
pub type Roster { pub readonly portraits: List<Portrait> }
  claim every id: Text { count_id(@portraits, id) <= 1 }

pub fn Roster.only(self, section: Section) -> Roster {
  Roster { portraits: @portraits.filter(student => student.section == section) }
}

// What a page's line in grids.csv says about it.
pub data Setup { grid: Grid, section: Section = "" }

pub type Grids = Map<PageName, Setup>

data RosterRow { id: Text, last_name: Text, first_name: Text, photo: Text, section: Text = "" }
RosterRow is csv.Csv

data GridRow { page: Text, rows: Positive, columns: Positive, section: Text = "" }
GridRow is csv.Csv

// No row runs on into the next line, where it could take in another.
spec fn has_one_line_rows(text: [u8]) -> Bool {
  every row in csv.table_of(text, ',') {
    every cell in row { not cell.has('\n') and not cell.has('\r') }
  }
}

pub fn parse_roster(text: Str) -> Roster {
  claim if succeeds { has_one_line_rows(csv.without_bom(text, true)) }

  file = "roster.csv"
  var portraits = List<Portrait>(), ids = Set<Text>()
  for (line, row) in read_rows<RosterRow>(file, text) {
    invariant every id: Text {
      count_id(portraits, id) == if ids.has(id) { 1 } else { 0 }
    }

    portrait = Portrait {
      id: unicode.trim(row.id),
      last_name: unicode.trim(row.last_name),
      first_name: unicode.trim(row.first_name),
      photo: row.photo,
      section: unicode.trim(row.section),
    }

    if portrait.id.is_empty() { fail on_line(file, line, "the id is blank") }
    if portrait.last_name.is_empty() { fail on_line(file, line, "the last name is blank") }
    if not ids.add(portrait.id) { fail on_line(file, line, "id {portrait.id} is used twice") }
    portraits.push(portrait)
  }

  Roster { portraits }
}

pub fn parse_grids(text: Str) -> Grids {
  claim if succeeds { has_one_line_rows(csv.without_bom(text, true)) }
  claim if succeeds and result.get(:late) is some(setup) { setup.section.is_empty() }

  file = "grids.csv"
  var grids: Grids = Map()
  for (line, row) in read_rows<GridRow>(file, text) {
    name = PageName.parse(row.page) else fail on_line(file, line, not_a_page)
    if grids.has(name) { fail on_line(file, line, "{name.title()} is listed twice") }
    if row.rows.checked_mul(row.columns) is none {
      fail on_line(file, line, "the grid is too large")
    }

    section = unicode.trim(row.section)
    if name == :late and not section.is_empty() {
      fail on_line(file, line, "the late page is for every section, so leave its section blank")
    }

    grids[name] = Setup { grid: Grid { rows: row.rows, columns: row.columns }, section }
  }

  grids
}

// What a line of the sent list has before any comment.
pub spec fn entry_on(line: [u8]) -> [u8] { line.cut('#').0 }

pub spec fn lists(line: [u8], name: PageName) -> Bool { is_label(entry_on(line).trim(), name) }

pub spec fn is_listed(text: Str, name: PageName) -> Bool {
  any line in text.lines() { lists(line, name) }
}

// A line that isn't understood is an error, since it may have been meant to protect a page.
pub fn parse_sent(text: Str) -> Set<PageName> {
  // The answer has just the pages that are listed.
  claim if succeeds {
    every name: PageName { result.has(name) == is_listed(text, name) }
  }

  // No line is passed over, unless it's blank or a comment.
  claim if succeeds {
    every line in text.lines() {
      is_blank(entry_on(line)) or any name: PageName { lists(line, name) }
    }
  }

  lines = text.lines()
  var sent_list = Set<PageName>()
  for index, line in lines {
    invariant every name: PageName {
      sent_list.has(name) == any done in lines[..index] { lists(done, name) }
    }

    invariant every done in lines[..index] {
      is_blank(entry_on(done)) or any name: PageName { lists(done, name) }
    }

    (entry, comment) = line.cut('#')
    if comment is some(remark) and has_line_break(remark.trim_end()) {
      fail on_line("sent.txt", index + 1, "save the file with Unix or Windows line endings")
    }

    if PageName.parse(entry.trim()) is some(name) {
      sent_list.add(name)
    } else if not entry.is_blank() {
      fail on_line("sent.txt", index + 1, not_a_page)
    }
  }

  sent_list
}

// Returns the sent list with a line for each of these pages at its end.
pub fn add_to_sent(text: Str, names: [PageName]) -> Text {
  proved require not names.has(:overflow)

  // All that was there is kept, and no page is lost in a comment or joined to another.
  claim result.starts_with(text)
  claim every name: PageName {
    is_listed(result, name) == (is_listed(text, name) or names.has(name))
  }

  var list = Text(text)
  for added in names {
    spec unended = list
    if not list.is_empty() and not list.ends_with("\n") { list.push('\n') }
    spec ended = list
    list.add("{added.label()}\n")
    prove every name: PageName {
      is_listed(list, name) == (is_listed(unended, name) or name == added)
    } by {
      ending_lists_nothing(unended, ended, name)
      line_lists_its_page(ended, added, list, name)
    }
  }

  list
}

spec fn is_blank(text: [u8]) -> Bool {
  every char in utf8_chars(text) { is_blank_char(char) }
}

// An editor shows these as the end of a line, so what follows one doesn't look like a comment.
fn has_line_break(text: Str) -> Bool {
  text.chars.any(char => char is '\r' | '\u{b}' | '\u{c}' | '\u{85}' | '\u{2028}' | '\u{2029}')
}

const not_a_page = "expected a page number or the word late"

fn on_line(file: Str, line: Int, message: Str) -> Problem {
  Problem { message: "{file}: line {line}: {message}" }
}

// Returns each row with its line number. Spreadsheets export rows of empty cells, which are
// skipped.
fn read_rows<Row: csv.Csv + Owned>(file: Str, text: Str) -> List<(Int, Row)> {
  claim if succeeds { has_one_line_rows(csv.without_bom(text, true)) }

  var rows = List<(Int, Row)>()
  {
    // The header is held to one line like any other row, before it's taken for the columns' names.
    var heading = csv.reader(text, ',')
    _ = next_row(edit heading, file)

    var reader = csv.named_reader(text, ',')
    reader.rename_columns(name => name.trim().lower_ascii().replace(" ", "_"))

    // Without this, a file that had lost its contents would pass for a list with nobody on it.
    required = csv.column_names<Row>().filter(name => name != "section")
    if required.first_where(name => not reader.names.has(name)) is some(missing) {
      fail Problem { message: "{file}: the first line has no column called {missing}" }
    }

    while next_row(edit reader, file) {
      invariant not reader.is_exact() and reader.separator_byte() == ','
      invariant if has_one_line_rows(reader.remaining()) {
        has_one_line_rows(csv.without_bom(text, true))
      }

      if reader.row.all(cell => cell.is_blank()) { continue }
      options = csv.RecordOptions { allow_missing: ["section"], trim_cells: true }
      rows.push((reader.line, reader.decode<Row>(options)))
    }
  } catch e {
    match e {
      Problem(problem) => fail problem
      csv.ParseError(failure) => fail on_line(file, failure.line, "{failure.kind.message()}")
      csv.RecordError(failure) =>
        fail on_line(file, failure.line, "{failure.column} {failure.message}")
    }
  }

  rows
}

// CSV lets a quoted cell hold line breaks, so two stray quotes would make one cell of all the rows
// between them.
fn next_row(edit reader: csv.Reader, file: Str) -> Bool {
  has_row = reader.next() catch e {
    // The mistake is then where the row began, and not where it stopped making sense.
    refuse_line_breaks(reader, file)
    fail e
  }

  refuse_line_breaks(reader, file)
  has_row
}

fn refuse_line_breaks(reader: csv.Reader, file: Str) {
  if reader.row.any(cell => cell.has('\n') or cell.has('\r')) {
    fail on_line(file, reader.line, "a cell holds a line break, so look for a stray quote")
  }
}
