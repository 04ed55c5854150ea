import ./samples { roster_header }

fn refusal<T>(parse: fn() -> T fails Problem) -> Text {
  _ = parse() catch e { return e.message }
  "accepted"
}

test "a roster is read as a spreadsheet exports it" {
  text = "\u{feff}Photo,Grade,First Name,Last Name,ID\r\nk.jpg,9, Max ,\"King, Jr.\",007\r\n,,,,\r\n,9,,Sukarno,8\r\n"
  expect parse_roster(text).portraits == [
    Portrait { id: "007", last_name: "King, Jr.", first_name: "Max", photo: "k.jpg" },
    Portrait { id: "8", last_name: "Sukarno", first_name: "", photo: "" },
  ]
}

test "a mistake in the roster is refused, with its line" {
  expect refusal(() => parse_roster(roster_header + "1,Ito,Ann,\n 1,Bell,Jo,\n"))
    == "roster.csv: line 3: id 1 is used twice"
  expect refusal(() => parse_roster(roster_header + ",Ito,Ann,\n"))
    == "roster.csv: line 2: the id is blank"
  expect refusal(() => parse_roster(roster_header + "1,,Ann,\n"))
    == "roster.csv: line 2: the last name is blank"
  expect refusal(() => parse_roster(roster_header + "1,Ito\n")).starts_with("roster.csv: line 2: ")
}

test "an empty file isn't taken for an empty roster" {
  expect refusal(() => parse_roster(each("", "1,Ito,Ann,1.jpg\n")))
    == "roster.csv: the first line has no column called id"
}

const line_break_in_cell = "a cell holds a line break, so look for a stray quote"

test "two stray quotes don't swallow the rows between them" {
  rows = "103,Cho,\"Min,103.jpg\n104,de la Cruz,Leo,104.jpg\n106,Haddad,Omar\",106.jpg\n"
  expect refusal(() => parse_roster(roster_header + "101,Abara,Chidi,101.jpg\n" + rows))
    == "roster.csv: line 3: {line_break_in_cell}"
}

test "ditto marks in an ignored column don't swallow a row" {
  roster = "id,last_name,first_name,photo,notes\n1,Abara,Chidi,1.jpg,retake\n"
    + "2,Bell,Jo,2.jpg,\"\n3,Cho,Min,3.jpg,\"\n4,Dean,Al,4.jpg,\n"
  expect refusal(() => parse_roster(roster)) == "roster.csv: line 3: {line_break_in_cell}"
  expect refusal(() => parse_grids("page,rows,columns,notes\n1,1,2,\"\n2,1,2,\"\n"))
    == "grids.csv: line 2: {line_break_in_cell}"
}

test "a line break in any cell is refused, with the line where its row begins" {
  cell = "\"{each("", "x")}{each("\n", "\r", "\r\n")}\""
  expect refusal(() => parse_roster("\n\nid,last_name,first_name,photo,{cell}{each("", "x")}\n"))
    == "roster.csv: line 3: {line_break_in_cell}"

  // The row may be otherwise blank, too short, or not even CSV.
  row = each("2,Ito,{cell},", ",,,{cell}", "2,{cell}", "2,Ito,{cell}x,", "2,{cell},\"Ann,")
  expect refusal(() => parse_roster(roster_header + "1,Bell,Jo,\n\n{row}\n3,Cho,Min,\n"))
    == "roster.csv: line 4: {line_break_in_cell}"
}

test "each page has a grid of its own" {
  expect parse_grids("page,rows,columns\n12, 5, 4\nLate,1,3\n") == Map.of_pairs([
    (PageName.numbered(12), Setup { grid: Grid { rows: 5, columns: 4 } }),
    (PageName.late, Setup { grid: Grid { rows: 1, columns: 3 } }),
  ])
}

test "a mistake in the grids is refused, with its line" {
  row = each(
    "0,1,1",
    "overflow,1,1",
    "2,0,1",
    "2,1,-1",
    "2,x,1",
    "01,1,1",
    "2,4000000000,4000000000",
  )
  expect refusal(() => parse_grids("page,rows,columns\n1,1,1\n{row}\n"))
    .starts_with("grids.csv: line 3")
}

test "a section is trimmed as a name is, and otherwise kept as it was typed" {
  (cell, section) = each(
    ("Grade 9", "Grade 9"),
    ("\u{a0} grade  9\t", "grade  9"),
    ("\"Year 9, Élan\"", "Year 9, Élan"),
    ("", ""),
    (" \u{a0}", ""),
  )
  heading = each("section", " Section ")
  roster = parse_roster("{heading},{roster_header}{cell},1,Ito,Ann,\n")
  expect roster.portraits.map(portrait => portrait.section) == [section]
  expect parse_grids("page,rows,columns,{heading}\n1,1,1,{cell}\n")[:numbered(1)].section == section
}

test "the late page's line can't name a section" {
  grids = "page,rows,columns,section\n1,1,1,Grade 9\nLate,1,1,"
  expect refusal(() => parse_grids(grids + "Grade 9\n"))
    == "grids.csv: line 3: the late page is for every section, so leave its section blank"
  expect parse_grids(grids + " \u{a0}\n")[:late].section == ""
}

test "the sent list has a page on each line" {
  expect parse_sent("\u{feff}# January\r\n3\r\n\r\n late # by courier\r\n3")
    == Set.of([PageName.numbered(3), PageName.late])
  expect parse_sent("").is_empty()
}

test "a line of the sent list that isn't a page is refused" {
  expect refusal(
    () => parse_sent("1\n" + each("3-5", "3,4", "0", "overflow", "99999999999999999999"))
  ) == "sent.txt: line 2: expected a page number or the word late"
}

test "a comment can't hide the pages after it in a list with other line endings" {
  ending = each("\r", "\u{b}", "\u{c}", "\u{85}", "\u{2028}", "\u{2029}")
  expect refusal(() => parse_sent("1\n{each("", "2 ")}# January{ending}3{ending}"))
    == "sent.txt: line 2: save the file with Unix or Windows line endings"
}

table Spacing | text: Str {
  tight       | ""
  spaces      | "  "
  tab         | "\t"
}

// Some comments look like pages.
table Comment | text: Str {
  absent      | ""
  empty       | "#"
  words       | "# by courier, on 3/1 # signed for by Zoë"
  number      | "#7"
  late        | "# late"
}

type Capitals = Int where 0 <= it <= 4
type Entry = blank | number(Positive, zeros: Bool) | late(Capitals)
data SentLine { entry: Entry, before: Spacing, after: Spacing, comment: Comment, has_cr: Bool }

fn SentLine.page(self) -> PageName? {
  match @entry {
    :blank => none
    :number(number, _) => :numbered(number)
    :late(_) => :late
  }
}

fn SentLine.text(self) -> Text {
  entry = match @entry {
    :blank => ""
    :number(number, zeros) => "{if zeros { "00" } else { "" }}{number}"
    :late(capitals) => "late"[..capitals].upper_ascii() + "late"[capitals..]
  }

  "{@before.text}{entry}{@after.text}{@comment.text}{if @has_cr { "\r" } else { "" }}"
}

fn sent_text(lines: [SentLine]) -> Text { lines.map(line => line.text()).join("\n") }

test "the sent list gives just the pages on it, however they're typed" (
  lines: List<SentLine>,
  has_mark: Bool,
  has_last_ending: Bool,
) {
  mark = if has_mark { "\u{feff}" } else { "" }
  text = mark + sent_text(lines) + if has_last_ending { "\n" } else { "" }
  expect parse_sent(text) == Set.of(lines.filter_map(line => line.page()))
}

test "a line that isn't a page is refused wherever it is, and never skipped" (
  above: List<SentLine>,
  below: List<SentLine>,
) {
  mistake =
    each("3 4", "3.", "+3", "-3", "page 3", "page #3", "3a", "lat", "later", "３", "3\r4", "3\0")
  text = (above.map(line => line.text()) + [Text(mistake), sent_text(below)]).join("\n")
  expect refusal(() => parse_sent(text))
    == "sent.txt: line {above.size + 1}: expected a page number or the word late"
}

test "a page is added on a line of its own, even after a comment with no line end" {
  expect add_to_sent("# sent pages", [:numbered(2), :late]) == "# sent pages\n2\nlate\n"
  expect add_to_sent("1", [:numbered(2)]) == "1\n2\n"
  expect add_to_sent("1\r\n", [:numbered(2)]) == "1\r\n2\n"
  expect add_to_sent("", [:numbered(2)]) == "2\n"
  expect add_to_sent("# sent pages", []) == "# sent pages"
}

test "a list that's added to is still accepted, with its old pages and the new ones" (
  lines: List<SentLine>,
  drawn: List<PageName>,
  has_mark: Bool,
  has_last_ending: Bool,
) {
  mark = if has_mark { "\u{feff}" } else { "" }
  text = mark + sent_text(lines) + if has_last_ending { "\n" } else { "" }
  names = drawn.filter(name => name != :overflow)
  expect parse_sent(add_to_sent(text, names))
    == Set.of(lines.filter_map(line => line.page()) + names)
}

type Turn = Int where 0 <= it < 5

// Writes the rows as a spreadsheet would, with the columns turned round by this many places.
fn exported(rows: [List<Text>], turn: Turn, has_cr: Bool) -> Text {
  var writer = csv.Writer.for_programs(',', line_ending: if has_cr { :crlf } else { :lf })
  for row in rows {
    writer.write_row(row[turn % row.size..] + row[..turn % row.size])
  }

  writer.take_text()
}

// The brackets keep a cell from being blank, or having spaces at its ends.
test "every row of a roster is read, with its own name and photo" (
  cells: List<[Text; 4]>,
  turn: Turn,
  has_cr: Bool,
) {
  var portraits = List<Portrait>()
  var rows: List<List<Text>> = [["id", "last_name", "first_name", "photo", "notes"]]
  for index, drawn in cells {
    row = drawn.map(cell => cell.replace("\n", " ").replace("\r", " "))
    portrait = Portrait {
      id: "{index}",
      last_name: "[{row[0]}]",
      first_name: "[{row[1]}]",
      photo: "[{row[2]}]",
    }

    rows.push([portrait.id, portrait.last_name, portrait.first_name, portrait.photo, row[3]])
    portraits.push(portrait)
  }

  expect parse_roster(exported(rows, turn, has_cr)).portraits == portraits

  // With its line breaks put back, the first row that had any is refused.
  at = cells.find_where(row => row.any(cell => cell.has('\n') or cell.has('\r'))) else return
  for index, drawn in cells {
    rows[index + 1] = [Text("{index}")] + drawn.map(cell => "[{cell}]")
  }

  expect refusal(() => parse_roster(exported(rows, turn, has_cr)))
    == "roster.csv: line {at + 2}: {line_break_in_cell}"
}

test "every row of the grids is read" (drawn: List<(PageName, Grid)>, turn: Turn, has_cr: Bool) {
  grids = Map.of_pairs(drawn.filter(((name, _)) => name != :overflow))
  var rows: List<List<Text>> = [["page", "rows", "columns"]]
  for name, grid in grids { rows.push([name.label(), "{grid.rows}", "{grid.columns}"]) }
  expect parse_grids(exported(rows, turn, has_cr))
    == Map.of_pairs(grids.map((name, grid) => (name, Setup { grid })))
}

// The ways in which someone may leave quotes in a cell.
table Quoting | before: Str | after: Str {
  plain       | ""          | ""
  quoted      | "\""        | "\""
  opened      | "\""        | ""
  closed      | ""          | "\""
}

// Tries each quoting on each pair of cells in a column, including its heading. One quote in an
// empty cell is a ditto mark.
fn with_quotes(take lines: List<List<Text>>) -> Text {
  (column, upper) = (each(0..lines[0].size), each(0..lines.size - 1))
  for line in [upper, each(upper + 1..lines.size)] {
    quoting = each(Quoting.all)
    lines[line][column] = "{quoting.before}{lines[line][column]}{quoting.after}"
  }

  lines.map(cells => cells.join(",") + "\n").join("")
}

test "wherever quotes stray, an accepted roster has a student for each line" {
  var lines: List<List<Text>> = [["id", "last_name", "first_name", "photo", "notes"]]
  for id in 1..=3 { lines.push(["{id}", "Ito", "Ann", "", ""]) }
  roster = parse_roster(with_quotes(lines)) catch _ { return }
  expect roster.portraits.map(portrait => portrait.id) == ["1", "2", "3"]
}

test "wherever quotes stray, accepted grids have a page for each line" {
  var lines: List<List<Text>> = [["page", "rows", "columns", "notes"]]
  for page in 1..=3 { lines.push(["{page}", "1", "1", ""]) }
  grids = parse_grids(with_quotes(lines)) catch _ { return }
  expect grids.keys().map(name => name.label()) == ["1", "2", "3"]
}
