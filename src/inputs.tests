const header = "id,last_name,first_name,photo\n"

fn refusal<T>(parse: fn() -> T fails Problem) -> Text {
  _ = parse() catch e { return e.message }
  "accepted"
}

test "a roster is read as a spreadsheet exports it" {
  text = "\u{feff}Photo,Grade,First Name,Last Name,ID\r\nk.jpg,9, Max ,\"King, Jr.\",007\r\n,,,,\r\n,9,,Sukarno,8\r\n"
  expect parse_roster(text).portraits == [
    Portrait { id: "007", last_name: "King, Jr.", first_name: "Max", photo: "k.jpg" },
    Portrait { id: "8", last_name: "Sukarno", first_name: "", photo: "" },
  ]
}

test "a mistake in the roster is refused, with its line" {
  expect refusal(() => parse_roster(header + "1,Ito,Ann,\n 1,Bell,Jo,\n"))
    == "roster.csv: line 3: id 1 is used twice"
  expect refusal(() => parse_roster(header + ",Ito,Ann,\n"))
    == "roster.csv: line 2: the id is blank"
  expect refusal(() => parse_roster(header + "1,,Ann,\n"))
    == "roster.csv: line 2: the last name is blank"
  expect refusal(() => parse_roster(header + "1,Ito\n")).starts_with("roster.csv: line 2: ")
}

test "an empty file isn't taken for an empty roster" {
  expect refusal(() => parse_roster(each("", "1,Ito,Ann,1.jpg\n")))
    == "roster.csv: the first line has no column called id"
}

test "each page has a grid of its own" {
  expect parse_grids("page,rows,columns\n12, 5, 4\nLate,1,3\n") == Map.of_pairs([
    (PageName.numbered(12), Grid { rows: 5, columns: 4 }),
    (PageName.late, Grid { rows: 1, columns: 3 }),
  ])
}

test "a mistake in the grids is refused, with its line" {
  row = each(
    "0,1,1",
    "overflow,1,1",
    "2,0,1",
    "2,1,-1",
    "2,x,1",
    "01,1,1",
    "2,4000000000,4000000000",
  )
  expect refusal(() => parse_grids("page,rows,columns\n1,1,1\n{row}\n"))
    .starts_with("grids.csv: line 3")
}

test "the sent list has a page on each line" {
  expect parse_sent("\u{feff}# January\r\n3\r\n\r\n late # by courier\r\n3")
    == Set.of([PageName.numbered(3), PageName.late])
  expect parse_sent("").is_empty()
}

test "a line of the sent list that isn't a page is refused" {
  expect refusal(
    () => parse_sent("1\n" + each("3-5", "3,4", "0", "overflow", "99999999999999999999"))
  ) == "sent.txt: line 2: expected a page number or the word late"
}
