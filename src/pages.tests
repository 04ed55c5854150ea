test "a page reads back as it was saved" (page: Page) { expect Page.decode(page.encode()) == page }

test "a file records a named section, and says nothing of the unnamed one" {
  grid = Grid { rows: 1, columns: 1 }
  portrait = Portrait { id: "1", last_name: "Ito", first_name: "", photo: "" }
  (start, fields) = (
    `"grid":{"rows":1,"columns":1},"portraits":`,
    `"id":"1","last_name":"Ito","first_name":"","photo":""`,
  )
  expect json.encode(Page { grid, portraits: [] }) == "\{{start}[]}"
  expect json.encode(Page { grid, portraits: [portrait] }) == "\{{start}[\{{fields}}]}"
  expect json.encode(Page { section: "Grade 9", grid, portraits: [] })
    == "\{\"section\":\"Grade 9\",{start}[]}"
  expect json.encode(Page { grid, portraits: [Portrait { ..portrait, section: "Grade 9" }] })
    == "\{{start}[\{{fields},\"section\":\"Grade 9\"}]}"
}

test "a page file that was cut short is refused" {
  portrait = Portrait { id: "1", last_name: "Ito", first_name: "Ann", photo: "1.jpg" }
  saved =
    Page { grid: Grid { rows: 1, columns: 1 }, portraits: [portrait] }.encode().trim_end().bytes
  expect Page.decode(saved[..each(0..saved.size)]) fails json.Error { .. }
}

test "a page file with more portraits than places is refused" {
  portrait = `{"id":"1","last_name":"Ito","first_name":"Ann","photo":""}`
  saved = `{"grid":{"rows":1,"columns":1},"portraits":[` + "{portrait},{portrait}]}"
  expect Page.decode(saved) fails json.Error { .. }
}

test "a page's file name leads back to that page" (name: PageName) {
  expect PageName.of_file(name.file_name()) == name
}

test "other files aren't pages" {
  other = each(
    "page-7.json",
    "007.json",
    "page-000.json",
    "page-late.json",
    "LATE.json",
    "page-007.json~",
  )
  expect PageName.of_file(other) is none
}

expect in_book_order([:overflow, :numbered(10), :late, :numbered(9)])
  == [:numbered(9), :numbered(10), :late, :overflow]
