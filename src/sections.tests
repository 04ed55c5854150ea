import ./samples { book_of, grids_of, roster_of }

fn verdict(letters: Str, grids: Str, sent_pages: Str = "") -> Text {
  check(roster_of(letters), grids_of(grids), book_of(sent_pages)) catch e { return e.message }
  "accepted"
}

test "a sent page's line has to have the section that it was sent with, or be left out" {
  expect verdict("a/X", each("1:9/X", "late:1"), "1:a/X") == "accepted"
  expect verdict("a/Z", "1:1/Y 2:1/Y", "2:/X 1:a/X")
    == `page 1 was sent in section "X", but grids.csv has it in section "Y"`
  expect verdict("a/X", "1:1", "1:a/X")
    == `page 1 was sent in section "X", but grids.csv has it in the unnamed section`
  expect verdict("a/X", "1:1/X", "1:a")
    == `page 1 was sent in the unnamed section, but grids.csv has it in section "X"`
}

test "the first student on the roster whose section has no page is named, even if they were sent" {
  expect verdict("b/X z/x a/Y", "1:9/X late:9", each("", "2:z/X"))
    == `z (z) is in section "x", which has no numbered page`
}

test "the unnamed section needs a numbered page too, once a student or a page has a named one" {
  refusal = "a (a) is in the unnamed section, which has no numbered page"
  expect verdict("a b/X", "late:9") == refusal
  expect verdict("a", "1:1/X late:9") == refusal
  expect verdict("a", "late:9", each("1:/X", "1:/X late:a")) == refusal
  expect verdict("a", "late:9", each("", "late:a")) == "accepted"
  expect verdict("a b/X", "1:1/X", "2:") == "accepted"
}

test "a section may have pages and no students" { expect verdict("", "1:1/X 2:1") == "accepted" }
