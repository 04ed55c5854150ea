import ./inputs
import ./samples { grids_of, roster_header }

test "the list of proofs names each page as the proofed command takes it" (names: List<PageName>) {
  stale = names.filter(name => name != :overflow)
  if stale.is_empty() {
    expect list_proofs(stale) == "No page needs a fresh proof.\n"
  } else {
    labels = list_proofs(stale).strip_prefix("Pages that need fresh proofs: ")
      else panic("it has a heading")
    expect labels.words().map(label => PageName.parse(label)) == stale.map(name => some(name))
  }
}

// Most of these differ only slightly, and two are even captioned alike.
table Name   | last: Str  | first: Str {
  plain      | "Cho"      | "Min"
  lower_case | "cho"      | "Min"
  accented   | "Cho"      | "Mín"
  no_first   | "Cho"      | ""
  run_on     | "Cho, Min" | ""
  other      | "Young"    | "Al"
}

data Row { name: Name, is_retaken: Bool }

// Each row's id is its position.
fn roster_with(rows: [Row?]) -> inputs.Roster {
  var text = roster_header
  for id, slot in rows {
    row = slot else continue
    text.add("{id},\"{row.name.last}\",{row.name.first},{row.is_retaken}.jpg\n")
  }

  inputs.parse_roster(text)
}

test "each name on the roster is on a page, or else in the report" (
  first: [Row?; 3],
  second: [Row?; 3],
  sending: [Bool; 2],
) {
  grids = grids_of("1:1 2:2 late:3")
  before = arrangement.arrange(roster_with(first), grids, Set(), Map()).book
  sent_list =
    Set.of(before.keys().filter(name => name is :numbered(number) and sending[number - 1]))
  roster = roster_with(second)
  after = arrangement.arrange(roster, grids, sent_list, before).book
  text = list_notices(notices.gather(roster, sent_list, before, after))

  shown = after.values()
    .flat_map(page => page.portraits)
    .map(portrait => (portrait.id, portrait.last_name, portrait.first_name))
  missing = roster.portraits.filter(
    student => not shown.has((student.id, student.last_name, student.first_name))
  )
  for student in missing {
    expect text.contains("({student.id}), now {student.caption()} on the roster\n")
  }

  expect text.count(", now ") == missing.size
}
