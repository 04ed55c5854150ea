import ./arrangement
import ./pages { Grid, Page }
import ./removals
import ./report
import ./samples { book_of, grids_of, roster_header, roster_of }

// With so few students, most books have someone about whom there are several things to say.
type Id = Int where 0 <= it < 4
data Shot { id: Id, is_retaken: Bool }
data Sheet { shots: [Shot?; 2], is_sent: Bool }

fn Shot.portrait(self) -> Portrait {
  Portrait { id: "{@id}", last_name: "{@id}", first_name: "", photo: "{@is_retaken}.jpg" }
}

fn Sheet.page(self) -> Page {
  Page {
    grid: Grid { rows: 1, columns: 2 },
    portraits: @shots.filter_map(shot => (try shot).portrait()),
  }
}

// Has a name for each of the student's portraits.
fn pages_showing(book: Book, id: Text) -> List<PageName> {
  in_book_order(book.keys())
    .flat_map(name => book[name].portraits.filter(shown => shown.id == id).map(_ => name))
}

test "the report says all that's true of each student, and nothing else" (
  sheets: [Sheet; 3],
  retakes: [Bool?; 4],
) {
  var before: Book = Map(), sent_list = Set<PageName>()
  for at, sheet in sheets {
    before[:numbered(at + 1)] = sheet.page()
    if sheet.is_sent { sent_list.add(:numbered(at + 1)) }
  }

  rows = [0, 1, 2, 3].filter_map(id => "{id},{id},,{try retakes[id]}.jpg\n")
  roster = inputs.parse_roster(roster_header + rows.join(""))
  after = arrangement.arrange(roster, grids_of("1:1 2:1 3:1 late:4"), sent_list, before).book
  (removed, notices) = (removals.between(before, after), gather(roster, sent_list, before, after))

  for id in ["0", "1", "2", "3"] {
    entry = roster.portraits.first_where(portrait => portrait.id == id)
    (was_on, is_on) = (pages_showing(before, id), pages_showing(after, id))
    has_left = is_on.is_empty() and not was_on.is_empty()
    expect removed.count(portrait => portrait.id == id) == Int(has_left)

    var expected = List<Event>()
    if 0 < is_on.size < was_on.size { expected.push(:duplicate_removed) }
    if is_on.has(:late) { expected.push(:late) }
    for at in 1..is_on.size { expected.push(:sent_again(is_on[0], is_on[at])) }
    for name in sent_list {
      for shown in before[name].portraits.filter(portrait => portrait.id == id) {
        if entry is none { expected.push(:sent_but_left(name)) }
        if entry is some(now) and now != shown { expected.push(:sent_but_corrected(name, none)) }
      }
    }

    own = notices.filter(notice => notice.portrait.id == id)
    expect own.size == expected.size
      and expected.all(
        event => own.count(notice => notice.event == event) == expected.count(same => same == event)
      )
    expect own.any(notice => notice.is_fault()) == (is_on.size > 1)
  }
}

// What a run of section X says, if it takes the book from `before` to `after`.
fn said(letters: Str, sent_list: Str, before: Str, after: Str) -> Text {
  (was, now) = (book_of(before), book_of(after))
  notices = gather(roster_of(letters), inputs.parse_sent(sent_list), was, now, only: "X")
  report.list_removals(was, now) + report.list_notices(notices)
}

test "a run of one section says nothing of the others' students" {
  book = "1:ab/X 2:ab/X 3:mn/Y 4:mn/Y late:z"
  expect said("ab/X m/Y z", "3\n4", "{book} overflow:m", book) == ""
}

test "a run of one section names those whom it removed, and its own duplicates" {
  expect said("a/X", "", "1:ab/X 2:c/Y overflow:ad", "1:a/X 2:/X")
    == "No longer in the book: b (b)\nNo longer in the book: c (c)\nNo longer in the book: d (d)\n"
      + "Duplicate removed: a (a)\n"
}

test "someone who changed section after being sent is in both sections' reports" {
  book = "1:a/X 2:b/Y"
  expect said("a/Y b/X", "1\n2", book, book)
    == "Corrected, but already sent on page 1: a (a)\n"
      + "Corrected, but already sent on page 2: b (b)\n"
}

test "an open page that's still to be arranged isn't taken for a sent one" {
  book = "1:ab/X 2:ab/Y late:a"
  expect said("a/Y", "1", book, book)
    == "Corrected, but already sent on page 1: a (a)\n"
      + "Off the roster, but already sent on page 1: b (b)\n"
}
