import ./arrangement
import ./pages { Grid, Page }
import ./samples { grids_of, roster_csv }

// With so few students, most books have someone about whom there are several things to say.
type Id = Int where 0 <= it < 4
data Shot { id: Id, is_retaken: Bool }
data Sheet { shots: [Shot?; 2], is_sent: Bool }

fn Shot.portrait(self) -> Portrait {
  Portrait { id: "{@id}", last_name: "{@id}", first_name: "", photo: "{@is_retaken}.jpg" }
}

fn Sheet.page(self) -> Page {
  Page {
    grid: Grid { rows: 1, columns: 2 },
    portraits: @shots.filter_map(shot => (try shot).portrait()),
  }
}

// Has a name for each of the student's portraits.
fn pages_showing(book: Book, id: Text) -> List<PageName> {
  in_book_order(book.keys())
    .flat_map(name => book[name].portraits.filter(shown => shown.id == id).map(_ => name))
}

test "the report says all that's true of each student, and nothing else" (
  sheets: [Sheet; 3],
  retakes: [Bool?; 4],
) {
  var before: Book = Map(), sent = Set<PageName>()
  for at, sheet in sheets {
    before[:numbered(at + 1)] = sheet.page()
    if sheet.is_sent { sent.add(:numbered(at + 1)) }
  }

  rows = [0, 1, 2, 3].filter_map(id => "{id},{id},,{try retakes[id]}.jpg\n")
  roster = inputs.parse_roster(roster_csv("") + rows.join(""))
  after = arrangement.arrange(roster, grids_of("1:1 2:1 3:1 late:4"), sent, before).book
  notices = gather(roster, sent, before, after)

  for id in ["0", "1", "2", "3"] {
    entry = roster.portraits.first_where(portrait => portrait.id == id)
    (was_on, is_on) = (pages_showing(before, id), pages_showing(after, id))
    var expected = List<Event>()
    if is_on.is_empty() and not was_on.is_empty() { expected.push(:removed) }
    if 0 < is_on.size < was_on.size { expected.push(:duplicate_removed) }
    if is_on.has(:late) { expected.push(:late) }
    for at in 1..is_on.size { expected.push(:printed_again(is_on[0], is_on[at])) }
    for name in sent {
      for shown in before[name].portraits.filter(portrait => portrait.id == id) {
        if entry is none { expected.push(:printed_but_left(name)) }
        if entry is some(now) and now != shown { expected.push(:printed_but_corrected(name)) }
      }
    }

    own = notices.filter(notice => notice.portrait.id == id)
    expect own.map(notice => "{notice.event}").sorted() == expected.map(event => "{event}").sorted()
    expect own.any(notice => notice.is_fault()) == (is_on.size > 1)
  }
}
