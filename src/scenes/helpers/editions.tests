// Generated books.
import server/scenarios { write_file }
import /src/samples { grids_csv, roster_header, sectioned_roster_header, times_shown }
import ./books { book_on_disk, with_arranged_files }

// What the committee's files say at one time. With so few names, there are ties and cycles.
type Initial = u8 where 'a' <= it <= 'e'
type Places = Int where 1 <= it <= 3
type Id = Int where 0 <= it < 7
pub type Number = Int where 1 <= it <= 4
pub data Entry { initial: Initial, is_retaken: Bool, is_senior: Bool }
pub data Edition { students: [Entry; 7], absent: Id?, places: [Places; 4], dropped: Number? }

pub fn Edition.ids(self) -> List<Int> { List.filled_by(7, id => id).filter(id => @absent != id) }

// With sections, the seniors have the even pages, and the others are in the unnamed section.
fn Edition.roster(self, has_sections: Bool) -> Text {
  var roster = if has_sections { sectioned_roster_header } else { roster_header }
  for id in @ids() {
    entry = @students[id]
    section = if not has_sections { "" } else if entry.is_senior { ",Seniors" } else { "," }
    roster.add("{id},{Char(entry.initial)},,{entry.is_retaken}.jpg{section}\n")
  }

  roster
}

fn Edition.grids(self, has_sections: Bool) -> Text {
  var grids = ""
  for page in [1, 2, 3, 4].filter(page => @dropped != page) {
    section = if has_sections and page % 2 == 0 { "/Seniors" } else { "" }
    grids.add("{page}:{@places[page - 1]}{section} ")
  }

  grids_csv(grids + "late:7")
}

pub fn Edition.write(self, has_sections: Bool) {
  write_file("book/roster.csv", @roster(has_sections))
  write_file("book/grids.csv", @grids(has_sections))
}

// The ids of the students who are in both editions.
pub fn Edition.ids_shared_with(self, other: Edition) -> Set<Text> {
  Set.of(@ids().filter(id => other.ids().has(id)).map(id => "{id}"))
}

// Runs a scene on a book that has been arranged from this edition.
pub fn with_edition(edition: Edition, has_sections: Bool, scene: fn()) {
  with_arranged_files(edition.roster(has_sections), edition.grids(has_sections), scene)
}

pub fn expect_each_once(ids: [Int]) {
  book = book_on_disk()
  for id in ids { expect times_shown(book, "{id}") == 1 }
}
