// Making a book on the simulated machine, looking at it, and what its commands say.
import file_details
import server/scenarios { main_host, run_command, write_file }
import /src/main { on_machine }
import /src/pages { Book, Page, PageName }
import /src/samples { book_of, grids_csv, roster_csv }

// Runs a scene on a book that has this roster.csv and grids.csv, an empty sent.txt and no pages.
pub fn with_files(roster: Str, grids: Str, scene: fn()) {
  on_machine(() => {
    write_file("book/roster.csv", roster)
    write_file("book/grids.csv", grids)
    write_file("book/sent.txt", "")
    scene()
  })
}

// The same, once the book has been arranged.
pub fn with_arranged_files(roster: Str, grids: Str, scene: fn()) {
  with_files(roster, grids, () => {
    expect run_command("arrange book").exit_code == 0
    scene()
  })
}

// The same, for a roster and grids in the notation of samples.tests.
pub fn with_book(letters: Str, grids: Str, scene: fn()) {
  with_arranged_files(roster_csv(letters), grids_csv(grids), scene)
}

pub fn set_roster(letters: Str) { write_file("book/roster.csv", roster_csv(letters)) }

pub fn set_grids(grids: Str) { write_file("book/grids.csv", grids_csv(grids)) }

pub fn put_pages(pages: Str) {
  for name, page in book_of(pages) { write_file("book/pages/{name.file_name()}", page.encode()) }
}

pub fn make_link(target: Path, at: Path) {
  main_host().run_function(() => file_details.make_symlink(target, at))
}

// Every file in the pages folder, including hidden ones.
pub fn page_files(of: Str = "book") -> Map<Text, List<u8>> {
  main_host().edit_disk(disk => Map.of_pairs(disk.files.filter_map((path, contents) => {
    (_, file_name) = path.cut_text("{of}/pages/")
    (Text(try file_name), contents)
  })))
}

pub fn all_files() -> Map<Text, List<u8>> { main_host().edit_disk(disk => disk.files) }

pub fn numbered_files_of(section: Str) -> Map<Text, List<u8>> {
  (book, files) = (book_on_disk(), page_files())
  names = book.keys().filter(name => name is :numbered(_) and book[name].section == section)
  Map.of(names, name => (name.file_name(), files[name.file_name()]))
}

pub fn book_on_disk() -> Book {
  var book: Book = Map()
  for file_name, contents in page_files() {
    book[PageName.of_file(file_name) else continue] = Page.decode(contents)
  }

  book
}

// Expects the command to be refused, with no report and no file changed, and returns its complaint.
pub fn refusal_of(command: Str) -> Text {
  before = all_files()
  result = run_command(command)
  expect result.exit_code == 2 and result.stdout == ""
  expect all_files() == before
  result.stderr
}

pub fn expect_refusal(command: Str, message: Str) {
  expect refusal_of(command) == "yearbook: {message}\n"
}

pub fn nothing_to_do(notices: Str) -> Text {
  "No page had to change.\n{notices}No page needs a fresh proof.\n"
}

pub const unfinished = "nothing was sent: the book isn't finished, so run arrange first"
