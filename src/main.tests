// These tests run the real main on a simulated machine.
import server/scenarios {
  CommandResult, main_host, read_file, remove_file, run_command, write_file,
}
import ./pages { Book, Page, PageName }
import ./samples { grids_csv, roster_csv, sketch }

// Runs a test on a book that has been arranged once, with nothing sent to the printer.
fn with_book(letters: Str, grids: Str, scene: fn()) {
  scenarios.run(main, autostart: false, () => {
    set_roster(letters)
    write_file("book/grids.csv", grids_csv(grids))
    write_file("book/sent.txt", "")
    expect run_command("arrange book").exit_code == 0
    scene()
  })
}

fn set_roster(letters: Str) { write_file("book/roster.csv", roster_csv(letters)) }

// Every file in the pages folder, including hidden ones.
fn page_files() -> Map<Text, List<u8>> {
  main_host().edit_disk(disk => Map.of_pairs(disk.files.filter_map((path, contents) => {
    (_, file_name) = path.cut_text("book/pages/")
    (Text(try file_name), contents)
  })))
}

fn book_on_disk() -> Book {
  var book: Book = Map()
  for file_name, contents in page_files() {
    book[PageName.of_file(file_name) else continue] = Page.decode(contents)
  }

  book
}

const saved_page = """
  \{"grid": \{"rows": 2, "columns": 2}, "portraits": [
    \{"id": "1", "last_name": "Abara", "first_name": "Chidi", "photo": "1.jpg"},
    \{"id": "2", "last_name": "Bell", "first_name": "Jo", "photo": "2.jpg"},
    \{"id": "3", "last_name": "Cho", "first_name": "", "photo": ""}
  ]}
  """

test "show draws the pages, and passes over other files" with scenarios {
  scenarios.run(main, autostart: false, () => {
    write_file("book/pages/page-004.json", saved_page)
    write_file("book/pages/notes.txt", "ask about the chess club")
    expect run_command("show book")
      == CommandResult { stdout: "== page 4 (3 of 4 places)\nAbara, Chidi  Bell, Jo\nCho\n" }
  })
}

test "a damaged page or a missing book is named" with scenarios {
  scenarios.run(main, autostart: false, () => {
    write_file("book/pages/page-004.json", saved_page[..50])
    damaged = run_command("show book")
    expect damaged.exit_code == 2 and damaged.stderr.contains("pages/page-004.json is damaged")
    expect run_command("show nowhere")
      == CommandResult { exit_code: 2, stderr: "yearbook: nowhere/: no such file or folder\n" }
  })
}

test "a late portrait ripples through the pages, last page first" with scenarios {
  with_book("bcdef", "1:2 2:2 3:2", () => {
    expect sketch(book_on_disk()) == "1:bc 2:de 3:f"
    set_roster("abcdef")
    expect run_command("arrange book")
      == CommandResult { stdout: "Wrote page 3\nWrote page 2\nWrote page 1\n" }
    expect sketch(book_on_disk()) == "1:ab 2:cd 3:ef"
    expect run_command("arrange book") == CommandResult { stdout: "No page had to change.\n" }
  })
}

test "a corrected name moves its student, by way of the overflow page" with scenarios {
  with_book("abcd", "1:2 2:2", () => {
    write_file("book/roster.csv", roster_csv("bcd") + "a,Young,Al,al.jpg\n")
    expect run_command("arrange book").stdout.starts_with(
      "Wrote the overflow page\nWrote page 2\nWrote page 1\nRemoved the overflow page\n"
    )
    expect sketch(book_on_disk()) == "1:bc 2:da"
    expect book_on_disk()[:numbered(2)].portraits[1].photo == "al.jpg"
  })
}

test "a sent page keeps its bytes, whatever the roster and the grids now say" with scenarios {
  with_book("abdfgh", "1:2 2:2 3:2", () => {
    printed = read_file("book/pages/page-002.json")
    write_file("book/sent.txt", "2\n")
    write_file("book/grids.csv", grids_csv(each("1:2 3:1 4:1 late:2", "1:2 2:9 3:1 4:1 late:2")))
    set_roster("abcefgh")
    expect run_command("arrange book").exit_code == 0
    expect sketch(book_on_disk()) == "1:ab 2:df 3:g 4:h late:ce"
    expect read_file("book/pages/page-002.json") == printed
  })
}

test "a page that's taken out of the grids is removed" with scenarios {
  with_book("abc", "1:2 2:2", () => {
    write_file("book/grids.csv", grids_csv("2:3"))
    expect run_command("arrange book").exit_code == 0
    expect sketch(book_on_disk()) == "2:abc"
  })
}

fn expect_refusal(command: Str, message: Str) {
  before = page_files()
  expect run_command(command) == CommandResult { exit_code: 2, stderr: "yearbook: {message}\n" }
  expect page_files() == before
}

test "a run that can't finish is refused before any page changes" with scenarios {
  with_book("bcd", "1:2 late:1", () => {
    set_roster("abcd")
    expect_refusal(
      "arrange book",
      "2 students can't fit alphabetically, and the late page needs a grid in grids.csv with that many places",
    )
    write_file("book/sent.txt", "late\n")
    expect_refusal(
      "arrange book",
      "1 student can't fit alphabetically, and the late page has been sent to the printer",
    )
    write_file("book/sent.txt", "7\n")
    expect_refusal("arrange book", "sent.txt lists page 7, but pages/page-007.json is missing")
    remove_file("book/sent.txt")
    expect_refusal("arrange book", "book/sent.txt: no such file or folder")
  })
}
