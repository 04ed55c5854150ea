// Books with a history, which the scenes of several subjects start from.
import server/scenarios { power_loss, read_file, run_command, write_file }
import /src/pages { PageName, ids_in }
import /src/samples { grids_csv, roster_csv, sketch }
import ./books { book_on_disk, page_files, with_arranged_files, with_book }

// The book starts as 1:bc 2:de 3:fg 4:hi 5:mn 6:op, with page 5 sent. Then o leaves, k and q join,
// and b's name is corrected to Jones, which makes a cycle of moves through the first four pages.
pub const first_book = "1:bc 2:de 3:fg 4:hi 5:mn 6:op late:"
pub const corrected_book = "1:cd 2:ef 3:gh 4:ib 5:mn 6:pq late:k"
const continuing = "bcdefghimnp"
pub const o_has_left = "No longer in the book: o (o)\n"

pub fn with_corrections(scene: fn()) {
  with_book("bcdefghimnop", "1:2 2:2 3:2 4:2 5:2 6:2 late:1", () => {
    expect run_command("proofed book 1 2 3 4 5 6 late").exit_code == 0
    write_file("book/sent.txt", "5\n")
    write_file("book/roster.csv", roster_csv("cdefghikmnpq") + "b,Jones,,\n")
    printers_copy = read_file("book/pages/page-005.json")
    scene()
    expect read_file("book/pages/page-005.json") == printers_copy
  })
}

pub fn expect_nobody_fell_off() {
  present = ids_in(book_on_disk())
  for letter in continuing.chars { expect present.has("{letter}") }
}

pub fn expect_a_rerun_finishes(
  book: Str,
  proofs: Str = "Pages that need fresh proofs: 1 2 3 4 6 late",
) {
  result = run_command("arrange book")
  expect result.exit_code == 0 and result.stdout.lines().last() == proofs
  expect page_files().all((file_name, _) => PageName.of_file(file_name) is not none)
  power_loss()
  expect sketch(book_on_disk()) == book
}

pub const list_before = "2 # by courier"

// Runs a scene on a finished book that's proofed, with page 2 sent. No page may change.
pub fn with_proofed_book(scene: fn()) {
  with_book("abcde", "1:2 2:2 3:2", () => {
    write_file("book/sent.txt", list_before)
    expect run_command("proofed book 1 3").exit_code == 0
    pages = page_files()
    scene()
    expect page_files() == pages
  })
}

pub const restored_roster = """
  id,last_name,first_name,photo,section
  1,Abara,Chidi,1.jpg,G9
  2,Cho,Min,2.jpg,G9
  3,Evans,Ruth,3.jpg,G9
  4,Bell,Jo,4.jpg,G10
  5,Kowalski,Ewa,5.jpg,G10

  """

// Page 1 is sent with Aaron and Abara, and then an older copy, with Abara and Cho, is put back. The
// scene is given the printer's copy.
pub fn with_restored_backup(scene: fn(Str)) {
  with_arranged_files(restored_roster, grids_csv("1:2/G9 2:2/G9 3:2/G10 late:2"), () => {
    backup = page_files()["page-001.json"]

    write_file("book/roster.csv", restored_roster + "6,Aaron,Lee,6.jpg,G9\n")
    for command in ["arrange book", "proofed book 1 3", "send book 1"] {
      expect run_command(command).exit_code == 0
    }

    printers_copy = read_file("book/pages/page-001.json") else panic("it was sent")
    write_file("book/pages/page-001.json", backup)
    scene(printers_copy)
  })
}
