// When a page needs a fresh proof, and what proofed marks.
import server/scenarios { CommandResult, run_command, write_file }
import /src/samples { roster_csv }
import ./helpers/books {
  all_files, expect_refusal, nothing_to_do, page_files, set_grids, set_roster, with_book,
}
import ./helpers/prepared { with_restored_backup }

test "a page needs a fresh proof from when it changes until it's marked" with scenarios {
  with_book("abcdef", "1:2 2:2 3:2", () => {
    pages = page_files()
    expect run_command("proofed book 1 3")
      == CommandResult { stdout: "Pages that need fresh proofs: 2\n" }
    expect run_command("proofed book 2")
      == CommandResult { stdout: "No page needs a fresh proof.\n" }
    expect page_files() == pages

    write_file("book/roster.csv", roster_csv("abcde") + "f,f,,retake.jpg\n")
    expect run_command("arrange book").stdout == "Wrote page 3\nPages that need fresh proofs: 3\n"
    expect_refusal("proofed book 3 9", "page 9 isn't in the book")
    expect_refusal("proofed book 3 overflow", "overflow isn't a page number or the word late")
    expect run_command("arrange book").stdout
      == "No page had to change.\nPages that need fresh proofs: 3\n"
  })
}

test "a page whose section changes needs a fresh proof, even if it's blank" with scenarios {
  with_book("a/X b/Y", "1:1/X 2:1/Y 3:1/X", () => {
    expect run_command("proofed book 1 2 3").exit_code == 0
    set_grids("1:1/X 2:1/Y " + each("3:1/Y", "3:1"))
    expect run_command("arrange book").stdout == "Wrote page 3\nPages that need fresh proofs: 3\n"
  })
}

test "the late page needs a fresh proof if a student on it changes section, until it's sent"
    with scenarios {
  with_book("az/X b/Y c", "1:1/X 2:1/Y 3:1 late:1", () => {
    expect run_command("proofed book 1 2 3 late").exit_code == 0
    set_roster("a/X b/Y cz")
    expect run_command("arrange book").stdout
      == "Wrote the late page\nOn the late page: z (z)\nPages that need fresh proofs: late\n"
    set_roster("a/X bz/Y c")
    expect run_command("arrange book").stdout
      == "Wrote the late page\nOn the late page, from Y: z (z)\nPages that need fresh proofs: late\n"

    expect run_command("proofed book late").exit_code == 0
    write_file("book/sent.txt", "late\n")
    expect run_command("arrange book").stdout == nothing_to_do("")
    set_roster("az/X b/Y c")
    expect run_command("arrange book").stdout
      == nothing_to_do("Corrected, but already sent on the late page: z (z)\n")
  })
}

test "proofing a section that has all been sent marks nothing" with scenarios {
  with_restored_backup(_ => {
    write_file("book/sent.txt", "1\n2\n")
    before = all_files()
    expect run_command("proofed book --section G9")
      == CommandResult { stdout: "Pages that need fresh proofs: late\n" }
    expect all_files() == before
  })
}
