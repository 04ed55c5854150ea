// A sent page stays as it is, and has to be as it was at its last proof.
import server/scenarios { CommandResult, read_file, run_command, write_file }
import /src/samples { sketch }
import ./helpers/books {
  book_on_disk, expect_refusal, nothing_to_do, set_grids, set_roster, with_book,
}
import ./helpers/prepared { with_restored_backup }

test "a sent page keeps its bytes, whatever the roster and the grids now say" with scenarios {
  with_book("abdfgh", "1:2 2:2 3:2", () => {
    printers_copy = read_file("book/pages/page-002.json")
    write_file("book/sent.txt", "2\n")
    set_grids(each("1:2 3:1 4:1 late:2", "1:2 2:9 3:1 4:1 late:2"))
    set_roster("abcefgh")
    expect run_command("arrange book").exit_code == 0
    expect sketch(book_on_disk()) == "1:ab 2:df 3:g 4:h late:ce"
    expect read_file("book/pages/page-002.json") == printers_copy
  })
}

test "a sent page keeps its section and its students, even once its line is gone" with scenarios {
  with_book("am/X b/Y", "1:1/X 2:1/X 3:2/Y", () => {
    expect run_command("proofed book 1 2 3").exit_code == 0
    write_file("book/sent.txt", "2\n")
    set_grids(each("1:1/X 2:9/X 3:2/Y", "1:1/X 3:2/Y"))
    expect run_command("arrange book").stdout == nothing_to_do("")
    set_roster("a/X bm/Y")
    expect run_command("arrange book").stdout
      == nothing_to_do("Corrected, but already sent on page 2: m (m)\n")
    expect sketch(book_on_disk()) == "1:a/X 2:m/X 3:b/Y"
  })
}

fn changed_since_proof(title: Str, label: Str, file_name: Str) -> Text {
  "{title} was sent, but isn't as it was at its last proof. Put the printer's copy back as "
    + "pages/{file_name} or, if that file is what the printer has, run proofed BOOK {label}"
}

const page_1_changed = changed_since_proof("page 1", "1", "page-001.json")

const arranging_and_sending: List<Text> = [
  "arrange book",
  "arrange book -n",
  "arrange book --section G9",
  "arrange book --section G10",
  "arrange book --section G10 -n",
  "send book 1",
  "send book 3",
  "send book --section G10",
]

test "a sent page that isn't as it was proofed holds up the book, until it's put back"
    with scenarios {
  with_restored_backup(printers_copy => {
    for command in arranging_and_sending { expect_refusal(command, page_1_changed) }
    expect run_command("show book").exit_code == 0

    write_file("book/pages/page-001.json", printers_copy)
    for command in arranging_and_sending { expect run_command(command).exit_code == 0 }
    expect sketch(book_on_disk()) == "1:61/G9 2:23/G9 3:45/G10 late:"
  })
}

test "a changed sent page is accepted once it's proofed by its number, and not by its section"
    with scenarios {
  with_restored_backup(_ => {
    proofs = CommandResult { stdout: "Pages that need fresh proofs: late\n" }
    expect run_command("proofed book --section G9") == proofs
    expect_refusal("send book 2", page_1_changed)
    expect run_command("proofed book 1") == proofs
    expect run_command("arrange book") == CommandResult {
      stdout: """
        Wrote page 2
        Wrote the late page
        Duplicate removed: Cho, Min (2)
        On the late page, from G9: Aaron, Lee (6)
        Pages that need fresh proofs: 2 late

        """,
    }
  })
}

test "pages that were listed by hand are held to their last proofs, if they've had any"
    with scenarios {
  with_book("bcd", "1:1 2:1 late:1", () => {
    expect run_command("proofed book 1 late").exit_code == 0
    set_roster("ace")
    expect run_command("arrange book").exit_code == 0
    write_file("book/sent.txt", "late\n2\n1\n")

    // There's no room for z either, but that goes by pages which can't be trusted.
    set_roster("acez")
    late_page_changed = changed_since_proof("the late page", "late", "late.json")
    expect_refusal("arrange book", "{page_1_changed}; {late_page_changed}")

    set_roster("ace")
    expect run_command("proofed book 1").exit_code == 0
    expect_refusal("send book 2", late_page_changed)
    expect run_command("proofed book late").exit_code == 0
    expect run_command("arrange book").stdout == nothing_to_do("")
  })
}
