// What arrange says about the students who stay in the book, and what a dry run says.
import server/scenarios { CommandResult, run_command, write_file }
import /src/samples { roster_csv, roster_header, sketch }
import ./helpers/books {
  book_on_disk, nothing_to_do, page_files, put_pages, set_grids, set_roster, with_book,
}
import ./helpers/prepared { restored_roster, with_corrections, with_restored_backup }

test "the report names who left, who is late, and what's out of date on a sent page"
    with scenarios {
  with_book("abdfg", "1:2 2:2 3:2 late:1", () => {
    write_file("book/sent.txt", "2\n")
    write_file("book/roster.csv", roster_csv("beg") + "f,Fox,Al,\n")
    expect run_command("arrange book").stdout == """
      No longer in the book: a (a)
      Wrote page 1
      Wrote the late page
      Off the roster, but already sent on page 2: d (d)
      Corrected, but already sent on page 2: f (f), now Fox, Al on the roster
      On the late page: e (e)
      Pages that need fresh proofs: 1 3 late

      """
  })
}

test "a newcomer who is given a sent student's id is named" with scenarios {
  with_restored_backup(_ => {
    expect run_command("proofed book 1").exit_code == 0
    roster = restored_roster.replace("2,Cho,Min,2.jpg", "2,Young,Al,7.jpg")
    write_file("book/roster.csv", roster.replace("1.jpg", "1-retake.jpg"))
    result = run_command(each("arrange book", "arrange book -n", "arrange book --section G9"))
    expect result.exit_code == 0
      and result.stdout.lines().filter(line => line.starts_with("Corrected")) == [
        "Corrected, but already sent on page 1: Abara, Chidi (1)",
        "Corrected, but already sent on page 1: Cho, Min (2), now Young, Al on the roster",
      ]
  })
}

test "a student on two sent pages is a fault, but doesn't hold up the rest" with scenarios {
  with_book("abcd", "1:2 2:2 3:2", () => {
    put_pages("2:bc")
    write_file("book/sent.txt", "1\n2\n")
    expect run_command("arrange book") == CommandResult {
      exit_code: 1,
      stdout: "Wrote page 3\nSent twice, on page 1 and page 2: b (b)\nPages that need fresh proofs: 3\n",
    }

    expect sketch(book_on_disk()) == "1:ab 2:bc 3:d"
  })
}

test "being sent twice doesn't hide that a student left or was corrected, or the other way round"
    with scenarios {
  with_book("abc", "1:2 2:2", () => {
    put_pages("2:bc")
    write_file("book/sent.txt", "1\n2\n")
    set_roster("ac")
    expect run_command("arrange book") == CommandResult {
      exit_code: 1,
      stdout: """
        No page had to change.
        Off the roster, but already sent on page 1: b (b)
        Off the roster, but already sent on page 2: b (b)
        Sent twice, on page 1 and page 2: b (b)
        No page needs a fresh proof.

        """,
    }

    write_file("book/roster.csv", roster_csv("ac") + "b,b,,retake.jpg\n")
    expect run_command("arrange book").stdout.contains("Corrected, but already sent on page 2: b")
  })
}

test "the report takes the students on sent pages in the order of the book" with scenarios {
  with_book("abc", "1:2 2:2", () => {
    put_pages("2:bc")
    write_file("book/sent.txt", "1\n2\n")
    set_grids("1:2 2:2 3:2")
    set_roster("bcd")
    expect run_command("arrange book") == CommandResult {
      exit_code: 1,
      stdout: """
        Wrote page 3
        Off the roster, but already sent on page 1: a (a)
        Sent twice, on page 1 and page 2: b (b)
        Pages that need fresh proofs: 3

        """,
    }
  })
}

test "the report takes one student's sent pages a page at a time" with scenarios {
  with_book("", "1:1 2:1 3:1", () => {
    put_pages("1:a 2:a 3:a")
    write_file("book/sent.txt", "3\n2\n1\n")
    expect run_command("arrange book").stdout == nothing_to_do("""
      Off the roster, but already sent on page 1: a (a)
      Off the roster, but already sent on page 2: a (a)
      Sent twice, on page 1 and page 2: a (a)
      Off the roster, but already sent on page 3: a (a)
      Sent twice, on page 1 and page 3: a (a)

      """)
  })
}

test "a student who was sent twice is only their own section's fault" with scenarios {
  with_book("a/X mn/Y", "1:1/X 2:1/Y 3:1/Y", () => {
    put_pages("3:m/Y")
    write_file("book/sent.txt", "2\n3\n")
    set_roster("a/X m/Y")
    proofs = "Pages that need fresh proofs: 1\n"
    expect run_command("arrange book --section X")
      == CommandResult { stdout: "No page had to change.\n{proofs}" }
    expect run_command("arrange book --section Y") == CommandResult {
      exit_code: 1,
      stdout: "No page had to change.\nSent twice, on page 2 and page 3: m (m)\n{proofs}",
    }
  })
}

test "a student's name can't send commands to the terminal" with scenarios {
  with_book("", "late:1", () => {
    write_file("book/roster.csv", roster_header + "1,Ito\u{1b}[2J,,\n")
    for command in ["arrange book", "show book"] {
      expect run_command(command).stdout.contains("Ito\u{fffd}[2J")
    }
  })
}

test "a section's name can't send commands to the terminal" with scenarios {
  with_book("ab/\u{1b}[2J", "1:1/\u{1b}[2J late:1", () => {
    expect run_command("arrange book").stdout.contains("from \u{fffd}[2J: b")
    expect run_command("show book").stdout.count("\u{fffd}[2J") == 2
  })
}

test "a dry run gives the real run's report, and changes nothing" with scenarios {
  with_corrections(() => {
    before = page_files()
    dry_run = run_command("arrange book --dry-run")
    expect dry_run.exit_code == 0 and page_files() == before
    expect dry_run.stdout.cut('\n').1 == run_command("arrange book").stdout
  })
}
