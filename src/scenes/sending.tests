// What send lists, and when it's refused.
import server/scenarios { CommandResult, read_file, run_command, write_file }
import /src/main { on_machine }
import /src/pages { in_book_order }
import /src/samples { grids_csv, roster_header }
import ./helpers/books {
  book_on_disk, expect_refusal, page_files, put_pages, set_grids, set_roster, unfinished, with_book,
  with_files,
}
import ./helpers/editions { Edition }

test "a page that's sent after a comment with no line end stays as it was" with scenarios {
  roster = roster_header
    + "1,Abara,Chidi,1.jpg\n2,Cho,Min,2.jpg\n3,Evans,Ruth,3.jpg\n"
    + "4,Haddad,Omar,4.jpg\n5,\"Ito, Jr.\",\"Ken \"\"Kit\"\"\",5.jpg\n"
  with_files(roster, grids_csv("1:2 2:2 3:2 late:2"), () => {
    write_file("book/sent.txt", "# sent pages")
    expect run_command("arrange book") == CommandResult {
      stdout: "Wrote page 1\nWrote page 2\nWrote page 3\nWrote the late page\n"
        + "Pages that need fresh proofs: 1 2 3 late\n",
    }

    proofs = "Pages that need fresh proofs: 3 late\n"
    expect run_command("proofed book 1 2") == CommandResult { stdout: proofs }
    expect_refusal("send book 1 3", "nothing was sent: page 3 needs a proof")
    expect run_command("send book 2") == CommandResult { stdout: "Sent page 2\n" }

    write_file("book/roster.csv", roster + "6,Fox,Sam,6.jpg\n")
    expect_refusal("send book 1", unfinished)
    expect run_command("arrange book")
      == CommandResult { stdout: "Wrote the late page\nOn the late page: Fox, Sam (6)\n{proofs}" }
    expect run_command("send book 2 1 1")
      == CommandResult { stdout: "Sent page 1\nPage 2 was already sent\n" }
    expect read_file("book/sent.txt") == "# sent pages\n2\n1\n"
  })
}

test "send names each page once, in the book's order, and deleting its line reopens it"
    with scenarios {
  with_book("abc", "2:1 10:1 late:1", () => {
    expect run_command("proofed book 2 10 late").exit_code == 0
    pages = page_files()
    expect run_command("send book LATE 10 02 late 2")
      == CommandResult { stdout: "Sent page 2\nSent page 10\nSent the late page\n" }
    expect read_file("book/sent.txt") == "2\n10\nlate\n" and page_files() == pages

    write_file("book/sent.txt", "late # by courier\r\n02")
    expect run_command("send book late 2")
      == CommandResult { stdout: "Page 2 was already sent\nThe late page was already sent\n" }
    expect read_file("book/sent.txt") == "late # by courier\r\n02"
    expect run_command("send book 10") == CommandResult { stdout: "Sent page 10\n" }
  })
}

test "send is refused for the first thing that's wrong" with scenarios {
  with_book("bcd", "1:2 2:2 late:1", () => {
    write_file("book/sent.txt", "2\n")
    set_roster("abcdef")
    expect_refusal("send book 1 9", "page 9 isn't in the book")
    expect_refusal("send book overflow", "overflow isn't a page number or the word late")
    expect_refusal(
      "send book 1",
      "3 students can't fit alphabetically, and the late page needs a grid in grids.csv with that many places",
    )

    set_roster("abcd")
    expect_refusal("send book {each("1", "2")}", unfinished)
    expect run_command("arrange book").exit_code == 0
    expect_refusal(
      "send book late 2 1",
      "nothing was sent: page 1 needs a proof, the late page needs a proof",
    )

    // Page 2 never had a proof, but it's past needing one.
    expect run_command("send book 2") == CommandResult { stdout: "Page 2 was already sent\n" }
  })
}

test "send is refused for a page that has changed since its proof, or that's still to be removed"
    with scenarios {
  with_book("bc", "1:2 2:2", () => {
    expect run_command("proofed book 1 2").exit_code == 0
    put_pages(each("overflow:b", "3:"))
    expect_refusal("send book 1", unfinished)
    set_roster("ac")
    expect run_command("arrange book").exit_code == 0
    expect_refusal("send book 1 2", "nothing was sent: page 1 needs a proof")
  })
}

test "another section's page needs a proof only while it's there, and its edits hold up send"
    with scenarios {
  with_book("a/X m/Y", "1:1/X 2:1/Y", () => {
    set_roster("b/X m/Y")
    set_grids("1:1/X 3:1/Y")
    expect run_command("arrange book --section X").stdout
      == "No longer in the book: a (a)\nWrote page 1\nPages that need fresh proofs: 1 2\n"
    expect run_command("proofed book --section X").exit_code == 0
    expect_refusal("send book --section X", unfinished)
    expect run_command("arrange book --section Y").stdout
      == "Wrote page 3\nRemoved page 2\nPages that need fresh proofs: 3\n"
    expect run_command("send book --section X") == CommandResult { stdout: "Sent page 1\n" }
  })
}

test "a student on two sent pages doesn't stop another page being sent" with scenarios {
  with_book("abcd", "1:2 2:2 3:2", () => {
    put_pages("2:bc")
    write_file("book/sent.txt", "1\n2\n")
    expect run_command("arrange book").exit_code == 1
    expect run_command("proofed book 3").exit_code == 0
    expect run_command("send book 3") == CommandResult { stdout: "Sent page 3\n" }
  })
}

// Otherwise a send that had stopped with 3 could be refused when it was run again.
test "sending any pages of a finished book leaves it finished" (
  first: Edition,
  second: Edition,
  sendings: [[Bool; 5]; 2],
) with scenarios {
  has_sections = each(false, true)
  on_machine(() => {
    write_file("book/sent.txt", "")
    for round, edition in [first, second] {
      edition.write(has_sections)
      expect run_command("arrange book").exit_code == 0
      names = in_book_order(book_on_disk().keys())

      // The late page is kept open for the second edition.
      chosen = names.filter(name => match name {
        :numbered(number) => sendings[round][number]
        else => round == 1 and sendings[round][0]
      })

      if chosen.is_empty() { continue }

      labels = chosen.map(name => name.label()).join(" ")
      expect run_command("proofed book {labels}").exit_code == 0
      expect run_command("send book {labels}").exit_code == 0
      expect run_command("send book {labels}").stdout.count("already sent") == chosen.size
    }
  })
}
