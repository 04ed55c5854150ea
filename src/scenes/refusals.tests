// Books that can't be arranged, whether whole or a section at a time.
import server/scenarios { remove_file, run_command, write_file }
import /src/samples { sketch }
import ./helpers/books { book_on_disk, expect_refusal, set_grids, set_roster, with_book }

test "a run that can't finish is refused before any page changes" with scenarios {
  with_book("bcd", "1:2 late:1", () => {
    set_roster("abcd")
    expect_refusal(
      "arrange book",
      "2 students can't fit alphabetically, and the late page needs a grid in grids.csv with that many places",
    )
    write_file("book/sent.txt", "late\n")
    expect_refusal(
      "arrange book",
      "1 student can't fit alphabetically, and the late page has been sent to the printer",
    )
    write_file("book/sent.txt", "7\n")
    expect_refusal("arrange book", "sent.txt lists page 7, but pages/page-007.json is missing")
    remove_file("book/sent.txt")
    expect_refusal("arrange book", "book/sent.txt: no such file or folder")
  })
}

test "arrange and send are refused if the files disagree about the sections" with scenarios {
  with_book("a/X b/Y", "1:1/X 2:1/Y late:9", () => {
    expect run_command("proofed book 1 2").exit_code == 0
    command = each("arrange book", "arrange book -n", "send book 2")
    write_file("book/sent.txt", each("1\n", "1\nlate\n"))
    set_roster("a/X b/Y c/y")
    set_grids("1:1/Z 2:1/Y late:9/Y")
    expect_refusal(
      command,
      "grids.csv: line 4: the late page is for every section, so leave its section blank",
    )
    set_grids("1:1/Z 2:1/Y late:9")
    expect_refusal(command, `page 1 was sent in section "X", but grids.csv has it in section "Z"`)
    set_grids("2:1/Y late:9")
    expect_refusal(command, `c (c) is in section "y", which has no numbered page`)
  })
}

// If an open page's old file counted, a kill could change whether the next run is refused.
test "a page that's still to be removed gives a section no page, and a book no sections"
    with scenarios {
  with_book("a/X", "1:1/X late:1", () => {
    set_grids("late:1")
    expect_refusal("arrange book", `a (a) is in section "X", which has no numbered page`)
    set_roster("a")
    expect run_command("arrange book").exit_code == 0 and sketch(book_on_disk()) == "late:a"
  })
}

test "a run of one section is refused for a slip in another" with scenarios {
  with_book("a/X b/Y", "1:2/X 2:1/Y", () => {
    command = each("arrange book --section X", "arrange book --section X -n")
    set_roster("ac/X b/Y d/y")
    expect_refusal(command, `d (d) is in section "y", which has no numbered page`)
    set_roster("ac/X bb/Y")
    expect_refusal(command, "roster.csv: line 5: id b is used twice")
    set_roster("ac/X b/Y")
    write_file("book/sent.txt", "2\n")
    set_grids("1:2/X 2:1/Z")
    expect_refusal(command, `page 2 was sent in section "Y", but grids.csv has it in section "Z"`)
    remove_file("book/pages/page-002.json")
    expect_refusal(command, "sent.txt lists page 2, but pages/page-002.json is missing")
  })
}

test "a run of one section is refused if the late page can't take its students" with scenarios {
  with_book("a/X mn/Y", "1:1/X 2:1/Y late:1", () => {
    set_roster("ab/X m/Y")
    expect_refusal(
      "arrange book --section X",
      "2 students can't fit alphabetically, and the late page needs a grid in grids.csv with that many places",
    )
    write_file("book/sent.txt", "late\n")
    expect_refusal(
      "arrange book --section X",
      "1 student can't fit alphabetically, and the late page has been sent to the printer",
    )
  })
}

test "a student who changes section waits for a run of the whole book" with scenarios {
  with_book("ab/X m/Y", "1:2/X 2:2/Y", () => {
    set_roster("a/X bm/Y")
    expect_refusal(
      "arrange book --section X",
      `b (b) would be on no page until section "Y" is arranged, so run arrange without --section`,
    )
    expect_refusal(
      "arrange book --section Y",
      `b (b) would be on two pages, since page 1 is in section "X", so run arrange without --section`,
    )
    expect run_command("arrange book").exit_code == 0 and sketch(book_on_disk()) == "1:a/X 2:bm/Y"
  })
}
