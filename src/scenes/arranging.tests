// How arrange moves students between the open pages.
import server/scenarios { CommandResult, run_command, write_file }
import /src/samples { roster_csv, sketch }
import ./helpers/books { book_on_disk, put_pages, set_grids, set_roster, with_book }

test "a late portrait ripples through the pages, last page first" with scenarios {
  with_book("bcdef", "1:2 2:2 3:2", () => {
    expect sketch(book_on_disk()) == "1:bc 2:de 3:f"
    set_roster("abcdef")
    proofs = "Pages that need fresh proofs: 1 2 3\n"
    expect run_command("arrange book")
      == CommandResult { stdout: "Wrote page 3\nWrote page 2\nWrote page 1\n{proofs}" }
    expect sketch(book_on_disk()) == "1:ab 2:cd 3:ef"
    expect run_command("arrange book")
      == CommandResult { stdout: "No page had to change.\n{proofs}" }
  })
}

test "a corrected name moves its student, by way of the overflow page" with scenarios {
  with_book("abcd", "1:2 2:2", () => {
    write_file("book/roster.csv", roster_csv("bcd") + "a,Young,Al,al.jpg\n")
    expect run_command("arrange book").stdout.starts_with(
      "Wrote the overflow page\nWrote page 2\nWrote page 1\nRemoved the overflow page\n"
    )
    expect sketch(book_on_disk()) == "1:bc 2:da"
    expect book_on_disk()[:numbered(2)].portraits[1].photo == "al.jpg"
  })
}

test "a page that's taken out of the grids is removed" with scenarios {
  with_book("abc", "1:2 2:2", () => {
    set_grids("2:3")
    expect run_command("arrange book").exit_code == 0
    expect sketch(book_on_disk()) == "2:abc"
  })
}

test "duplicates are removed from the open pages, and never from a sent one" with scenarios {
  with_book("abcd", "1:2 2:2 3:2", () => {
    put_pages("1:aab 2:bc 3:d overflow:d")
    write_file("book/sent.txt", "2\n")
    result = run_command("arrange book")
    expect result.exit_code == 0 and result.stdout.count("Duplicate removed") == 3
    expect sketch(book_on_disk()) == "1:a 2:bc 3:d"
  })
}
