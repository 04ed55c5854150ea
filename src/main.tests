// These tests run the real main on a simulated machine.
import server/scenarios {
  CommandResult, main_host, read_file, remove_file, run_command, write_file,
}
import ./pages { in_book_order }
import ./samples { grids_csv, roster_csv, roster_header, sectioned_roster_header, sketch }
import ./scenes/helpers/books {
  all_files, book_on_disk, expect_refusal, make_link, nothing_to_do, page_files, put_pages,
  refusal_of, set_grids, set_roster, unfinished, with_book, with_files,
}
import ./scenes/helpers/editions { Edition }
import ./scenes/helpers/prepared { with_restored_backup }

// Runs a scene on a machine that has the program and an empty disk.
pub fn on_machine(scene: fn()) { scenarios.run(main, autostart: false, scene) }

const saved_page = """
  \{"grid": \{"rows": 2, "columns": 2}, "portraits": [
    \{"id": "1", "last_name": "Abara", "first_name": "Chidi", "photo": "1.jpg"},
    \{"id": "2", "last_name": "Bell", "first_name": "Jo", "photo": "2.jpg"},
    \{"id": "3", "last_name": "Cho", "first_name": "", "photo": ""}
  ]}
  """

test "show draws the pages, and passes over other files" with scenarios {
  on_machine(() => {
    write_file("book/pages/page-004.json", saved_page)
    write_file("book/pages/notes.txt", "ask about the chess club")
    expect run_command("show book")
      == CommandResult { stdout: "== page 4 (3 of 4 places)\nAbara, Chidi  Bell, Jo\nCho\n" }
  })
}

test "show gives a numbered page's section, and each late student's" with scenarios {
  on_machine(() => {
    write_file("book/pages/page-004.json", `{"section": "Grade 9",` + saved_page[1..])
    mixed = saved_page.replace(`"2.jpg"`, `"2.jpg", "section": "Grade 10"`)
    write_file("book/pages/late.json", mixed)
    write_file("book/pages/overflow.json", mixed)
    expect run_command("show book").stdout == """
      == page 4, Grade 9 (3 of 4 places)
      Abara, Chidi  Bell, Jo
      Cho

      == the late page (3 of 4 places)
      Abara, Chidi  Bell, Jo [Grade 10]
      Cho

      == the overflow page (3 of 4 places)
      Abara, Chidi  Bell, Jo
      Cho

      """
  })
}

test "a damaged page or a missing book is named" with scenarios {
  on_machine(() => {
    write_file("book/pages/page-004.json", saved_page[..50])
    expect refusal_of("show book").contains("pages/page-004.json is damaged")
    expect_refusal("show nowhere", "nowhere/: no such file or folder")
  })
}

test "a late portrait ripples through the pages, last page first" with scenarios {
  with_book("bcdef", "1:2 2:2 3:2", () => {
    expect sketch(book_on_disk()) == "1:bc 2:de 3:f"
    set_roster("abcdef")
    proofs = "Pages that need fresh proofs: 1 2 3\n"
    expect run_command("arrange book")
      == CommandResult { stdout: "Wrote page 3\nWrote page 2\nWrote page 1\n{proofs}" }
    expect sketch(book_on_disk()) == "1:ab 2:cd 3:ef"
    expect run_command("arrange book")
      == CommandResult { stdout: "No page had to change.\n{proofs}" }
  })
}

test "a corrected name moves its student, by way of the overflow page" with scenarios {
  with_book("abcd", "1:2 2:2", () => {
    write_file("book/roster.csv", roster_csv("bcd") + "a,Young,Al,al.jpg\n")
    expect run_command("arrange book").stdout.starts_with(
      "Wrote the overflow page\nWrote page 2\nWrote page 1\nRemoved the overflow page\n"
    )
    expect sketch(book_on_disk()) == "1:bc 2:da"
    expect book_on_disk()[:numbered(2)].portraits[1].photo == "al.jpg"
  })
}

test "a sent page keeps its bytes, whatever the roster and the grids now say" with scenarios {
  with_book("abdfgh", "1:2 2:2 3:2", () => {
    printed = read_file("book/pages/page-002.json")
    write_file("book/sent.txt", "2\n")
    set_grids(each("1:2 3:1 4:1 late:2", "1:2 2:9 3:1 4:1 late:2"))
    set_roster("abcefgh")
    expect run_command("arrange book").exit_code == 0
    expect sketch(book_on_disk()) == "1:ab 2:df 3:g 4:h late:ce"
    expect read_file("book/pages/page-002.json") == printed
  })
}

test "a page that's taken out of the grids is removed" with scenarios {
  with_book("abc", "1:2 2:2", () => {
    set_grids("2:3")
    expect run_command("arrange book").exit_code == 0
    expect sketch(book_on_disk()) == "2:abc"
  })
}

test "a page needs a fresh proof from when it changes until it's marked" with scenarios {
  with_book("abcdef", "1:2 2:2 3:2", () => {
    pages = page_files()
    expect run_command("proofed book 1 3")
      == CommandResult { stdout: "Pages that need fresh proofs: 2\n" }
    expect run_command("proofed book 2")
      == CommandResult { stdout: "No page needs a fresh proof.\n" }
    expect page_files() == pages

    write_file("book/roster.csv", roster_csv("abcde") + "f,f,,retake.jpg\n")
    expect run_command("arrange book").stdout == "Wrote page 3\nPages that need fresh proofs: 3\n"
    expect_refusal("proofed book 3 9", "page 9 isn't in the book")
    expect_refusal("proofed book 3 overflow", "overflow isn't a page number or the word late")
    expect run_command("arrange book").stdout
      == "No page had to change.\nPages that need fresh proofs: 3\n"
  })
}

test "duplicates are removed from the open pages, and never from a sent one" with scenarios {
  with_book("abcd", "1:2 2:2 3:2", () => {
    put_pages("1:aab 2:bc 3:d overflow:d")
    write_file("book/sent.txt", "2\n")
    result = run_command("arrange book")
    expect result.exit_code == 0 and result.stdout.count("Duplicate removed") == 3
    expect sketch(book_on_disk()) == "1:a 2:bc 3:d"
  })
}

test "a page whose file is a link to another page is refused" with scenarios {
  with_book("abcd", "1:2 2:2", () => {
    write_file("book/sent.txt", each("1\n", "2\n"))
    remove_file("book/pages/page-002.json")
    make_link("page-001.json", "book/pages/page-002.json")
    expect_refusal("arrange book", "pages/page-002.json isn't an ordinary file")
  })
}

test "a dangling link at proofed.json doesn't make a page's file" with scenarios {
  with_book("abcd", "1:2 2:2", () => {
    make_link("pages/page-009.json", "book/proofed.json")
    expect_refusal("proofed book 1", "book/proofed.json isn't an ordinary file or a link to one")
  })
}

table BookFile | file_name: Str | is_read_by_proofed: Bool {
  roster       | "roster.csv"   | false
  grids        | "grids.csv"    | false
  sent         | "sent.txt"     | true
  proofs       | "proofed.json" | true
}

// The simulated disk has no pipes, so test/pipes.py tries those.
type Oddity = folder | link_to_folder | dangling_link

fn Oddity.make(self, at: Path) {
  match self {
    :folder => main_host().run_function(() => io.make_folders(at))
    :link_to_folder => make_link("pages", at)
    :dangling_link => make_link("nowhere", at)
  }
}

test "a command refuses any odd thing in place of a file that it reads" with scenarios {
  with_book("abcd", "1:2 2:2", () => {
    expect run_command("proofed book 2").exit_code == 0
    file = each(BookFile.all)
    remove_file("book/{file.file_name}")
    each(Oddity.all).make("book/{file.file_name}")
    message = "book/{file.file_name} isn't an ordinary file or a link to one"
    for command in ["arrange book", "arrange book -n", "send book 2"] {
      expect_refusal(command, message)
    }

    if file.is_read_by_proofed { expect_refusal("proofed book 1", message) }
    expect run_command("show book").exit_code == 0
  })
}

test "a link to an ordinary file is followed" with scenarios {
  with_book("abcd", "1:2 2:2", () => {
    expect run_command("proofed book 2").exit_code == 0
    file = each(BookFile.all)
    main_host().run_function(() => io.rename("book/{file.file_name}", "book/other"))
    make_link("other", "book/{file.file_name}")
    expect run_command("proofed book 1").exit_code == 0
    expect run_command("arrange book")
      == CommandResult { stdout: "No page had to change.\nNo page needs a fresh proof.\n" }
    expect run_command("send book 1") == CommandResult { stdout: "Sent page 1\n" }
    expect read_file(if file is :sent { "book/other" } else { "book/sent.txt" }) == "1\n"
  })
}

test "a page that's sent after a comment with no line end stays as it was" with scenarios {
  roster = roster_header
    + "1,Abara,Chidi,1.jpg\n2,Cho,Min,2.jpg\n3,Evans,Ruth,3.jpg\n"
    + "4,Haddad,Omar,4.jpg\n5,\"Ito, Jr.\",\"Ken \"\"Kit\"\"\",5.jpg\n"
  with_files(roster, grids_csv("1:2 2:2 3:2 late:2"), () => {
    write_file("book/sent.txt", "# sent pages")
    expect run_command("arrange book") == CommandResult {
      stdout: "Wrote page 1\nWrote page 2\nWrote page 3\nWrote the late page\n"
        + "Pages that need fresh proofs: 1 2 3 late\n",
    }

    proofs = "Pages that need fresh proofs: 3 late\n"
    expect run_command("proofed book 1 2") == CommandResult { stdout: proofs }
    expect_refusal("send book 1 3", "nothing was sent: page 3 needs a proof")
    expect run_command("send book 2") == CommandResult { stdout: "Sent page 2\n" }

    write_file("book/roster.csv", roster + "6,Fox,Sam,6.jpg\n")
    expect_refusal("send book 1", unfinished)
    expect run_command("arrange book")
      == CommandResult { stdout: "Wrote the late page\nOn the late page: Fox, Sam (6)\n{proofs}" }
    expect run_command("send book 2 1 1")
      == CommandResult { stdout: "Sent page 1\nPage 2 was already sent\n" }
    expect read_file("book/sent.txt") == "# sent pages\n2\n1\n"
  })
}

test "send names each page once, in the book's order, and deleting its line reopens it"
    with scenarios {
  with_book("abc", "2:1 10:1 late:1", () => {
    expect run_command("proofed book 2 10 late").exit_code == 0
    pages = page_files()
    expect run_command("send book LATE 10 02 late 2")
      == CommandResult { stdout: "Sent page 2\nSent page 10\nSent the late page\n" }
    expect read_file("book/sent.txt") == "2\n10\nlate\n" and page_files() == pages

    write_file("book/sent.txt", "late # by courier\r\n02")
    expect run_command("send book late 2")
      == CommandResult { stdout: "Page 2 was already sent\nThe late page was already sent\n" }
    expect read_file("book/sent.txt") == "late # by courier\r\n02"
    expect run_command("send book 10") == CommandResult { stdout: "Sent page 10\n" }
  })
}

test "send is refused for the first thing that's wrong" with scenarios {
  with_book("bcd", "1:2 2:2 late:1", () => {
    write_file("book/sent.txt", "2\n")
    set_roster("abcdef")
    expect_refusal("send book 1 9", "page 9 isn't in the book")
    expect_refusal("send book overflow", "overflow isn't a page number or the word late")
    expect_refusal(
      "send book 1",
      "3 students can't fit alphabetically, and the late page needs a grid in grids.csv with that many places",
    )

    set_roster("abcd")
    expect_refusal("send book {each("1", "2")}", unfinished)
    expect run_command("arrange book").exit_code == 0
    expect_refusal(
      "send book late 2 1",
      "nothing was sent: page 1 needs a proof, the late page needs a proof",
    )

    // Page 2 never had a proof, but it's past needing one.
    expect run_command("send book 2") == CommandResult { stdout: "Page 2 was already sent\n" }
  })
}

test "send is refused for a page that has changed since its proof, or that's still to be removed"
    with scenarios {
  with_book("bc", "1:2 2:2", () => {
    expect run_command("proofed book 1 2").exit_code == 0
    put_pages(each("overflow:b", "3:"))
    expect_refusal("send book 1", unfinished)
    set_roster("ac")
    expect run_command("arrange book").exit_code == 0
    expect_refusal("send book 1 2", "nothing was sent: page 1 needs a proof")
  })
}

test "a student on two sent pages doesn't stop another page being sent" with scenarios {
  with_book("abcd", "1:2 2:2 3:2", () => {
    put_pages("2:bc")
    write_file("book/sent.txt", "1\n2\n")
    expect run_command("arrange book").exit_code == 1
    expect run_command("proofed book 3").exit_code == 0
    expect run_command("send book 3") == CommandResult { stdout: "Sent page 3\n" }
  })
}

// Otherwise a send that had stopped with 3 could be refused when it was run again.
test "sending any pages of a finished book leaves it finished" (
  first: Edition,
  second: Edition,
  sendings: [[Bool; 5]; 2],
) with scenarios {
  has_sections = each(false, true)
  on_machine(() => {
    write_file("book/sent.txt", "")
    for round, edition in [first, second] {
      edition.write(has_sections)
      expect run_command("arrange book").exit_code == 0
      names = in_book_order(book_on_disk().keys())

      // The late page is kept open for the second edition.
      chosen = names.filter(name => match name {
        :numbered(number) => sendings[round][number]
        else => round == 1 and sendings[round][0]
      })

      if chosen.is_empty() { continue }

      labels = chosen.map(name => name.label()).join(" ")
      expect run_command("proofed book {labels}").exit_code == 0
      expect run_command("send book {labels}").exit_code == 0
      expect run_command("send book {labels}").stdout.count("already sent") == chosen.size
    }
  })
}

fn page_before_sections(id: Int, last_name: Str, first_name: Str) -> Text {
  """
    \{
      "grid": \{
        "rows": 1,
        "columns": 1
      },
      "portraits": [
        \{
          "id": "{id}",
          "last_name": "{last_name}",
          "first_name": "{first_name}",
          "photo": "{id}.jpg"
        }
      ]
    }

    """
}

const proofs_before_sections = """
  \{"fingerprints": \{
    "page-001.json": "826e1090df3b54bf4dd842fb0f64f0b704b7cd853a8f58a4b523d40c45feae3b",
    "page-002.json": "d15914262acfab54bf5ca337f3f7ee2697c6d81b6b5f52411ee6645158225863",
    "late.json": "d8e007111d973cc9b50d0a7503788c8afb0a13623689ea0a65d9a8384c321f3e"
  }}
  """

test "a book from before there were sections keeps its pages and its proofs" with scenarios {
  roster = "id,last_name,first_name,photo,grade\n"
    + "1,Abara,Chidi,1.jpg,10\n2,Cho,Min,2.jpg,9\n3,Evans,Ruth,3.jpg,10\n"
  with_files(roster, grids_csv("1:1 2:1 late:1"), () => {
    write_file("book/sent.txt", "1\n")
    write_file("book/pages/page-001.json", page_before_sections(1, "Abara", "Chidi"))
    write_file("book/pages/page-002.json", page_before_sections(2, "Cho", "Min"))
    write_file("book/pages/late.json", page_before_sections(3, "Evans", "Ruth"))
    write_file("book/proofed.json", proofs_before_sections)
    before = all_files()
    expect run_command("arrange book") == CommandResult {
      stdout: "No page had to change.\nOn the late page: Evans, Ruth (3)\nNo page needs a fresh proof.\n",
    }

    expect all_files() == before
  })
}

test "a page whose section changes needs a fresh proof, even if it's blank" with scenarios {
  with_book("a/X b/Y", "1:1/X 2:1/Y 3:1/X", () => {
    expect run_command("proofed book 1 2 3").exit_code == 0
    set_grids("1:1/X 2:1/Y " + each("3:1/Y", "3:1"))
    expect run_command("arrange book").stdout == "Wrote page 3\nPages that need fresh proofs: 3\n"
  })
}

test "the late page needs a fresh proof if a student on it changes section, until it's sent"
    with scenarios {
  with_book("az/X b/Y c", "1:1/X 2:1/Y 3:1 late:1", () => {
    expect run_command("proofed book 1 2 3 late").exit_code == 0
    set_roster("a/X b/Y cz")
    expect run_command("arrange book").stdout
      == "Wrote the late page\nOn the late page: z (z)\nPages that need fresh proofs: late\n"
    set_roster("a/X bz/Y c")
    expect run_command("arrange book").stdout
      == "Wrote the late page\nOn the late page, from Y: z (z)\nPages that need fresh proofs: late\n"

    expect run_command("proofed book late").exit_code == 0
    write_file("book/sent.txt", "late\n")
    expect run_command("arrange book").stdout == nothing_to_do("")
    set_roster("az/X b/Y c")
    expect run_command("arrange book").stdout
      == nothing_to_do("Corrected, but already sent on the late page: z (z)\n")
  })
}

test "a sent page keeps its section and its students, even once its line is gone" with scenarios {
  with_book("am/X b/Y", "1:1/X 2:1/X 3:2/Y", () => {
    expect run_command("proofed book 1 2 3").exit_code == 0
    write_file("book/sent.txt", "2\n")
    set_grids(each("1:1/X 2:9/X 3:2/Y", "1:1/X 3:2/Y"))
    expect run_command("arrange book").stdout == nothing_to_do("")
    set_roster("a/X bm/Y")
    expect run_command("arrange book").stdout
      == nothing_to_do("Corrected, but already sent on page 2: m (m)\n")
    expect sketch(book_on_disk()) == "1:a/X 2:m/X 3:b/Y"
  })
}

fn grades_roster(cho: Str, ito: Str, ninth: Str = "Grade 9") -> Text {
  """
    id,last_name,first_name,photo,section
    8,Nguyen,Bao,8.jpg,Grade 10
    1,Abara,Chidi,1.jpg,{ninth}
    6,Bell,Jo,6.jpg,Grade 10
    2,Cho,Min,2.jpg,{cho}
    3,Evans,Ruth,3.jpg,{ninth}
    4,Haddad,Omar,4.jpg,{ninth}
    5,Ito,Ann,5.jpg,{ito}
    7,Kowalski,Ewa,7.jpg,Grade 10

    """
}

fn grades_grids(ninth: Str) -> Text {
  "page,rows,columns,section\n1,1,2,{ninth}\n2,1,2,{ninth}\n3,1,2,Grade 10\n4,2,2,Grade 10\nlate,1,2,\n"
}

test "a book goes to the printer a grade at a time" with scenarios {
  with_files(grades_roster(cho: " Grade 9 ", ito: "Grade 9"), grades_grids("Grade 9"), () => {
    expect run_command("arrange book") == CommandResult {
      stdout: "Wrote page 1\nWrote page 2\nWrote page 3\nWrote page 4\nWrote the late page\n"
        + "On the late page, from Grade 9: Ito, Ann (5)\nPages that need fresh proofs: 1 2 3 4 late\n",
    }

    expect run_command("show book") == CommandResult {
      stdout: """
        == page 1, Grade 9 (2 of 2 places)
        Abara, Chidi  Cho, Min

        == page 2, Grade 9 (2 of 2 places)
        Evans, Ruth  Haddad, Omar

        == page 3, Grade 10 (2 of 2 places)
        Bell, Jo  Kowalski, Ewa

        == page 4, Grade 10 (1 of 4 places)
        Nguyen, Bao

        == the late page (1 of 2 places)
        Ito, Ann [Grade 9]

        """,
    }

    proofs = "Pages that need fresh proofs: 3 4 late\n"
    expect run_command("proofed book --section 'Grade 9'") == CommandResult { stdout: proofs }
    expect run_command("send book --section 'Grade 9'")
      == CommandResult { stdout: "Sent page 1\nSent page 2\n" }

    roster = grades_roster(cho: "Grade 10", ito: "Grade 10") + "9,Dean,Sam,9.jpg,Grade 9\n"
    write_file("book/roster.csv", roster)
    expect run_command("arrange book") == CommandResult {
      stdout: "Wrote page 4\nWrote page 3\nWrote the late page\n"
        + "Corrected, but already sent on page 1: Cho, Min (2)\n"
        + "On the late page, from Grade 9: Dean, Sam (9)\n{proofs}",
    }

    write_file("book/roster.csv", roster + "10,Young,Al,10.jpg,grade 10\n")
    expect_refusal(
      "arrange book",
      `Young, Al (10) is in section "grade 10", which has no numbered page`,
    )

    write_file(
      "book/roster.csv",
      grades_roster(cho: "Grade 10", ito: "Grade 10", ninth: "Freshmen")
        + "9,Dean,Sam,9.jpg,Freshmen\n",
    )
    write_file("book/grids.csv", grades_grids("Freshmen"))
    expect_refusal(
      "arrange book",
      `page 1 was sent in section "Grade 9", but grids.csv has it in section "Freshmen"`,
    )
  })
}

test "a section stands for its numbered pages, and never the late page" with scenarios {
  with_book("acd/X b/Y", "2:1/X 3:1/Y 10:1/X late:1", () => {
    choice = each("2 10", "--section X", "--section ' X\u{a0}'")
    write_file("book/sent.txt", "2\n")
    expect_refusal("send book {choice}", "nothing was sent: page 10 needs a proof")
    expect run_command("proofed book {choice}").stdout == "Pages that need fresh proofs: 3 late\n"
    expect run_command("send book {choice}").stdout == "Page 2 was already sent\nSent page 10\n"
    expect read_file("book/sent.txt") == "2\n10\n"

    // The sent page was only marked if it was named by its number.
    write_file("book/sent.txt", "")
    stale = if choice == "2 10" { "3 late" } else { "2 3 late" }
    expect run_command("arrange book").stdout.ends_with("fresh proofs: {stale}\n")
  })
}

test "a section goes by the pages' files, and not by the grids" with scenarios {
  with_book("a/X b/Y", "1:1/X 2:1/Y", () => {
    set_grids("1:1/Y 2:1/X 3:1/Z")
    expect run_command("proofed book --section X").stdout == "Pages that need fresh proofs: 2\n"
    expect_refusal("send book --section X", unfinished)
    expect_refusal("{each("proofed", "send")} book --section Z", `no page is in section "Z"`)
  })
}

test "proofed and send need either pages or a section that the book has" with scenarios {
  with_book("a/X b", "1:1/X 2:1", () => {
    expect run_command("proofed book 1").exit_code == 0
    command = each("proofed", "send")
    expect_refusal("{command} book --section x", `no page is in section "x"`)

    (choice, message) = each(
      ("", "either pages or --section"),
      ("1 --section X", "either pages or --section"),
      ("--section ''", "can't be blank"),
      ("--section ' \u{a0}'", "can't be blank"),
    )
    expect refusal_of("{command} book {choice}").contains(message)
  })
}

test "one grade is brought up to date while another's proofs are out" with scenarios {
  ninth = sectioned_roster_header
    + "1,Abara,Chidi,1.jpg,Grade 9\n2,Cho,Min,2.jpg,Grade 9\n3,Evans,Ruth,3.jpg,Grade 9\n"
  tenth = "6,Bell,Jo,6.jpg,Grade 10\n7,Kowalski,Ewa,7.jpg,Grade 10\n8,Nguyen,Bao,8.jpg,Grade 10\n"
  grids = "page,rows,columns,section\n1,1,2,Grade 9\n2,1,2,Grade 9\n3,1,2,Grade 10\nlate,1,3,\n"
  with_files(ninth + tenth, grids, () => {
    nguyen = "On the late page, from Grade 10: Nguyen, Bao (8)\n"
    expect run_command("arrange book --section 'Grade 10'") == CommandResult {
      stdout: "Wrote page 3\nWrote the late page\n{nguyen}Pages that need fresh proofs: 3 late\n",
    }

    proofs = "Pages that need fresh proofs: 1 2 3 late\n"
    expect run_command("arrange book")
      == CommandResult { stdout: "Wrote page 1\nWrote page 2\n{nguyen}{proofs}" }
    expect run_command("proofed book 1 2 late")
      == CommandResult { stdout: "Pages that need fresh proofs: 3\n" }

    write_file(
      "book/roster.csv",
      ninth
        + "4,Baker,Tom,4.jpg,Grade 9\n5,Ito,Ann,5.jpg,Grade 9\n"
        + "7,Kowalski,Ewa,7.jpg,Grade 10\n8,Nguyen,Bao Anh,8.jpg,Grade 10\n",
    )
    before = all_files()
    changes = "Wrote page 2\nWrote page 1\nWrote the late page\n"
      + "On the late page, from Grade 9: Ito, Ann (5)\n{proofs}"
    expect run_command("arrange book --section ' Grade 9 ' --dry-run") == CommandResult {
      stdout: "This is a dry run, and changed nothing. A real run would report:\n{changes}",
    }

    expect all_files() == before
    expect run_command("arrange book --section 'Grade 9'") == CommandResult { stdout: changes }
    expect run_command("show book") == CommandResult {
      stdout: """
        == page 1, Grade 9 (2 of 2 places)
        Abara, Chidi  Baker, Tom

        == page 2, Grade 9 (2 of 2 places)
        Cho, Min  Evans, Ruth

        == page 3, Grade 10 (2 of 2 places)
        Bell, Jo  Kowalski, Ewa

        == the late page (2 of 3 places)
        Ito, Ann [Grade 9]  Nguyen, Bao [Grade 10]

        """,
    }

    expect_refusal("arrange book --section 'grade 10'", `no page is in section "grade 10"`)
    expect run_command("arrange book --section 'Grade 10'") == CommandResult {
      stdout: "No longer in the book: Bell, Jo (6)\nWrote page 3\nWrote the late page\n{proofs}",
    }
  })
}

test "arrange's help shows --section, and a blank one is refused" with scenarios {
  with_book("a/X b", "1:1/X 2:1", () => {
    for help in ["--help", "arrange --help"] {
      expect run_command(help).stdout.contains("--section NAME")
    }

    set_roster("c/X d")
    expect refusal_of("arrange book --section {each("''", "' \u{a0}'")}").contains("can't be blank")
  })
}

test "another section's page needs a proof only while it's there, and its edits hold up send"
    with scenarios {
  with_book("a/X m/Y", "1:1/X 2:1/Y", () => {
    set_roster("b/X m/Y")
    set_grids("1:1/X 3:1/Y")
    expect run_command("arrange book --section X").stdout
      == "No longer in the book: a (a)\nWrote page 1\nPages that need fresh proofs: 1 2\n"
    expect run_command("proofed book --section X").exit_code == 0
    expect_refusal("send book --section X", unfinished)
    expect run_command("arrange book --section Y").stdout
      == "Wrote page 3\nRemoved page 2\nPages that need fresh proofs: 3\n"
    expect run_command("send book --section X") == CommandResult { stdout: "Sent page 1\n" }
  })
}

fn changed_since_proof(title: Str, label: Str, file_name: Str) -> Text {
  "{title} was sent, but isn't as it was at its last proof. Put the printer's copy back as "
    + "pages/{file_name} or, if that file is what the printer has, run proofed BOOK {label}"
}

const page_1_changed = changed_since_proof("page 1", "1", "page-001.json")

const arranging_and_sending: List<Text> = [
  "arrange book",
  "arrange book -n",
  "arrange book --section G9",
  "arrange book --section G10",
  "arrange book --section G10 -n",
  "send book 1",
  "send book 3",
  "send book --section G10",
]

test "a sent page that isn't as it was proofed holds up the book, until it's put back"
    with scenarios {
  with_restored_backup(printed => {
    for command in arranging_and_sending { expect_refusal(command, page_1_changed) }
    expect run_command("show book").exit_code == 0

    write_file("book/pages/page-001.json", printed)
    for command in arranging_and_sending { expect run_command(command).exit_code == 0 }
    expect sketch(book_on_disk()) == "1:61/G9 2:23/G9 3:45/G10 late:"
  })
}

test "a changed sent page is accepted once it's proofed by its number, and not by its section"
    with scenarios {
  with_restored_backup(_ => {
    proofs = CommandResult { stdout: "Pages that need fresh proofs: late\n" }
    expect run_command("proofed book --section G9") == proofs
    expect_refusal("send book 2", page_1_changed)
    expect run_command("proofed book 1") == proofs
    expect run_command("arrange book") == CommandResult {
      stdout: """
        Wrote page 2
        Wrote the late page
        Duplicate removed: Cho, Min (2)
        On the late page, from G9: Aaron, Lee (6)
        Pages that need fresh proofs: 2 late

        """,
    }
  })
}

test "proofing a section that has all been sent marks nothing" with scenarios {
  with_restored_backup(_ => {
    write_file("book/sent.txt", "1\n2\n")
    before = all_files()
    expect run_command("proofed book --section G9")
      == CommandResult { stdout: "Pages that need fresh proofs: late\n" }
    expect all_files() == before
  })
}

test "pages that were listed by hand are held to their last proofs, if they've had any"
    with scenarios {
  with_book("bcd", "1:1 2:1 late:1", () => {
    expect run_command("proofed book 1 late").exit_code == 0
    set_roster("ace")
    expect run_command("arrange book").exit_code == 0
    write_file("book/sent.txt", "late\n2\n1\n")

    // There's no room for z either, but that goes by pages which can't be trusted.
    set_roster("acez")
    late_page_changed = changed_since_proof("the late page", "late", "late.json")
    expect_refusal("arrange book", "{page_1_changed}; {late_page_changed}")

    set_roster("ace")
    expect run_command("proofed book 1").exit_code == 0
    expect_refusal("send book 2", late_page_changed)
    expect run_command("proofed book late").exit_code == 0
    expect run_command("arrange book").stdout == nothing_to_do("")
  })
}

test "a second --section is refused, however it's spelled" with scenarios {
  with_book("a/X b/Y", "1:1/X 2:1/Y", () => {
    expect run_command("proofed book 1 2").exit_code == 0
    command = each("arrange", "arrange -n", "proofed", "send")
    for arguments in [
      "book --section X --section Y",
      "book --section X --section X",
      "book --section=X --section Y",
      "book --section=X --section=X",
      "book --section '' --section Y",
      "--section X book --section=Y",
      "--section X --section Y --section X book",
    ] {
      expect refusal_of("{command} {arguments}").contains("--section")
    }
  })
}

test "a second --dry-run is harmless, and is accepted" with scenarios {
  with_book("a", "1:1", () => {
    expect run_command("arrange book -n --dry-run -n") == run_command("arrange book -n")
  })
}

test "every command works the same however the book's path is spelled" with scenarios {
  with_book("bc", "1:2 2:2", () => {
    book = each(
      "book",
      "book/",
      "book/.",
      "book/./",
      "book/./.",
      "book//.",
      "./book/.",
      "book/pages/../.",
    )
    set_roster("abc")
    changes = "Wrote page 2\nWrote page 1\nPages that need fresh proofs: 1 2\n"
    expect run_command("arrange {book} -n").stdout.ends_with(changes)
    expect run_command("arrange {book}") == CommandResult { stdout: changes }
    expect run_command("proofed {book} 1")
      == CommandResult { stdout: "Pages that need fresh proofs: 2\n" }
    expect run_command("send {book} 1") == CommandResult { stdout: "Sent page 1\n" }
    expect run_command("show {book}") == run_command("show book")
    expect sketch(book_on_disk()) == "1:ab 2:c" and read_file("book/sent.txt") == "1\n"
  })
}

test "a path that ends in /. gets the same refusals as one that doesn't" with scenarios {
  with_book("a", "1:1", () => {
    remove_file("book/sent.txt")
    expect_refusal("arrange book/.", "book/sent.txt: no such file or folder")
    expect_refusal("arrange nowhere/.", "nowhere/: no such file or folder")
  })
}

test "a restored book is mended, and then a row is lost and an id reused" with scenarios {
  with_restored_backup(_ => {
    expect run_command("proofed book 1").exit_code == 0
    expect run_command("arrange book").exit_code == 0
    expect_refusal("send book --section G9 --section G10", "--section was given twice (see --help)")

    write_file(
      "book/roster.csv",
      sectioned_roster_header
        + "1,Abara,Chidi,1-retake.jpg,G9\n2,Young,Al,7.jpg,G9\n3,Evans,Ruth,3.jpg,G9\n"
        + "5,Kowalski,Ewa,5.jpg,G10\n6,Aaron,Lee,6.jpg,G9\n",
    )
    expect run_command("arrange book") == CommandResult {
      stdout: """
        No longer in the book: Bell, Jo (4)
        Wrote page 3
        Corrected, but already sent on page 1: Abara, Chidi (1)
        Corrected, but already sent on page 1: Cho, Min (2), now Young, Al on the roster
        On the late page, from G9: Aaron, Lee (6)
        Pages that need fresh proofs: 2 3 late

        """,
    }

    expect run_command("show book/.") == CommandResult {
      stdout: """
        == page 1, G9 (2 of 2 places)
        Abara, Chidi  Cho, Min

        == page 2, G9 (1 of 2 places)
        Evans, Ruth

        == page 3, G10 (1 of 2 places)
        Kowalski, Ewa

        == the late page (1 of 2 places)
        Aaron, Lee [G9]

        """,
    }
  })
}

test "a spreadsheet's export is arranged, corrected, and then found too long for its grids"
    with scenarios {
  exported = "\u{feff}Last Name,First Name,ID,Homeroom,Photo\r\nO'Brien,Pat,1,12,1.jpg\r\n"
    + "Álvarez,Inés,2,12,2.jpg\r\nde la Cruz,Leo,3,12,3.jpg\r\nDean,Sam,4,12,4.jpg\r\n"
    + "Lin,Amy,5,12,5.jpg\r\nLi,Zoe,6,12,6.jpg\r\n,,,,\r\n"
  with_files(exported, grids_csv("1:2 2:2 3:2 late:1"), () => {
    proofs = "Pages that need fresh proofs: 1 2 3 late\n"
    expect run_command("arrange book") == CommandResult {
      stdout: "Wrote page 1\nWrote page 2\nWrote page 3\nWrote the late page\n{proofs}",
    }

    corrected = exported.replace("Álvarez", "Zamora")
    write_file("book/roster.csv", corrected)
    expect run_command("arrange book") == CommandResult {
      stdout: "Wrote the overflow page\nWrote page 2\nWrote page 3\nWrote page 1\n"
        + "Removed the overflow page\n{proofs}",
    }

    write_file("book/roster.csv", corrected.replace("Dean,Sam,4,12,4.jpg\r\n", ""))
    set_grids("1:2 2:3 late:1")
    expect run_command("arrange book -n") == CommandResult {
      stdout: """
        This is a dry run, and changed nothing. A real run would report:
        No longer in the book: Dean, Sam (4)
        Wrote page 1
        Wrote page 2
        Removed page 3
        Pages that need fresh proofs: 1 2 late

        """,
    }

    set_grids("1:2 late:1")
    expect_refusal(
      "arrange book",
      "3 students can't fit alphabetically, and the late page needs a grid in grids.csv with that many places",
    )
    expect run_command("show book") == CommandResult {
      stdout: """
        == page 1 (2 of 2 places)
        Dean, Sam  de la Cruz, Leo

        == page 2 (2 of 2 places)
        Li, Zoe  Lin, Amy

        == page 3 (2 of 2 places)
        O'Brien, Pat  Zamora, Inés

        == the late page (0 of 1 places)

        """,
    }
  })
}
