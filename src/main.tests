// These tests run the real main on a simulated machine.
import server/scenarios {
  CommandResult, main_host, read_file, remove_file, run_command, write_file,
}
import ./samples { grids_csv, roster_csv, sectioned_roster_header, sketch }
import ./scenes/helpers/books {
  all_files, book_on_disk, expect_refusal, make_link, put_pages, refusal_of, set_grids, set_roster,
  unfinished, with_book, with_files,
}
import ./scenes/helpers/prepared { with_restored_backup }

// Runs a scene on a machine that has the program and an empty disk.
pub fn on_machine(scene: fn()) { scenarios.run(main, autostart: false, scene) }

const saved_page = """
  \{"grid": \{"rows": 2, "columns": 2}, "portraits": [
    \{"id": "1", "last_name": "Abara", "first_name": "Chidi", "photo": "1.jpg"},
    \{"id": "2", "last_name": "Bell", "first_name": "Jo", "photo": "2.jpg"},
    \{"id": "3", "last_name": "Cho", "first_name": "", "photo": ""}
  ]}
  """

test "show draws the pages, and passes over other files" with scenarios {
  on_machine(() => {
    write_file("book/pages/page-004.json", saved_page)
    write_file("book/pages/notes.txt", "ask about the chess club")
    expect run_command("show book")
      == CommandResult { stdout: "== page 4 (3 of 4 places)\nAbara, Chidi  Bell, Jo\nCho\n" }
  })
}

test "show gives a numbered page's section, and each late student's" with scenarios {
  on_machine(() => {
    write_file("book/pages/page-004.json", `{"section": "Grade 9",` + saved_page[1..])
    mixed = saved_page.replace(`"2.jpg"`, `"2.jpg", "section": "Grade 10"`)
    write_file("book/pages/late.json", mixed)
    write_file("book/pages/overflow.json", mixed)
    expect run_command("show book").stdout == """
      == page 4, Grade 9 (3 of 4 places)
      Abara, Chidi  Bell, Jo
      Cho

      == the late page (3 of 4 places)
      Abara, Chidi  Bell, Jo [Grade 10]
      Cho

      == the overflow page (3 of 4 places)
      Abara, Chidi  Bell, Jo
      Cho

      """
  })
}

test "a damaged page or a missing book is named" with scenarios {
  on_machine(() => {
    write_file("book/pages/page-004.json", saved_page[..50])
    expect refusal_of("show book").contains("pages/page-004.json is damaged")
    expect_refusal("show nowhere", "nowhere/: no such file or folder")
  })
}

test "a late portrait ripples through the pages, last page first" with scenarios {
  with_book("bcdef", "1:2 2:2 3:2", () => {
    expect sketch(book_on_disk()) == "1:bc 2:de 3:f"
    set_roster("abcdef")
    proofs = "Pages that need fresh proofs: 1 2 3\n"
    expect run_command("arrange book")
      == CommandResult { stdout: "Wrote page 3\nWrote page 2\nWrote page 1\n{proofs}" }
    expect sketch(book_on_disk()) == "1:ab 2:cd 3:ef"
    expect run_command("arrange book")
      == CommandResult { stdout: "No page had to change.\n{proofs}" }
  })
}

test "a corrected name moves its student, by way of the overflow page" with scenarios {
  with_book("abcd", "1:2 2:2", () => {
    write_file("book/roster.csv", roster_csv("bcd") + "a,Young,Al,al.jpg\n")
    expect run_command("arrange book").stdout.starts_with(
      "Wrote the overflow page\nWrote page 2\nWrote page 1\nRemoved the overflow page\n"
    )
    expect sketch(book_on_disk()) == "1:bc 2:da"
    expect book_on_disk()[:numbered(2)].portraits[1].photo == "al.jpg"
  })
}

test "a page that's taken out of the grids is removed" with scenarios {
  with_book("abc", "1:2 2:2", () => {
    set_grids("2:3")
    expect run_command("arrange book").exit_code == 0
    expect sketch(book_on_disk()) == "2:abc"
  })
}

test "duplicates are removed from the open pages, and never from a sent one" with scenarios {
  with_book("abcd", "1:2 2:2 3:2", () => {
    put_pages("1:aab 2:bc 3:d overflow:d")
    write_file("book/sent.txt", "2\n")
    result = run_command("arrange book")
    expect result.exit_code == 0 and result.stdout.count("Duplicate removed") == 3
    expect sketch(book_on_disk()) == "1:a 2:bc 3:d"
  })
}

test "a page whose file is a link to another page is refused" with scenarios {
  with_book("abcd", "1:2 2:2", () => {
    write_file("book/sent.txt", each("1\n", "2\n"))
    remove_file("book/pages/page-002.json")
    make_link("page-001.json", "book/pages/page-002.json")
    expect_refusal("arrange book", "pages/page-002.json isn't an ordinary file")
  })
}

test "a dangling link at proofed.json doesn't make a page's file" with scenarios {
  with_book("abcd", "1:2 2:2", () => {
    make_link("pages/page-009.json", "book/proofed.json")
    expect_refusal("proofed book 1", "book/proofed.json isn't an ordinary file or a link to one")
  })
}

table BookFile | file_name: Str | is_read_by_proofed: Bool {
  roster       | "roster.csv"   | false
  grids        | "grids.csv"    | false
  sent         | "sent.txt"     | true
  proofs       | "proofed.json" | true
}

// The simulated disk has no pipes, so test/pipes.py tries those.
type Oddity = folder | link_to_folder | dangling_link

fn Oddity.make(self, at: Path) {
  match self {
    :folder => main_host().run_function(() => io.make_folders(at))
    :link_to_folder => make_link("pages", at)
    :dangling_link => make_link("nowhere", at)
  }
}

test "a command refuses any odd thing in place of a file that it reads" with scenarios {
  with_book("abcd", "1:2 2:2", () => {
    expect run_command("proofed book 2").exit_code == 0
    file = each(BookFile.all)
    remove_file("book/{file.file_name}")
    each(Oddity.all).make("book/{file.file_name}")
    message = "book/{file.file_name} isn't an ordinary file or a link to one"
    for command in ["arrange book", "arrange book -n", "send book 2"] {
      expect_refusal(command, message)
    }

    if file.is_read_by_proofed { expect_refusal("proofed book 1", message) }
    expect run_command("show book").exit_code == 0
  })
}

test "a link to an ordinary file is followed" with scenarios {
  with_book("abcd", "1:2 2:2", () => {
    expect run_command("proofed book 2").exit_code == 0
    file = each(BookFile.all)
    main_host().run_function(() => io.rename("book/{file.file_name}", "book/other"))
    make_link("other", "book/{file.file_name}")
    expect run_command("proofed book 1").exit_code == 0
    expect run_command("arrange book")
      == CommandResult { stdout: "No page had to change.\nNo page needs a fresh proof.\n" }
    expect run_command("send book 1") == CommandResult { stdout: "Sent page 1\n" }
    expect read_file(if file is :sent { "book/other" } else { "book/sent.txt" }) == "1\n"
  })
}

fn page_before_sections(id: Int, last_name: Str, first_name: Str) -> Text {
  """
    \{
      "grid": \{
        "rows": 1,
        "columns": 1
      },
      "portraits": [
        \{
          "id": "{id}",
          "last_name": "{last_name}",
          "first_name": "{first_name}",
          "photo": "{id}.jpg"
        }
      ]
    }

    """
}

const proofs_before_sections = """
  \{"fingerprints": \{
    "page-001.json": "826e1090df3b54bf4dd842fb0f64f0b704b7cd853a8f58a4b523d40c45feae3b",
    "page-002.json": "d15914262acfab54bf5ca337f3f7ee2697c6d81b6b5f52411ee6645158225863",
    "late.json": "d8e007111d973cc9b50d0a7503788c8afb0a13623689ea0a65d9a8384c321f3e"
  }}
  """

test "a book from before there were sections keeps its pages and its proofs" with scenarios {
  roster = "id,last_name,first_name,photo,grade\n"
    + "1,Abara,Chidi,1.jpg,10\n2,Cho,Min,2.jpg,9\n3,Evans,Ruth,3.jpg,10\n"
  with_files(roster, grids_csv("1:1 2:1 late:1"), () => {
    write_file("book/sent.txt", "1\n")
    write_file("book/pages/page-001.json", page_before_sections(1, "Abara", "Chidi"))
    write_file("book/pages/page-002.json", page_before_sections(2, "Cho", "Min"))
    write_file("book/pages/late.json", page_before_sections(3, "Evans", "Ruth"))
    write_file("book/proofed.json", proofs_before_sections)
    before = all_files()
    expect run_command("arrange book") == CommandResult {
      stdout: "No page had to change.\nOn the late page: Evans, Ruth (3)\nNo page needs a fresh proof.\n",
    }

    expect all_files() == before
  })
}

fn grades_roster(cho: Str, ito: Str, ninth: Str = "Grade 9") -> Text {
  """
    id,last_name,first_name,photo,section
    8,Nguyen,Bao,8.jpg,Grade 10
    1,Abara,Chidi,1.jpg,{ninth}
    6,Bell,Jo,6.jpg,Grade 10
    2,Cho,Min,2.jpg,{cho}
    3,Evans,Ruth,3.jpg,{ninth}
    4,Haddad,Omar,4.jpg,{ninth}
    5,Ito,Ann,5.jpg,{ito}
    7,Kowalski,Ewa,7.jpg,Grade 10

    """
}

fn grades_grids(ninth: Str) -> Text {
  "page,rows,columns,section\n1,1,2,{ninth}\n2,1,2,{ninth}\n3,1,2,Grade 10\n4,2,2,Grade 10\nlate,1,2,\n"
}

test "a book goes to the printer a grade at a time" with scenarios {
  with_files(grades_roster(cho: " Grade 9 ", ito: "Grade 9"), grades_grids("Grade 9"), () => {
    expect run_command("arrange book") == CommandResult {
      stdout: "Wrote page 1\nWrote page 2\nWrote page 3\nWrote page 4\nWrote the late page\n"
        + "On the late page, from Grade 9: Ito, Ann (5)\nPages that need fresh proofs: 1 2 3 4 late\n",
    }

    expect run_command("show book") == CommandResult {
      stdout: """
        == page 1, Grade 9 (2 of 2 places)
        Abara, Chidi  Cho, Min

        == page 2, Grade 9 (2 of 2 places)
        Evans, Ruth  Haddad, Omar

        == page 3, Grade 10 (2 of 2 places)
        Bell, Jo  Kowalski, Ewa

        == page 4, Grade 10 (1 of 4 places)
        Nguyen, Bao

        == the late page (1 of 2 places)
        Ito, Ann [Grade 9]

        """,
    }

    proofs = "Pages that need fresh proofs: 3 4 late\n"
    expect run_command("proofed book --section 'Grade 9'") == CommandResult { stdout: proofs }
    expect run_command("send book --section 'Grade 9'")
      == CommandResult { stdout: "Sent page 1\nSent page 2\n" }

    roster = grades_roster(cho: "Grade 10", ito: "Grade 10") + "9,Dean,Sam,9.jpg,Grade 9\n"
    write_file("book/roster.csv", roster)
    expect run_command("arrange book") == CommandResult {
      stdout: "Wrote page 4\nWrote page 3\nWrote the late page\n"
        + "Corrected, but already sent on page 1: Cho, Min (2)\n"
        + "On the late page, from Grade 9: Dean, Sam (9)\n{proofs}",
    }

    write_file("book/roster.csv", roster + "10,Young,Al,10.jpg,grade 10\n")
    expect_refusal(
      "arrange book",
      `Young, Al (10) is in section "grade 10", which has no numbered page`,
    )

    write_file(
      "book/roster.csv",
      grades_roster(cho: "Grade 10", ito: "Grade 10", ninth: "Freshmen")
        + "9,Dean,Sam,9.jpg,Freshmen\n",
    )
    write_file("book/grids.csv", grades_grids("Freshmen"))
    expect_refusal(
      "arrange book",
      `page 1 was sent in section "Grade 9", but grids.csv has it in section "Freshmen"`,
    )
  })
}

test "a section stands for its numbered pages, and never the late page" with scenarios {
  with_book("acd/X b/Y", "2:1/X 3:1/Y 10:1/X late:1", () => {
    choice = each("2 10", "--section X", "--section ' X\u{a0}'")
    write_file("book/sent.txt", "2\n")
    expect_refusal("send book {choice}", "nothing was sent: page 10 needs a proof")
    expect run_command("proofed book {choice}").stdout == "Pages that need fresh proofs: 3 late\n"
    expect run_command("send book {choice}").stdout == "Page 2 was already sent\nSent page 10\n"
    expect read_file("book/sent.txt") == "2\n10\n"

    // The sent page was only marked if it was named by its number.
    write_file("book/sent.txt", "")
    stale = if choice == "2 10" { "3 late" } else { "2 3 late" }
    expect run_command("arrange book").stdout.ends_with("fresh proofs: {stale}\n")
  })
}

test "a section goes by the pages' files, and not by the grids" with scenarios {
  with_book("a/X b/Y", "1:1/X 2:1/Y", () => {
    set_grids("1:1/Y 2:1/X 3:1/Z")
    expect run_command("proofed book --section X").stdout == "Pages that need fresh proofs: 2\n"
    expect_refusal("send book --section X", unfinished)
    expect_refusal("{each("proofed", "send")} book --section Z", `no page is in section "Z"`)
  })
}

test "proofed and send need either pages or a section that the book has" with scenarios {
  with_book("a/X b", "1:1/X 2:1", () => {
    expect run_command("proofed book 1").exit_code == 0
    command = each("proofed", "send")
    expect_refusal("{command} book --section x", `no page is in section "x"`)

    (choice, message) = each(
      ("", "either pages or --section"),
      ("1 --section X", "either pages or --section"),
      ("--section ''", "can't be blank"),
      ("--section ' \u{a0}'", "can't be blank"),
    )
    expect refusal_of("{command} book {choice}").contains(message)
  })
}

test "one grade is brought up to date while another's proofs are out" with scenarios {
  ninth = sectioned_roster_header
    + "1,Abara,Chidi,1.jpg,Grade 9\n2,Cho,Min,2.jpg,Grade 9\n3,Evans,Ruth,3.jpg,Grade 9\n"
  tenth = "6,Bell,Jo,6.jpg,Grade 10\n7,Kowalski,Ewa,7.jpg,Grade 10\n8,Nguyen,Bao,8.jpg,Grade 10\n"
  grids = "page,rows,columns,section\n1,1,2,Grade 9\n2,1,2,Grade 9\n3,1,2,Grade 10\nlate,1,3,\n"
  with_files(ninth + tenth, grids, () => {
    nguyen = "On the late page, from Grade 10: Nguyen, Bao (8)\n"
    expect run_command("arrange book --section 'Grade 10'") == CommandResult {
      stdout: "Wrote page 3\nWrote the late page\n{nguyen}Pages that need fresh proofs: 3 late\n",
    }

    proofs = "Pages that need fresh proofs: 1 2 3 late\n"
    expect run_command("arrange book")
      == CommandResult { stdout: "Wrote page 1\nWrote page 2\n{nguyen}{proofs}" }
    expect run_command("proofed book 1 2 late")
      == CommandResult { stdout: "Pages that need fresh proofs: 3\n" }

    write_file(
      "book/roster.csv",
      ninth
        + "4,Baker,Tom,4.jpg,Grade 9\n5,Ito,Ann,5.jpg,Grade 9\n"
        + "7,Kowalski,Ewa,7.jpg,Grade 10\n8,Nguyen,Bao Anh,8.jpg,Grade 10\n",
    )
    before = all_files()
    changes = "Wrote page 2\nWrote page 1\nWrote the late page\n"
      + "On the late page, from Grade 9: Ito, Ann (5)\n{proofs}"
    expect run_command("arrange book --section ' Grade 9 ' --dry-run") == CommandResult {
      stdout: "This is a dry run, and changed nothing. A real run would report:\n{changes}",
    }

    expect all_files() == before
    expect run_command("arrange book --section 'Grade 9'") == CommandResult { stdout: changes }
    expect run_command("show book") == CommandResult {
      stdout: """
        == page 1, Grade 9 (2 of 2 places)
        Abara, Chidi  Baker, Tom

        == page 2, Grade 9 (2 of 2 places)
        Cho, Min  Evans, Ruth

        == page 3, Grade 10 (2 of 2 places)
        Bell, Jo  Kowalski, Ewa

        == the late page (2 of 3 places)
        Ito, Ann [Grade 9]  Nguyen, Bao [Grade 10]

        """,
    }

    expect_refusal("arrange book --section 'grade 10'", `no page is in section "grade 10"`)
    expect run_command("arrange book --section 'Grade 10'") == CommandResult {
      stdout: "No longer in the book: Bell, Jo (6)\nWrote page 3\nWrote the late page\n{proofs}",
    }
  })
}

test "arrange's help shows --section, and a blank one is refused" with scenarios {
  with_book("a/X b", "1:1/X 2:1", () => {
    for help in ["--help", "arrange --help"] {
      expect run_command(help).stdout.contains("--section NAME")
    }

    set_roster("c/X d")
    expect refusal_of("arrange book --section {each("''", "' \u{a0}'")}").contains("can't be blank")
  })
}

test "a second --section is refused, however it's spelled" with scenarios {
  with_book("a/X b/Y", "1:1/X 2:1/Y", () => {
    expect run_command("proofed book 1 2").exit_code == 0
    command = each("arrange", "arrange -n", "proofed", "send")
    for arguments in [
      "book --section X --section Y",
      "book --section X --section X",
      "book --section=X --section Y",
      "book --section=X --section=X",
      "book --section '' --section Y",
      "--section X book --section=Y",
      "--section X --section Y --section X book",
    ] {
      expect refusal_of("{command} {arguments}").contains("--section")
    }
  })
}

test "a second --dry-run is harmless, and is accepted" with scenarios {
  with_book("a", "1:1", () => {
    expect run_command("arrange book -n --dry-run -n") == run_command("arrange book -n")
  })
}

test "every command works the same however the book's path is spelled" with scenarios {
  with_book("bc", "1:2 2:2", () => {
    book = each(
      "book",
      "book/",
      "book/.",
      "book/./",
      "book/./.",
      "book//.",
      "./book/.",
      "book/pages/../.",
    )
    set_roster("abc")
    changes = "Wrote page 2\nWrote page 1\nPages that need fresh proofs: 1 2\n"
    expect run_command("arrange {book} -n").stdout.ends_with(changes)
    expect run_command("arrange {book}") == CommandResult { stdout: changes }
    expect run_command("proofed {book} 1")
      == CommandResult { stdout: "Pages that need fresh proofs: 2\n" }
    expect run_command("send {book} 1") == CommandResult { stdout: "Sent page 1\n" }
    expect run_command("show {book}") == run_command("show book")
    expect sketch(book_on_disk()) == "1:ab 2:c" and read_file("book/sent.txt") == "1\n"
  })
}

test "a path that ends in /. gets the same refusals as one that doesn't" with scenarios {
  with_book("a", "1:1", () => {
    remove_file("book/sent.txt")
    expect_refusal("arrange book/.", "book/sent.txt: no such file or folder")
    expect_refusal("arrange nowhere/.", "nowhere/: no such file or folder")
  })
}

test "a restored book is mended, and then a row is lost and an id reused" with scenarios {
  with_restored_backup(_ => {
    expect run_command("proofed book 1").exit_code == 0
    expect run_command("arrange book").exit_code == 0
    expect_refusal("send book --section G9 --section G10", "--section was given twice (see --help)")

    write_file(
      "book/roster.csv",
      sectioned_roster_header
        + "1,Abara,Chidi,1-retake.jpg,G9\n2,Young,Al,7.jpg,G9\n3,Evans,Ruth,3.jpg,G9\n"
        + "5,Kowalski,Ewa,5.jpg,G10\n6,Aaron,Lee,6.jpg,G9\n",
    )
    expect run_command("arrange book") == CommandResult {
      stdout: """
        No longer in the book: Bell, Jo (4)
        Wrote page 3
        Corrected, but already sent on page 1: Abara, Chidi (1)
        Corrected, but already sent on page 1: Cho, Min (2), now Young, Al on the roster
        On the late page, from G9: Aaron, Lee (6)
        Pages that need fresh proofs: 2 3 late

        """,
    }

    expect run_command("show book/.") == CommandResult {
      stdout: """
        == page 1, G9 (2 of 2 places)
        Abara, Chidi  Cho, Min

        == page 2, G9 (1 of 2 places)
        Evans, Ruth

        == page 3, G10 (1 of 2 places)
        Kowalski, Ewa

        == the late page (1 of 2 places)
        Aaron, Lee [G9]

        """,
    }
  })
}

test "a spreadsheet's export is arranged, corrected, and then found too long for its grids"
    with scenarios {
  exported = "\u{feff}Last Name,First Name,ID,Homeroom,Photo\r\nO'Brien,Pat,1,12,1.jpg\r\n"
    + "Álvarez,Inés,2,12,2.jpg\r\nde la Cruz,Leo,3,12,3.jpg\r\nDean,Sam,4,12,4.jpg\r\n"
    + "Lin,Amy,5,12,5.jpg\r\nLi,Zoe,6,12,6.jpg\r\n,,,,\r\n"
  with_files(exported, grids_csv("1:2 2:2 3:2 late:1"), () => {
    proofs = "Pages that need fresh proofs: 1 2 3 late\n"
    expect run_command("arrange book") == CommandResult {
      stdout: "Wrote page 1\nWrote page 2\nWrote page 3\nWrote the late page\n{proofs}",
    }

    corrected = exported.replace("Álvarez", "Zamora")
    write_file("book/roster.csv", corrected)
    expect run_command("arrange book") == CommandResult {
      stdout: "Wrote the overflow page\nWrote page 2\nWrote page 3\nWrote page 1\n"
        + "Removed the overflow page\n{proofs}",
    }

    write_file("book/roster.csv", corrected.replace("Dean,Sam,4,12,4.jpg\r\n", ""))
    set_grids("1:2 2:3 late:1")
    expect run_command("arrange book -n") == CommandResult {
      stdout: """
        This is a dry run, and changed nothing. A real run would report:
        No longer in the book: Dean, Sam (4)
        Wrote page 1
        Wrote page 2
        Removed page 3
        Pages that need fresh proofs: 1 2 late

        """,
    }

    set_grids("1:2 late:1")
    expect_refusal(
      "arrange book",
      "3 students can't fit alphabetically, and the late page needs a grid in grids.csv with that many places",
    )
    expect run_command("show book") == CommandResult {
      stdout: """
        == page 1 (2 of 2 places)
        Dean, Sam  de la Cruz, Leo

        == page 2 (2 of 2 places)
        Li, Zoe  Lin, Amy

        == page 3 (2 of 2 places)
        O'Brien, Pat  Zamora, Inés

        == the late page (0 of 1 places)

        """,
    }
  })
}
