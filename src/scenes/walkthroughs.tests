// Whole jobs, with real names and the exact output of each command.
import server/scenarios { CommandResult, run_command, write_file }
import /src/samples { grids_csv, sectioned_roster_header }
import ./helpers/books { all_files, expect_refusal, set_grids, with_files }
import ./helpers/prepared { with_restored_backup }

test "a spreadsheet's export is arranged, corrected, and then found too long for its grids"
    with scenarios {
  exported = "\u{feff}Last Name,First Name,ID,Homeroom,Photo\r\nO'Brien,Pat,1,12,1.jpg\r\n"
    + "Álvarez,Inés,2,12,2.jpg\r\nde la Cruz,Leo,3,12,3.jpg\r\nDean,Sam,4,12,4.jpg\r\n"
    + "Lin,Amy,5,12,5.jpg\r\nLi,Zoe,6,12,6.jpg\r\n,,,,\r\n"
  with_files(exported, grids_csv("1:2 2:2 3:2 late:1"), () => {
    proofs = "Pages that need fresh proofs: 1 2 3 late\n"
    expect run_command("arrange book") == CommandResult {
      stdout: "Wrote page 1\nWrote page 2\nWrote page 3\nWrote the late page\n{proofs}",
    }

    corrected = exported.replace("Álvarez", "Zamora")
    write_file("book/roster.csv", corrected)
    expect run_command("arrange book") == CommandResult {
      stdout: "Wrote the overflow page\nWrote page 2\nWrote page 3\nWrote page 1\n"
        + "Removed the overflow page\n{proofs}",
    }

    write_file("book/roster.csv", corrected.replace("Dean,Sam,4,12,4.jpg\r\n", ""))
    set_grids("1:2 2:3 late:1")
    expect run_command("arrange book -n") == CommandResult {
      stdout: """
        This is a dry run, and changed nothing. A real run would report:
        No longer in the book: Dean, Sam (4)
        Wrote page 1
        Wrote page 2
        Removed page 3
        Pages that need fresh proofs: 1 2 late

        """,
    }

    set_grids("1:2 late:1")
    expect_refusal(
      "arrange book",
      "3 students can't fit alphabetically, and the late page needs a grid in grids.csv with that many places",
    )
    expect run_command("show book") == CommandResult {
      stdout: """
        == page 1 (2 of 2 places)
        Dean, Sam  de la Cruz, Leo

        == page 2 (2 of 2 places)
        Li, Zoe  Lin, Amy

        == page 3 (2 of 2 places)
        O'Brien, Pat  Zamora, Inés

        == the late page (0 of 1 places)

        """,
    }
  })
}

fn grades_roster(cho: Str, ito: Str, ninth: Str = "Grade 9") -> Text {
  """
    id,last_name,first_name,photo,section
    8,Nguyen,Bao,8.jpg,Grade 10
    1,Abara,Chidi,1.jpg,{ninth}
    6,Bell,Jo,6.jpg,Grade 10
    2,Cho,Min,2.jpg,{cho}
    3,Evans,Ruth,3.jpg,{ninth}
    4,Haddad,Omar,4.jpg,{ninth}
    5,Ito,Ann,5.jpg,{ito}
    7,Kowalski,Ewa,7.jpg,Grade 10

    """
}

fn grades_grids(ninth: Str) -> Text {
  "page,rows,columns,section\n1,1,2,{ninth}\n2,1,2,{ninth}\n3,1,2,Grade 10\n4,2,2,Grade 10\nlate,1,2,\n"
}

test "a book goes to the printer a grade at a time" with scenarios {
  with_files(grades_roster(cho: " Grade 9 ", ito: "Grade 9"), grades_grids("Grade 9"), () => {
    expect run_command("arrange book") == CommandResult {
      stdout: "Wrote page 1\nWrote page 2\nWrote page 3\nWrote page 4\nWrote the late page\n"
        + "On the late page, from Grade 9: Ito, Ann (5)\nPages that need fresh proofs: 1 2 3 4 late\n",
    }

    expect run_command("show book") == CommandResult {
      stdout: """
        == page 1, Grade 9 (2 of 2 places)
        Abara, Chidi  Cho, Min

        == page 2, Grade 9 (2 of 2 places)
        Evans, Ruth  Haddad, Omar

        == page 3, Grade 10 (2 of 2 places)
        Bell, Jo  Kowalski, Ewa

        == page 4, Grade 10 (1 of 4 places)
        Nguyen, Bao

        == the late page (1 of 2 places)
        Ito, Ann [Grade 9]

        """,
    }

    proofs = "Pages that need fresh proofs: 3 4 late\n"
    expect run_command("proofed book --section 'Grade 9'") == CommandResult { stdout: proofs }
    expect run_command("send book --section 'Grade 9'")
      == CommandResult { stdout: "Sent page 1\nSent page 2\n" }

    roster = grades_roster(cho: "Grade 10", ito: "Grade 10") + "9,Dean,Sam,9.jpg,Grade 9\n"
    write_file("book/roster.csv", roster)
    expect run_command("arrange book") == CommandResult {
      stdout: "Wrote page 4\nWrote page 3\nWrote the late page\n"
        + "Corrected, but already sent on page 1: Cho, Min (2)\n"
        + "On the late page, from Grade 9: Dean, Sam (9)\n{proofs}",
    }

    write_file("book/roster.csv", roster + "10,Young,Al,10.jpg,grade 10\n")
    expect_refusal(
      "arrange book",
      `Young, Al (10) is in section "grade 10", which has no numbered page`,
    )

    write_file(
      "book/roster.csv",
      grades_roster(cho: "Grade 10", ito: "Grade 10", ninth: "Freshmen")
        + "9,Dean,Sam,9.jpg,Freshmen\n",
    )
    write_file("book/grids.csv", grades_grids("Freshmen"))
    expect_refusal(
      "arrange book",
      `page 1 was sent in section "Grade 9", but grids.csv has it in section "Freshmen"`,
    )
  })
}

test "one grade is brought up to date while another's proofs are out" with scenarios {
  ninth = sectioned_roster_header
    + "1,Abara,Chidi,1.jpg,Grade 9\n2,Cho,Min,2.jpg,Grade 9\n3,Evans,Ruth,3.jpg,Grade 9\n"
  tenth = "6,Bell,Jo,6.jpg,Grade 10\n7,Kowalski,Ewa,7.jpg,Grade 10\n8,Nguyen,Bao,8.jpg,Grade 10\n"
  grids = "page,rows,columns,section\n1,1,2,Grade 9\n2,1,2,Grade 9\n3,1,2,Grade 10\nlate,1,3,\n"
  with_files(ninth + tenth, grids, () => {
    nguyen = "On the late page, from Grade 10: Nguyen, Bao (8)\n"
    expect run_command("arrange book --section 'Grade 10'") == CommandResult {
      stdout: "Wrote page 3\nWrote the late page\n{nguyen}Pages that need fresh proofs: 3 late\n",
    }

    proofs = "Pages that need fresh proofs: 1 2 3 late\n"
    expect run_command("arrange book")
      == CommandResult { stdout: "Wrote page 1\nWrote page 2\n{nguyen}{proofs}" }
    expect run_command("proofed book 1 2 late")
      == CommandResult { stdout: "Pages that need fresh proofs: 3\n" }

    write_file(
      "book/roster.csv",
      ninth
        + "4,Baker,Tom,4.jpg,Grade 9\n5,Ito,Ann,5.jpg,Grade 9\n"
        + "7,Kowalski,Ewa,7.jpg,Grade 10\n8,Nguyen,Bao Anh,8.jpg,Grade 10\n",
    )
    before = all_files()
    changes = "Wrote page 2\nWrote page 1\nWrote the late page\n"
      + "On the late page, from Grade 9: Ito, Ann (5)\n{proofs}"
    expect run_command("arrange book --section ' Grade 9 ' --dry-run") == CommandResult {
      stdout: "This is a dry run, and changed nothing. A real run would report:\n{changes}",
    }

    expect all_files() == before
    expect run_command("arrange book --section 'Grade 9'") == CommandResult { stdout: changes }
    expect run_command("show book") == CommandResult {
      stdout: """
        == page 1, Grade 9 (2 of 2 places)
        Abara, Chidi  Baker, Tom

        == page 2, Grade 9 (2 of 2 places)
        Cho, Min  Evans, Ruth

        == page 3, Grade 10 (2 of 2 places)
        Bell, Jo  Kowalski, Ewa

        == the late page (2 of 3 places)
        Ito, Ann [Grade 9]  Nguyen, Bao [Grade 10]

        """,
    }

    expect_refusal("arrange book --section 'grade 10'", `no page is in section "grade 10"`)
    expect run_command("arrange book --section 'Grade 10'") == CommandResult {
      stdout: "No longer in the book: Bell, Jo (6)\nWrote page 3\nWrote the late page\n{proofs}",
    }
  })
}

test "a restored book is mended, and then a row is lost and an id reused" with scenarios {
  with_restored_backup(_ => {
    expect run_command("proofed book 1").exit_code == 0
    expect run_command("arrange book").exit_code == 0
    expect_refusal("send book --section G9 --section G10", "--section was given twice (see --help)")

    write_file(
      "book/roster.csv",
      sectioned_roster_header
        + "1,Abara,Chidi,1-retake.jpg,G9\n2,Young,Al,7.jpg,G9\n3,Evans,Ruth,3.jpg,G9\n"
        + "5,Kowalski,Ewa,5.jpg,G10\n6,Aaron,Lee,6.jpg,G9\n",
    )
    expect run_command("arrange book") == CommandResult {
      stdout: """
        No longer in the book: Bell, Jo (4)
        Wrote page 3
        Corrected, but already sent on page 1: Abara, Chidi (1)
        Corrected, but already sent on page 1: Cho, Min (2), now Young, Al on the roster
        On the late page, from G9: Aaron, Lee (6)
        Pages that need fresh proofs: 2 3 late

        """,
    }

    expect run_command("show book/.") == CommandResult {
      stdout: """
        == page 1, G9 (2 of 2 places)
        Abara, Chidi  Cho, Min

        == page 2, G9 (1 of 2 places)
        Evans, Ruth

        == page 3, G10 (1 of 2 places)
        Kowalski, Ewa

        == the late page (1 of 2 places)
        Aaron, Lee [G9]

        """,
    }
  })
}
