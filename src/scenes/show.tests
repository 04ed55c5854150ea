// How show draws the pages.
import server/scenarios { CommandResult, run_command, write_file }
import /src/main { on_machine }
import ./helpers/books { expect_refusal, refusal_of }

const saved_page = """
  \{"grid": \{"rows": 2, "columns": 2}, "portraits": [
    \{"id": "1", "last_name": "Abara", "first_name": "Chidi", "photo": "1.jpg"},
    \{"id": "2", "last_name": "Bell", "first_name": "Jo", "photo": "2.jpg"},
    \{"id": "3", "last_name": "Cho", "first_name": "", "photo": ""}
  ]}
  """

test "show draws the pages, and passes over other files" with scenarios {
  on_machine(() => {
    write_file("book/pages/page-004.json", saved_page)
    write_file("book/pages/notes.txt", "ask about the chess club")
    expect run_command("show book")
      == CommandResult { stdout: "== page 4 (3 of 4 places)\nAbara, Chidi  Bell, Jo\nCho\n" }
  })
}

test "show gives a numbered page's section, and each late student's" with scenarios {
  on_machine(() => {
    write_file("book/pages/page-004.json", `{"section": "Grade 9",` + saved_page[1..])
    mixed = saved_page.replace(`"2.jpg"`, `"2.jpg", "section": "Grade 10"`)
    write_file("book/pages/late.json", mixed)
    write_file("book/pages/overflow.json", mixed)
    expect run_command("show book").stdout == """
      == page 4, Grade 9 (3 of 4 places)
      Abara, Chidi  Bell, Jo
      Cho

      == the late page (3 of 4 places)
      Abara, Chidi  Bell, Jo [Grade 10]
      Cho

      == the overflow page (3 of 4 places)
      Abara, Chidi  Bell, Jo
      Cho

      """
  })
}

test "a damaged page or a missing book is named" with scenarios {
  on_machine(() => {
    write_file("book/pages/page-004.json", saved_page[..50])
    expect refusal_of("show book").contains("pages/page-004.json is damaged")
    expect_refusal("show nowhere", "nowhere/: no such file or folder")
  })
}
