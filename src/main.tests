// These tests run the real main on a simulated machine.
import server/scenarios { CommandResult, run_command, write_file }

const saved_page = """
  \{"grid": \{"rows": 2, "columns": 2}, "portraits": [
    \{"id": "1", "last_name": "Abara", "first_name": "Chidi", "photo": "1.jpg"},
    \{"id": "2", "last_name": "Bell", "first_name": "Jo", "photo": "2.jpg"},
    \{"id": "3", "last_name": "Cho", "first_name": "", "photo": ""}
  ]}
  """

test "show draws the pages, and passes over other files" with scenarios {
  scenarios.run(main, autostart: false, () => {
    write_file("book/pages/page-004.json", saved_page)
    write_file("book/pages/notes.txt", "ask about the chess club")
    expect run_command("show book")
      == CommandResult { stdout: "== page 4 (3 of 4 places)\nAbara, Chidi  Bell, Jo\nCho\n" }
  })
}

test "a damaged page or a missing book is named" with scenarios {
  scenarios.run(main, autostart: false, () => {
    write_file("book/pages/page-004.json", saved_page[..50])
    damaged = run_command("show book")
    expect damaged.exit_code == 2 and damaged.stderr.contains("pages/page-004.json is damaged")
    expect run_command("show nowhere")
      == CommandResult { exit_code: 2, stderr: "yearbook: nowhere/: no such file or folder\n" }
  })
}
