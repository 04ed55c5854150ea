// The options, and which pages --section stands for.
import server/scenarios { read_file, run_command, write_file }
import ./helpers/books { expect_refusal, refusal_of, set_grids, set_roster, unfinished, with_book }

test "a section stands for its numbered pages, and never the late page" with scenarios {
  with_book("acd/X b/Y", "2:1/X 3:1/Y 10:1/X late:1", () => {
    choice = each("2 10", "--section X", "--section ' X\u{a0}'")
    write_file("book/sent.txt", "2\n")
    expect_refusal("send book {choice}", "nothing was sent: page 10 needs a proof")
    expect run_command("proofed book {choice}").stdout == "Pages that need fresh proofs: 3 late\n"
    expect run_command("send book {choice}").stdout == "Page 2 was already sent\nSent page 10\n"
    expect read_file("book/sent.txt") == "2\n10\n"

    // The sent page was only marked if it was named by its number.
    write_file("book/sent.txt", "")
    stale = if choice == "2 10" { "3 late" } else { "2 3 late" }
    expect run_command("arrange book").stdout.ends_with("fresh proofs: {stale}\n")
  })
}

test "a section goes by the pages' files, and not by the grids" with scenarios {
  with_book("a/X b/Y", "1:1/X 2:1/Y", () => {
    set_grids("1:1/Y 2:1/X 3:1/Z")
    expect run_command("proofed book --section X").stdout == "Pages that need fresh proofs: 2\n"
    expect_refusal("send book --section X", unfinished)
    expect_refusal("{each("proofed", "send")} book --section Z", `no page is in section "Z"`)
  })
}

test "proofed and send need either pages or a section that the book has" with scenarios {
  with_book("a/X b", "1:1/X 2:1", () => {
    expect run_command("proofed book 1").exit_code == 0
    command = each("proofed", "send")
    expect_refusal("{command} book --section x", `no page is in section "x"`)

    (choice, message) = each(
      ("", "either pages or --section"),
      ("1 --section X", "either pages or --section"),
      ("--section ''", "can't be blank"),
      ("--section ' \u{a0}'", "can't be blank"),
    )
    expect refusal_of("{command} book {choice}").contains(message)
  })
}

test "arrange's help shows --section, and a blank one is refused" with scenarios {
  with_book("a/X b", "1:1/X 2:1", () => {
    for help in ["--help", "arrange --help"] {
      expect run_command(help).stdout.contains("--section NAME")
    }

    set_roster("c/X d")
    expect refusal_of("arrange book --section {each("''", "' \u{a0}'")}").contains("can't be blank")
  })
}

test "a second --section is refused, however it's spelled" with scenarios {
  with_book("a/X b/Y", "1:1/X 2:1/Y", () => {
    expect run_command("proofed book 1 2").exit_code == 0
    command = each("arrange", "arrange -n", "proofed", "send")
    for arguments in [
      "book --section X --section Y",
      "book --section X --section X",
      "book --section=X --section Y",
      "book --section=X --section=X",
      "book --section '' --section Y",
      "--section X book --section=Y",
      "--section X --section Y --section X book",
    ] {
      expect refusal_of("{command} {arguments}").contains("--section")
    }
  })
}

test "a second --dry-run is harmless, and is accepted" with scenarios {
  with_book("a", "1:1", () => {
    expect run_command("arrange book -n --dry-run -n") == run_command("arrange book -n")
  })
}
