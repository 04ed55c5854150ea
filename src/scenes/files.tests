// The book's folder: how its path is spelled, links and odd files, and the bytes of its pages.
import io
import server/scenarios {
  CommandResult, main_host, read_file, remove_file, run_command, write_file,
}
import /src/samples { grids_csv, sketch }
import ./helpers/books {
  all_files, book_on_disk, expect_refusal, make_link, set_roster, with_book, with_files,
}

test "every command works the same however the book's path is spelled" with scenarios {
  with_book("bc", "1:2 2:2", () => {
    book = each(
      "book",
      "book/",
      "book/.",
      "book/./",
      "book/./.",
      "book//.",
      "./book/.",
      "book/pages/../.",
    )
    set_roster("abc")
    changes = "Wrote page 2\nWrote page 1\nPages that need fresh proofs: 1 2\n"
    expect run_command("arrange {book} -n").stdout.ends_with(changes)
    expect run_command("arrange {book}") == CommandResult { stdout: changes }
    expect run_command("proofed {book} 1")
      == CommandResult { stdout: "Pages that need fresh proofs: 2\n" }
    expect run_command("send {book} 1") == CommandResult { stdout: "Sent page 1\n" }
    expect run_command("show {book}") == run_command("show book")
    expect sketch(book_on_disk()) == "1:ab 2:c" and read_file("book/sent.txt") == "1\n"
  })
}

test "a path that ends in /. gets the same refusals as one that doesn't" with scenarios {
  with_book("a", "1:1", () => {
    remove_file("book/sent.txt")
    expect_refusal("arrange book/.", "book/sent.txt: no such file or folder")
    expect_refusal("arrange nowhere/.", "nowhere/: no such file or folder")
  })
}

test "a page whose file is a link to another page is refused" with scenarios {
  with_book("abcd", "1:2 2:2", () => {
    write_file("book/sent.txt", each("1\n", "2\n"))
    remove_file("book/pages/page-002.json")
    make_link("page-001.json", "book/pages/page-002.json")
    expect_refusal("arrange book", "pages/page-002.json isn't an ordinary file")
  })
}

test "a dangling link at proofed.json doesn't make a page's file" with scenarios {
  with_book("abcd", "1:2 2:2", () => {
    make_link("pages/page-009.json", "book/proofed.json")
    expect_refusal("proofed book 1", "book/proofed.json isn't an ordinary file or a link to one")
  })
}

table BookFile | file_name: Str | is_read_by_proofed: Bool {
  roster       | "roster.csv"   | false
  grids        | "grids.csv"    | false
  sent         | "sent.txt"     | true
  proofs       | "proofed.json" | true
}

// The simulated disk has no pipes, so test/pipes.py tries those.
type Oddity = folder | link_to_folder | dangling_link

fn Oddity.make(self, at: Path) {
  match self {
    :folder => main_host().run_function(() => io.make_folders(at))
    :link_to_folder => make_link("pages", at)
    :dangling_link => make_link("nowhere", at)
  }
}

test "a command refuses any odd thing in place of a file that it reads" with scenarios {
  with_book("abcd", "1:2 2:2", () => {
    expect run_command("proofed book 2").exit_code == 0
    file = each(BookFile.all)
    remove_file("book/{file.file_name}")
    each(Oddity.all).make("book/{file.file_name}")
    message = "book/{file.file_name} isn't an ordinary file or a link to one"
    for command in ["arrange book", "arrange book -n", "send book 2"] {
      expect_refusal(command, message)
    }

    if file.is_read_by_proofed { expect_refusal("proofed book 1", message) }
    expect run_command("show book").exit_code == 0
  })
}

test "a link to an ordinary file is followed" with scenarios {
  with_book("abcd", "1:2 2:2", () => {
    expect run_command("proofed book 2").exit_code == 0
    file = each(BookFile.all)
    main_host().run_function(() => io.rename("book/{file.file_name}", "book/other"))
    make_link("other", "book/{file.file_name}")
    expect run_command("proofed book 1").exit_code == 0
    expect run_command("arrange book")
      == CommandResult { stdout: "No page had to change.\nNo page needs a fresh proof.\n" }
    expect run_command("send book 1") == CommandResult { stdout: "Sent page 1\n" }
    expect read_file(if file is :sent { "book/other" } else { "book/sent.txt" }) == "1\n"
  })
}

fn page_before_sections(id: Int, last_name: Str, first_name: Str) -> Text {
  """
    \{
      "grid": \{
        "rows": 1,
        "columns": 1
      },
      "portraits": [
        \{
          "id": "{id}",
          "last_name": "{last_name}",
          "first_name": "{first_name}",
          "photo": "{id}.jpg"
        }
      ]
    }

    """
}

const proofs_before_sections = """
  \{"fingerprints": \{
    "page-001.json": "826e1090df3b54bf4dd842fb0f64f0b704b7cd853a8f58a4b523d40c45feae3b",
    "page-002.json": "d15914262acfab54bf5ca337f3f7ee2697c6d81b6b5f52411ee6645158225863",
    "late.json": "d8e007111d973cc9b50d0a7503788c8afb0a13623689ea0a65d9a8384c321f3e"
  }}
  """

test "a book from before there were sections keeps its pages and its proofs" with scenarios {
  roster = "id,last_name,first_name,photo,grade\n"
    + "1,Abara,Chidi,1.jpg,10\n2,Cho,Min,2.jpg,9\n3,Evans,Ruth,3.jpg,10\n"
  with_files(roster, grids_csv("1:1 2:1 late:1"), () => {
    write_file("book/sent.txt", "1\n")
    write_file("book/pages/page-001.json", page_before_sections(1, "Abara", "Chidi"))
    write_file("book/pages/page-002.json", page_before_sections(2, "Cho", "Min"))
    write_file("book/pages/late.json", page_before_sections(3, "Evans", "Ruth"))
    write_file("book/proofed.json", proofs_before_sections)
    before = all_files()
    expect run_command("arrange book") == CommandResult {
      stdout: "No page had to change.\nOn the late page: Evans, Ruth (3)\nNo page needs a fresh proof.\n",
    }

    expect all_files() == before
  })
}
