// Two commands at once, and sent.txt being edited by hand while a command runs.
import sim
import server/scenarios { CommandResult, check_concurrent, read_file, run_command, write_file }
import /src/inputs
import /src/pages { PageName, ids_in }
import ./helpers/books { book_on_disk, set_grids, set_roster, with_book }
import ./helpers/editions { Edition, Number, expect_each_once, with_edition }
import ./helpers/interruptions { interrupt, operation_limit, small_book_limit }
import ./helpers/prepared {
  expect_a_rerun_finishes, expect_nobody_fell_off, list_before, o_has_left, with_corrections,
  with_proofed_book,
}

table Concurrent | arguments: Str {
  arrange        | "arrange book"
  proofed        | "proofed book 2 late"
  show           | "show book"
}

test "two commands at once act as if one ran after the other" with scenarios {
  set_time_limit(120s)
  with_corrections(
    () => check_concurrent(each(Concurrent.all).arguments, each(Concurrent.all).arguments)
  )
}

test "two editors can arrange their sections at the same time" with scenarios {
  set_time_limit(120s)
  with_book("b/X n/Y", "1:1/X 2:1/Y late:2", () => {
    set_roster("ab/X mn/Y")
    check_concurrent("arrange book --section X", "arrange book --section Y")
  })
}

// In each pair, the outcome depends on which goes first.
table Rivals | sending: Str    | other: Str       | roster: Str {
  two_sends  | "send book 1 3" | "send book 1"    | "abcde"
  proofing   | "send book 2"   | "proofed book 2" | "abcde"
  arranging  | "send book 1"   | "arrange book"   | "abcdef"
}

test "send takes its turn with the other commands" with scenarios {
  set_time_limit(120s)
  with_book("abcde", "1:2 2:2 3:2", () => {
    expect run_command("proofed book 1 3").exit_code == 0
    rivals = each(Rivals.all)
    set_roster(rivals.roster)
    (first, second) = each((rivals.sending, rivals.other), (rivals.other, rivals.sending))
    check_concurrent(first, second)
  })
}

// Lists the page after the others, and takes the printer's copy, without waiting for the lock.
fn send_to_printer(name: PageName, others: Str) {
  contents = read_file("book/pages/{name.file_name()}") else return
  write_file("book/sent.txt", "{others}{name.label()}\n")
  write_file("printer.json", contents)
}

fn too_late_for(name: PageName, removals: Str) -> CommandResult {
  CommandResult {
    exit_code: 3,
    stdout: removals,
    stderr: "yearbook: stopped partway, so run it again: {name.title()} was listed in sent.txt "
      + "while it was being changed. If the printer has a copy, first put that back as "
      + "pages/{name.file_name()}\n",
  }
}

test "a page that's sent in the middle of a run is left alone from then on" with scenarios {
  with_corrections(() => {
    result = interrupt("arrange book", 60, _ => write_file("book/sent.txt", "5\n6\n"))
    expect result == CommandResult {
      exit_code: 3,
      stdout: o_has_left,
      stderr: "yearbook: stopped partway, so run it again: page 6 has been sent to the printer\n",
    }

    expect_nobody_fell_off()
    expect run_command("arrange book").exit_code == 2  // Now k and q both need the late page.
    set_grids("1:2 2:2 3:2 4:2 late:2")
    expect_a_rerun_finishes(
      "1:cd 2:ef 3:gh 4:ib 5:mn 6:op late:kq",
      "Pages that need fresh proofs: 1 2 3 4 late",
    )
  })
}

test "a page that's sent while it's being written doesn't change without a word" with scenarios {
  with_corrections(() => {
    result = interrupt(
      "arrange book",
      each(1..=operation_limit),
      _ => send_to_printer(:numbered(6), "5\n"),
    )
    printers_copy = read_file("printer.json") else return
    expect read_file("book/pages/page-006.json") == printers_copy
      or result == too_late_for(:numbered(6), o_has_left)
  })
}

test "whenever a page is sent, doing as the run says leaves the book as the printer has it" (
  first: Edition,
  second: Edition,
  number: Number,
) with scenarios {
  set_time_limit(120s)
  with_edition(first, has_sections: false, scene: () => {
    second.write(has_sections: false)

    name = PageName.numbered(number)
    file = "book/pages/{name.file_name()}"
    result =
      interrupt("arrange book", 1 + Sim.below(operation_limit), _ => send_to_printer(name, ""))
    printers_copy = read_file("printer.json") else return
    removals = first.ids()
      .filter(id => not second.ids().has(id))
      .map(id => "No longer in the book: {Char(first.students[id].initial)} ({id})\n")
    if result == too_late_for(name, removals.join("")) { write_file(file, printers_copy) }

    expect ids_in(book_on_disk()).has_all(second.ids_shared_with(first))
    expect run_command("arrange book").exit_code == 0 and read_file(file) == printers_copy
    expect_each_once(second.ids())
  })
}

// An editor doesn't take the lock, so nothing can see what it does after the last look at the list.
test "an edit by hand while send runs is kept, except just before the list is replaced"
    with scenarios {
  with_proofed_book(() => {
    var losses = List<Int>()
    for operation in 1..=small_book_limit {
      write_file("book/sent.txt", list_before)
      write_file("edited", "no")
      result = interrupt("send book 1", operation, limit: small_book_limit, meanwhile: _ => {
        write_file("book/sent.txt", "{read_file("book/sent.txt") else ""}\n3\n")
        write_file("edited", "yes")
      })

      if result.exit_code != 0 {
        expect result.exit_code == 3 and run_command("send book 1").exit_code == 0
      }

      listed = inputs.parse_sent(read_file("book/sent.txt") else "")
      expect listed.has(:numbered(1)) and listed.has(:numbered(2))
      if read_file("edited") == "yes" and not listed.has(:numbered(3)) { losses.push(operation) }
    }

    // These come between that last look, which follows the new list's sync, and the rename.
    expect losses.size <= 5
  })
}
