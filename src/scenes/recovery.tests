// Kills, power cuts and a failing disk, and the run that comes after them.
import io
import sim
import server/scenarios {
  CommandResult, check_all_or_nothing, main_host, power_loss, read_file, remove_file, run_command,
  write_file,
}
import /src/pages { ids_in, in_book_order }
import /src/report
import /src/samples { roster_csv, sketch }
import ./helpers/books {
  book_on_disk, expect_refusal, make_link, numbered_files_of, page_files, put_pages, set_grids,
  set_roster, unfinished, with_book,
}
import ./helpers/editions { Edition, Number, expect_each_once, with_edition }
import ./helpers/interruptions { Crash, Operation, crash, operation_limit, small_book_limit }
import ./helpers/prepared {
  corrected_book, expect_a_rerun_finishes, expect_nobody_fell_off, first_book, list_before,
  with_corrections, with_proofed_book,
}

test "a cycle of moves that was cut short is finished from the pages that it left" with scenarios {
  with_book("abcdef", "1:2 2:2 3:2", () => {
    write_file("book/roster.csv", roster_csv("bcdef") + "a,Young,,\n")
    put_pages("2:de overflow:c")
    expect run_command("arrange book") == CommandResult {
      stdout: "Wrote page 3\nWrote page 1\nRemoved the overflow page\nDuplicate removed: e (e)\n"
        + "Pages that need fresh proofs: 1 2 3\n",
    }
  })
}

test "the corrected book that these tests interrupt needs the overflow page" with scenarios {
  with_corrections(
    () => expect run_command("arrange book").stdout.contains("Wrote the overflow page")
  )
}

test "whatever fails, nobody falls off, and running it again finishes the job" with scenarios {
  with_corrections(() => {
    result = simulate(() => run_command("arrange book"))
    expect_nobody_fell_off()
    if result.exit_code == 0 { expect sketch(book_on_disk()) == corrected_book }
    expect_a_rerun_finishes(corrected_book)
  })
}

test "after a kill at any moment, nobody has fallen off, even if the roster then changes again"
    with scenarios {
  with_corrections(() => {
    _ = crash("arrange book", :kill, each(1..=operation_limit))
    expect_nobody_fell_off()
    if each(false, true) {
      set_roster("bcdefghimnop")
      expect_a_rerun_finishes(first_book, "No page needs a fresh proof.")
    } else {
      expect_a_rerun_finishes(corrected_book)
    }
  })
}

test "a kill, and then a power cut during the recovery, leave nobody out" (
  first: Operation,
  second: Operation,
) with scenarios {
  with_corrections(() => {
    _ = crash("arrange book", :kill, first)
    _ = crash("arrange book", :power_cut, second)
    expect_nobody_fell_off()
    expect_a_rerun_finishes(corrected_book)
  })
}

// Either two students trade sections, or the sections trade pages.
test "those who trade places between sections are on a page at every moment, and once at the end"
    with scenarios {
  with_book("ac/X bd/Y", "1:2/X 2:2/Y", () => {
    (roster, grids, traded) = each(
      ("bc/X ad/Y", "1:2/X 2:2/Y", "1:bc/X 2:ad/Y"),
      ("ac/X bd/Y", "1:2/Y 2:2/X", "1:bd/Y 2:ac/X"),
    )
    set_roster(roster)
    set_grids(grids)
    expect run_command("arrange book -n").stdout.contains("Wrote the overflow page")

    _ = crash("arrange book", each(Crash.all), each(1..=operation_limit))
    expect ids_in(book_on_disk()).size == 4
    expect_a_rerun_finishes(traded, "Pages that need fresh proofs: 1 2")
  })
}

// The name of b is corrected, which makes a cycle of moves through X's pages and the late page.
test "a run of one section can be killed at any moment, and run again" with scenarios {
  set_time_limit(120s)
  with_book("bcde/X mn/Y", "1:2/X 2:1/Y 3:1/X late:2", () => {
    write_file("book/roster.csv", roster_csv("cde/X kmn/Y") + "b,Young,,,X\n")
    others = numbered_files_of("Y")
    command = "arrange book --section X"
    expect run_command("{command} -n").stdout.contains("Wrote the overflow page")

    _ = crash(command, each(Crash.all), each(1..=operation_limit))
    expect ids_in(book_on_disk()).size == 6 and numbered_files_of("Y") == others
    expect run_command(command).exit_code == 0
    power_loss()
    expect sketch(book_on_disk()) == "1:cd/X 2:m/Y 3:e/X late:nb"
    expect numbered_files_of("Y") == others
  })
}

test "a run that drops its section can be killed at any moment, and run again" with scenarios {
  with_book("ab/X mn/Y", "1:1/X 2:1/Y late:2", () => {
    set_roster("kmn/Y")
    set_grids("2:1/Y late:2")
    command = "arrange book --section X"
    _ = crash(command, :kill, each(1..=small_book_limit), limit: small_book_limit)

    dropped = "2:m/Y late:n"
    if sketch(book_on_disk()) != dropped { expect run_command(command).exit_code == 0 }
    expect sketch(book_on_disk()) == dropped
    expect_refusal(command, `no page is in section "X"`)
  })
}

// What a scene may not change: the sent pages' bytes, and that these students are on a page.
data Promises { sent_files: Map<Text, List<u8>>, continuing: Set<Text> }

fn Promises.expect_kept(self) {
  files = page_files()
  expect @sent_files.all((file_name, contents) => files.get(file_name) == contents)
  expect ids_in(book_on_disk()).has_all(@continuing)
}

type Sending = [Number?; 2]

// Arranges and proofs the first edition, sends some pages, and lets `mishap` try to arrange the
// second. One more run then has to leave just what an undisturbed run would have.
fn expect_recovery(
  first: Edition,
  second: Edition,
  sending: Sending,
  mishap: fn(Promises),
  has_sections: Bool = false,
) {
  with_edition(first, has_sections, () => {
    (proofed, names) = (page_files(), book_on_disk().keys())
    expect run_command("proofed book " + names.map(name => name.label()).join(" ")).exit_code == 0

    sent = names.filter(name => name is :numbered(number) and sending.any(page => page == number))
    write_file("book/sent.txt", sent.map(name => "{name.label()}\n").join(""))
    second.write(has_sections)
    expected = pages_of_an_undisturbed_run()

    promises = Promises {
      sent_files: Map.of(sent, name => (name.file_name(), proofed[name.file_name()])),
      continuing: second.ids_shared_with(first),
    }

    mishap(promises)
    promises.expect_kept()

    result = run_command("arrange book")
    power_loss()
    promises.expect_kept()
    expect result.exit_code == 0 and page_files() == expected

    expect_each_once(second.ids())
    changed = in_book_order(book_on_disk().keys())
      .filter(name => proofed.get(name.file_name()) != expected[name.file_name()])
    expect result.stdout.ends_with(report.list_proofs(changed))
  })
}

// Arranges a copy of the book.
fn pages_of_an_undisturbed_run() -> Map<Text, List<u8>> {
  for file_name, contents in page_files() { write_file("copy/pages/{file_name}", contents) }
  for file_name in ["roster.csv", "grids.csv", "sent.txt"] {
    write_file("copy/{file_name}", read_file("book/{file_name}") else panic("it was written"))
  }

  expect run_command("arrange copy").exit_code == 0
  page_files(of: "copy")
}

type Stride = Int where 7 <= it <= 20

// Each run gets a few file operations further than the last, and starts from what that one left.
fn kill_again_and_again(stride: Stride, promises: Promises) {
  for operation in 1..operation_limit by stride {
    result = crash("arrange book", sim.one_of(Crash.all), operation)
    promises.expect_kept()
    if result.exit_code == 0 { break }
  }
}

test "any book survives kills and power cuts, one after another" (
  first: Edition,
  second: Edition,
  sending: Sending,
  stride: Stride,
) with scenarios {
  set_time_limit(120s)
  expect_recovery(first, second, sending, promises => kill_again_and_again(stride, promises))
}

test "any book whose students move between sections survives kills and power cuts" (
  first: Edition,
  second: Edition,
  sending: Sending,
  stride: Stride,
) with scenarios {
  set_time_limit(120s)
  expect_recovery(
    first,
    second,
    sending,
    promises => kill_again_and_again(stride, promises),
    has_sections: true,
  )
}

test "any book survives whatever fails" (first: Edition, second: Edition, sending: Sending)
    with scenarios {
  set_time_limit(120s)
  expect_recovery(first, second, sending, _ => { _ = simulate(() => run_command("arrange book")) })
}

// The first run may leave duplicates and an overflow page, of either section's students.
test "after a killed run of any book, a run of one section loses nobody and leaves the rest alone" (
  first: Edition,
  second: Edition,
  sending: Sending,
  operation: Operation,
  has_moves: Bool,
) with scenarios {
  set_time_limit(120s)
  var edited = copy second
  if not has_moves {
    for id, edit entry in edited.students { entry.is_senior = first.students[id].is_senior }
  }

  expect_recovery(first, edited, sending, has_sections: true, mishap: promises => {
    _ = crash("arrange book", :kill, operation)
    (pages, others) = (page_files(), numbered_files_of(""))
    plain = pages_of_an_undisturbed_run()
    result = run_command("arrange book --section Seniors")
    promises.expect_kept()
    expect numbered_files_of("") == others
    if result.stderr.contains("so run arrange without --section") {
      expect result.exit_code == 2 and page_files() == pages
      return
    }

    expect result.exit_code == 0 and not book_on_disk().has(:overflow)
    expect_each_once(edited.ids().filter(id => edited.students[id].is_senior))
    for file_name in ["page-002.json", "page-004.json"] {
      expect page_files().get(file_name) == plain.get(file_name)
    }
  })
}

test "whatever fails, all of the pages are marked as proofed or none is" with scenarios {
  with_book("abc", "1:2 2:2", () => check_all_or_nothing("proofed book 1 2"))
}

const send_two = "send book 1 3"
const list_after = "2 # by courier\n1\n3\n"

test "whatever fails, all of the pages are sent or none is" with scenarios {
  with_proofed_book(() => check_all_or_nothing(send_two))
}

test "whatever fails, send's exit code is true, and running it again finishes the job"
    with scenarios {
  with_proofed_book(() => {
    // The list may be a link into another folder, which has to be synced too.
    list = each("book/sent.txt", "book/lists/sent.txt")
    if list != "book/sent.txt" {
      write_file(list, list_before)
      remove_file("book/sent.txt")
      make_link("lists/sent.txt", "book/sent.txt")
      main_host().run_function(() => io.sync_tree("book"))
    }

    result = simulate(() => run_command(send_two))
    if result.exit_code == 2 { expect read_file(list) == list_before }
    expect read_file(list) == list_before or read_file(list) == list_after
    if result.stdout.is_empty() { expect run_command(send_two).exit_code == 0 }
    power_loss()
    expect read_file(list) == list_after
  })
}

test "send exits with 3 if the list can't be saved" with scenarios {
  with_proofed_book(() => {
    main_host().edit_disk(disk => { disk.free_bytes = 0 })
    result = run_command(send_two)
    expect result.exit_code == 3 and result.stdout == "" and result.stderr.contains("sent.txt")
    expect read_file("book/sent.txt") == list_before
  })
}

test "a page that's said to be sent already stays listed, though it was never synced"
    with scenarios {
  with_proofed_book(() => {
    main_host().run_function(() => io.save("book/sent.txt", list_after, durable: false))
    expect run_command(send_two).stdout == "Page 1 was already sent\nPage 3 was already sent\n"
    power_loss()
    expect read_file("book/sent.txt") == list_after
  })
}

test "after a killed run, a page is only sent as it will stay, even if the power then fails"
    with scenarios {
  with_book("bcd", "1:2 2:2", () => {
    // This is proofed in advance, since proofing it later might sync what the kill left.
    set_roster("abcd")
    expect run_command("arrange book").exit_code == 0
    expect run_command("proofed book 1 2").exit_code == 0
    proofed = page_files()
    set_roster("bcd")
    expect run_command("arrange book").exit_code == 0

    set_roster("abcd")
    _ = crash("arrange book", :kill, each(1..=small_book_limit), limit: small_book_limit)
    if sketch(book_on_disk()) != "1:ab 2:cd" {
      expect_refusal("send book 2", unfinished)
      return
    }

    expect run_command("send book 1 2").exit_code == 0
    power_loss()
    expect page_files() == proofed and read_file("book/sent.txt") == "1\n2\n"
  })
}
