// Students who leave the book are named before any page changes.
import sim
import server/scenarios { CommandResult, main_host, run_command, start_command }
import /src/samples { sketch }
import ./helpers/books {
  all_files, book_on_disk, expect_refusal, page_files, put_pages, set_roster, with_book,
}
import ./helpers/interruptions { interrupt, operation_limit }

// The rows of a and e are lost from the roster, and b is on two pages.
fn with_lost_rows(scene: fn()) {
  with_book("abcde/X", "1:2/X 2:2/X 3:2/X", () => {
    put_pages("3:be/X")
    set_roster("bcd/X")
    scene()
  })
}

const lost_rows = "No longer in the book: a (a)\nNo longer in the book: e (e)\n"

test "removals come first in the report, after a dry run's heading" with scenarios {
  with_lost_rows(() => {
    command = each("arrange book", "arrange book --section X")
    lines = lost_rows
      + "Wrote page 1\nWrote page 2\nWrote page 3\nDuplicate removed: b (b)\n"
      + "Pages that need fresh proofs: 1 2 3\n"
    expect run_command("{command} -n") == CommandResult {
      stdout: "This is a dry run, and changed nothing. A real run would report:\n{lines}",
    }

    expect run_command(command) == CommandResult { stdout: lines }
  })
}

test "removals are named before any page changes, wherever a kill or a full disk stops the run"
    with scenarios {
  with_lost_rows(() => {
    pages = page_files()
    is_killed = each(false, true)
    result = interrupt("arrange book", each(1..=operation_limit), process => if is_killed {
      sim.kill(process)
    } else {
      main_host().edit_disk(disk => { disk.free_bytes = 0 })
    })

    expect page_files() == pages or result.stdout.starts_with(lost_rows)
  })
}

fn run_with_output_closed(command: Str) -> CommandResult {
  process = start_command(command)
  process.close_output()
  exit_code = process.wait_for_exit(1m) else panic("it ends")
  CommandResult { exit_code, stderr: process.stderr() }
}

test "if removals can't be printed, no page changes" with scenarios {
  with_lost_rows(() => {
    before = all_files()
    result = run_with_output_closed("arrange book {each("", "-n", "--section X")}")
    expect result.exit_code == 3 and result.stderr.starts_with("yearbook: the report was lost")
    expect all_files() == before
  })
}

test "a run that removes nobody finishes, even if its report can't be printed" with scenarios {
  with_book("bc", "1:2 2:2", () => {
    set_roster("abc")
    expect run_with_output_closed("arrange book").exit_code == 3
    expect sketch(book_on_disk()) == "1:ab 2:c"
  })
}

test "a refused run names no removal" with scenarios {
  with_lost_rows(() => {
    set_roster("bcd/X z/Y")
    expect_refusal("arrange book", `z (z) is in section "Y", which has no numbered page`)
  })
}
