import cli
import io
import system
import ./arrangement
import ./problem { Problem }
import ./report
import ./ripple { Step }
import ./storage { Storage }

// Arranges a yearbook's portraits on its pages, without ever leaving a student out.
type Command =
  | arrange(book: cli.File)  // bring the pages into line with the roster
  | show(book: cli.File)     // draw the pages as they are now

Command is cli.Cli

// A run that stopped after it had begun to change pages.
data Unfinished { reason: Text }

fn arrange(path: Path) -> Text {
  storage = Storage.open_to_edit(path)
  planned = arrangement.arrange(
    storage.read_roster(),
    storage.read_grids(),
    storage.read_sent(),
    storage.read_book(),
  )
  change_pages(storage, planned.steps)
  report.describe(planned)
}

fn change_pages(storage: Storage, steps: [Step]) {
  storage.carry_out(steps) catch e {
    reason = match e {
      Problem(problem) => problem.message
      io.Error(failure) => failure.unquoted()
    }

    fail Unfinished { reason }
  }
}

fn show(path: Path) -> Text { report.draw(Storage.open_to_read(path).read_book()) }

fn complain(exit_code: u8, message: Str) -> u8 {
  io.report(exit_code, "yearbook: {system.unquoted_line(message)}")
}

fn main() -> u8 {
  command = cli.read<Command>("yearbook") catch e { return cli.report(e) }
  output = match command {
    :arrange(book) => arrange(book.path())
    :show(book) => show(book.path())
  } catch e {
    return match e {
      Problem(problem) => complain(2, problem.message)
      io.Error(failure) => complain(2, failure.unquoted())
      Unfinished(stop) => complain(3, "stopped partway, so run it again: {stop.reason}")
    }
  }

  io.write_stdout(output) catch e { return complain(3, "the report was lost: {e}") }
  0
}
