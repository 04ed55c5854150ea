import cli
import io
import system
import ./problem { Problem }
import ./report
import ./storage { Storage }

// Arranges a yearbook's portraits on its pages, without ever leaving a student out.
type Command =
  | show(book: cli.File)  // draw the pages as they are now

Command is cli.Cli

fn show(path: Path) -> Text { report.draw(Storage.open_to_read(path).read_book()) }

fn complain(exit_code: u8, message: Str) -> u8 {
  io.report(exit_code, "yearbook: {system.unquoted_line(message)}")
}

fn main() -> u8 {
  command = cli.read<Command>("yearbook") catch e { return cli.report(e) }
  output = match command {
    :show(book) => show(book.path())
  } catch e {
    return match e {
      Problem(problem) => complain(2, problem.message)
      io.Error(failure) => complain(2, failure.unquoted())
    }
  }

  io.write_stdout(output) catch e { return complain(3, "the report was lost: {e}") }
  0
}
