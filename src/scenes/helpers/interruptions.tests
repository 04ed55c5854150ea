// Stopping a command just before one of its file operations.
import sim
import server/scenarios { CommandResult, power_loss, run_command }

// More file operations than any run here makes.
pub const operation_limit = 170

// The same for a book of up to three pages, so that a test of one has fewer to try.
pub const small_book_limit = 70

pub type Operation = Int where 1 <= it < operation_limit

// Runs a command, and calls `meanwhile` just before one of its file operations, with the process.
pub fn interrupt(
  command: Str,
  operation: Int,
  meanwhile: concurrent fn(Int),
  limit: Int = operation_limit,
) -> CommandResult {
  (result, interruption) = sim.pause_at_file_operation(
    operation,
    1m,
    () => run_command(command),
    process => meanwhile(process),
  )
  if operation == limit { expect interruption is none }  // So none is left untried.
  result
}

pub type Crash = kill | power_cut

// Runs a command, which crashes just before one of its file operations.
pub fn crash(
  command: Str,
  how: Crash,
  operation: Int,
  limit: Int = operation_limit,
) -> CommandResult {
  interrupt(command, operation, limit: limit, meanwhile: process => match how {
    :kill => sim.kill(process)
    :power_cut => power_loss()
  })
}
