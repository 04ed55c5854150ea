// The book's folder. This is the only module that touches files.
import file_changes
import io
import json
import ./inputs { Grids, Roster }
import ./pages { Book, Page, PageName }
import ./problem { Problem }
import ./proofing { ProofRecord }
import ./ripple { Step }

// A book's folder, locked until this is dropped.
pub type Storage { path: Path, lock: io.Lock }

// Other readers may hold the book at the same time, but nothing that changes it.
pub fn Storage.open_to_read(path: Path) -> Storage { open(path, shared: true) }

pub fn Storage.open_to_edit(path: Path) -> Storage { open(path, shared: false) }

// The lock is an flock on the folder itself, so a kill releases it and leaves nothing behind.
fn open(path: Path, shared: Bool) -> Storage {
  lock = io.lock("{path}/", wait: 1s, shared: shared) catch io.Error { reason: :busy, .. } {
    Log.line("yearbook: waiting for another program to finish with the book")
    io.lock("{path}/", shared: shared)
  }

  Storage { path, lock }
}

pub fn Storage.read_roster(self) -> Roster {
  inputs.parse_roster(io.read_text("{@path}/roster.csv"))
}

pub fn Storage.read_grids(self) -> Grids { inputs.parse_grids(io.read_text("{@path}/grids.csv")) }

// A missing list is an error, since taking it for an empty one would unfreeze every page.
pub fn Storage.read_sent(self) -> Set<PageName> {
  inputs.parse_sent(io.read_text("{@path}/sent.txt"))
}

// Reads every page. A damaged one is an error, since there's no telling who is on it.
pub fn Storage.read_book(self) -> Book {
  var book: Book = Map()
  if not io.exists("{@path}/pages") { return book }

  for file_name in io.list_names("{@path}/pages") {
    name = PageName.of_file(file_name) else continue
    file: Path = "{@path}/pages/{file_name}"

    // A sent page that was a link would change along with the file that it leads to.
    if io.stat_no_follow(file)?.kind != :file {
      fail Problem { message: "pages/{file_name} isn't an ordinary file" }
    }

    contents = io.read(file)
    book[name] = Page.decode(contents) catch e {
      fail Problem { message: "pages/{file_name} is damaged: {e}" }
    }
  }

  book
}

pub fn Storage.read_proof_record(self) -> ProofRecord {
  contents = io.read("{@path}/proofed.json") catch io.Error { reason: :missing, .. } {
    return ProofRecord.new()
  }

  json.decode_saved<ProofRecord>(contents) catch e {
    fail Problem { message: "proofed.json is damaged: {e}" }
  }
}

pub fn Storage.save_proof_record(self, record: ProofRecord) {
  io.save("{@path}/proofed.json", json.pretty(json.encode(record)) + "\n")
}

// Takes the steps in order, and stops at the first that fails.
pub fn Storage.carry_out(self, steps: [Step]) {
  claim before Storage.take_step(_, step) {
    Storage.recover returned _
      and Storage.take_step never failed
      and steps.get(Storage.take_step.calls.size) == step
  }

  claim if succeeds {
    Storage.take_step.calls.size == steps.size and Storage.take_step never failed
  }

  @recover()
  for step in steps { @take_step(step) }
}

// A killed run may have left a half-written hidden file, or a page that can be read but isn't yet
// safe from a power cut. The steps rely on the pages as they were read, so those are synced first.
fn Storage.recover(self) {
  folder: Path = "{@path}/pages"
  io.make_folders(folder)
  _ = file_changes.remove_temps(folder)

  var paths: List<Path> = [@path, folder]
  for file_name in io.list_names(folder) {
    if PageName.of_file(file_name) is not none { paths.push("{folder}/{file_name}") }
  }

  io.sync_all(paths)
}

// The change is atomic, and is on the disk when this returns.
fn Storage.take_step(self, step: Step) {
  claim before io.save(_, _, durable) {
    durable and last Storage.read_sent returned sent and not sent.has(step.name)
  }

  claim before io.remove(_, durable) {
    durable and last Storage.read_sent returned sent and not sent.has(step.name)
  }

  claim if succeeds {
    if step.page is none { io.remove returned _ } else { io.save returned _ }
  }

  claim never uses files except [files.read, io.save, io.remove]

  // The list is read again each time, since whoever edits it doesn't take the lock.
  if @read_sent().has(step.name) {
    fail Problem { message: "{step.name.title()} has been sent to the printer" }
  }

  file: Path = "{@path}/pages/{step.name.file_name()}"
  if step.page is some(page) { io.save(file, page.encode()) } else { io.remove(file) }
}
