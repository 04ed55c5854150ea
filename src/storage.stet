// The book's folder. This is the only module that touches files.
import file_changes
import io
import json
import system { Setting }
import ./inputs { Grids, Roster }
import ./pages { Book, Page, PageName }
import ./problem { Problem }
import ./proofing { ProofRecord }
import ./ripple { Step }

// A book's folder, locked until this is dropped. Its path is kept as it was typed, since a Path
// that ends in /. can't have a slash added to it.
pub type Storage { pub readonly path: Setting, lock: io.Lock }

// All that a plan is made from. `sent_text` is sent.txt as it was typed.
pub data Contents {
  roster: Roster,
  grids: Grids,
  sent_text: Text,
  sent_list: Set<PageName>,
  book: Book,
  record: ProofRecord,
}

// With the slash, a book that's missing is an error, and a lock doesn't create a file for it.
fn folder_of(book: Setting) -> Path { "{book}/" }

fn roster_file(book: Setting) -> Path { "{book}/roster.csv" }
fn grids_file(book: Setting) -> Path { "{book}/grids.csv" }
fn sent_file(book: Setting) -> Path { "{book}/sent.txt" }
fn proofs_file(book: Setting) -> Path { "{book}/proofed.json" }
fn pages_folder(book: Setting) -> Path { "{book}/pages" }

fn page_file(book: Setting, name: PageName) -> Path { "{book}/pages/{name.file_name()}" }

// Other readers may hold the book at the same time, but nothing that changes it.
pub fn Storage.open_to_read(path: Setting) -> Storage {
  claim if succeeds { result.path == path and has_locked(path, shared: true) }

  open(path, shared: true)
}

pub fn Storage.open_to_edit(path: Setting) -> Storage {
  claim if succeeds { result.path == path and has_locked(path, shared: false) }

  open(path, shared: false)
}

spec fn has_locked(path: Setting, shared: Bool) -> Bool {
  last io.lock(folder, _, is_shared) returned _
    and folder == folder_of(path)
    and is_shared == shared
}

// The lock is an flock on the folder itself, so a kill releases it and leaves nothing behind.
fn open(path: Setting, shared: Bool) -> Storage {
  // It only ever gets one lock, so that's the one that it keeps.
  claim before io.lock(folder, _, is_shared) {
    io.lock never returned _ and folder == folder_of(path) and is_shared == shared
  }

  lock = io.lock(folder_of(path), wait: 1s, shared: shared) catch io.Error { reason: :busy, .. } {
    Log.line("yearbook: waiting for another program to finish with the book")
    io.lock(folder_of(path), shared: shared)
  }

  Storage { path, lock }
}

pub spec fn was_found_ordinary(file: Path) -> Bool {
  (last io.stat(asked) returned found and asked == file and found?.kind == :file)
    or (last io.stat_no_follow(asked) returned found and asked == file and found?.kind == :file)
}

// Fails unless this is an ordinary file or a link to one. Reading a pipe would wait for ever, and
// saving through a dangling link would create the file that it names.
fn check_ordinary(file: Path) {
  claim if succeeds { was_found_ordinary(file) }

  if io.stat(file)?.kind == :file { return }
  if not io.exists(file) { fail io.error(file, :missing) }
  fail Problem { message: "{file.display()} isn't an ordinary file or a link to one" }
}

fn read_text(file: Path) -> Text {
  check_ordinary(file)
  io.read_text(file)
}

// Reads the whole folder, and fails if a sent page isn't as it was at its last proof.
pub fn Storage.read_for_plan(self) -> Contents {
  (roster, grids, sent_text) = (@read_roster(), @read_grids(), @read_sent_text())
  sent_list = inputs.parse_sent(sent_text)
  (book, record) = (@read_book(), @read_proof_record())
  record.check_sent(book, sent_list)
  Contents { roster, grids, sent_text, sent_list, book, record }
}

pub fn Storage.read_roster(self) -> Roster {
  claim if succeeds {
    last io.read_text(file, _) returned text
      and file == roster_file(@path)
      and result == inputs.parse_roster(text)
  }

  inputs.parse_roster(read_text(roster_file(@path)))
}

pub fn Storage.read_grids(self) -> Grids {
  claim if succeeds {
    last io.read_text(file, _) returned text
      and file == grids_file(@path)
      and result == inputs.parse_grids(text)
  }

  inputs.parse_grids(read_text(grids_file(@path)))
}

// A missing list is an error, since taking it for an empty one would unfreeze every page.
pub fn Storage.read_sent(self) -> Set<PageName> {
  claim never uses files except [io.exists, io.stat, io.read_text]
  claim if succeeds {
    last io.read_text(file, _) returned text
      and file == sent_file(@path)
      and result == inputs.parse_sent(text)
  }

  inputs.parse_sent(read_text(sent_file(@path)))
}

// The list as it was typed, for adding to.
pub fn Storage.read_sent_text(self) -> Text {
  claim if succeeds {
    last io.read_text(file, _) returned text and file == sent_file(@path) and result == text
  }

  read_text(sent_file(@path))
}

// Adds these pages to the list in one atomic change, and fails if it no longer holds `text`.
pub fn Storage.list_as_sent(self, text: Str, names: [PageName]) {
  proved require not names.has(:overflow)
  claim before file_changes.Snapshot.replace_if_unchanged(seen, file, contents, _) {
    Storage.recover returned _
      and file == sent_file(@path)
      and seen.bytes == text.bytes
      and contents == inputs.add_to_sent(text, names).bytes
  }

  claim file_changes.Snapshot.replace_if_unchanged.calls.size <= 1
  claim if succeeds { file_changes.Snapshot.replace_if_unchanged returned _ }
  claim never uses files except [Storage.recover, file_changes.Snapshot.replace_if_unchanged]

  // A power cut mustn't leave a page listed, and take back the write that finished it.
  @recover()

  // It's saved even if there's nothing to add, since whoever listed a page may not have synced it.
  seen = file_changes.Snapshot { bytes: copy text.bytes }
  seen.replace_if_unchanged(sent_file(@path), inputs.add_to_sent(text, names))
}

// Reads every page.
pub fn Storage.read_book(self) -> Book {
  // The book has a page for each page's file in the folder, and no others.
  claim if succeeds {
    (last io.exists(folder) returned false and folder == pages_folder(@path) and result.is_empty())
      or (last io.list_names(folder) returned file_names
        and folder == pages_folder(@path)
        and every name: PageName { result.has(name) == file_names.has(name.file_name()) })
  }

  claim if succeeds {
    every name, page in result {
      any Storage.read_page(from, asked) returned found {
        from.path == @path and asked == name and found == page
      }
    }
  }

  var book: Book = Map()
  if not io.exists(pages_folder(@path)) { return book }

  file_names = io.list_names(pages_folder(@path))
  for done, file_name in file_names {
    invariant every name: PageName { book.has(name) == file_names[..done].has(name.file_name()) }

    name = PageName.of_file(file_name) else continue
    book[name] = @read_page(name)
  }

  book
}

// A damaged page is an error, since there's no telling who is on it.
fn Storage.read_page(self, name: PageName) -> Page {
  claim if succeeds {
    last io.read(file, _) returned contents
      and file == page_file(@path, name)
      and result == Page.decode(contents)
  }

  file_name = name.file_name()
  file = page_file(@path, name)

  // A sent page that was a link would change along with the file that it leads to.
  if io.stat_no_follow(file)?.kind != :file {
    fail Problem { message: "pages/{file_name} isn't an ordinary file" }
  }

  contents = io.read(file)
  Page.decode(contents) catch e {
    fail Problem { message: "pages/{file_name} is damaged: {e}" }
  }
}

pub fn Storage.read_proof_record(self) -> ProofRecord {
  // Nothing has been proofed only if there's nothing of that name, not even a link.
  claim if succeeds {
    (last io.read(file, _) returned contents
        and file == proofs_file(@path)
        and result == json.decode_saved<ProofRecord>(contents))
      or (last io.exists(file) returned false
        and file == proofs_file(@path)
        and result == ProofRecord.new())
  }

  file = proofs_file(@path)
  if not io.exists(file) { return ProofRecord.new() }
  check_ordinary(file)
  contents = io.read(file)
  json.decode_saved<ProofRecord>(contents) catch e {
    fail Problem { message: "proofed.json is damaged: {e}" }
  }
}

pub fn Storage.save_proof_record(self, record: ProofRecord) {
  claim before io.save(file, contents, durable) {
    durable and file == proofs_file(@path) and json.decode_saved<ProofRecord>(contents) == record
  }

  claim if succeeds { io.save returned _ }
  claim never uses files except [io.save]

  io.save(proofs_file(@path), json.pretty(json.encode(record)) + "\n")
}

// Takes the steps in order, and stops at the first that fails.
pub fn Storage.carry_out(self, steps: [Step]) {
  claim before Storage.take_step(to, step) {
    to.path == @path
      and Storage.recover returned _
      and Storage.take_step never failed
      and steps.get(Storage.take_step.calls.size) == step
  }

  claim if succeeds {
    Storage.take_step.calls.size == steps.size and Storage.take_step never failed
  }

  claim never uses files except [Storage.recover, Storage.take_step]

  @recover()
  for step in steps { @take_step(step) }
}

// A killed run may have left a half-written hidden file, or a page that can be read but isn't yet
// safe from a power cut. What follows relies on the pages as they were read, so those are synced.
fn Storage.recover(self) {
  claim if succeeds {
    last io.list_names(listed) returned file_names
      and listed == pages_folder(@path)
      and last io.sync_all(synced) returned _
      and synced.has(folder_of(@path))
      and synced.has(listed)
      and every name: PageName {
        if file_names.has(name.file_name()) { synced.has(page_file(@path, name)) }
      }
  }

  claim never uses files except [
    io.list_names,
    io.make_folders,
    file_changes.remove_temps,
    io.sync_all,
  ]

  folder = pages_folder(@path)
  io.make_folders(folder)
  _ = file_changes.remove_temps(folder)

  var paths: List<Path> = [folder_of(@path), folder]
  file_names = io.list_names(folder)
  for done, file_name in file_names {
    invariant every name: PageName {
      if file_names[..done].has(name.file_name()) { paths.has(page_file(@path, name)) }
    }

    if PageName.of_file(file_name) is some(name) { paths.push(page_file(@path, name)) }
  }

  io.sync_all(paths)
}

spec fn was_found_open(book: Setting, name: PageName) -> Bool {
  last Storage.read_sent(from) returned sent_list and from.path == book and not sent_list.has(name)
}

// The change is atomic, and is on the disk when this returns.
fn Storage.take_step(self, step: Step) {
  claim before io.save(_, _, durable) { durable and was_found_open(@path, step.name) }
  claim before io.remove(_, durable) { durable and was_found_open(@path, step.name) }

  // A step only succeeds if its page still wasn't listed once the change had been made.
  claim if succeeds {
    (after io.save returned _ { was_found_open(@path, step.name) })
      and after io.remove returned _ { was_found_open(@path, step.name) }
  }

  // It writes or removes just its own page's file, and what it writes is that page.
  claim before io.save(file, contents, _) {
    file == page_file(@path, step.name)
      and step.page is some(page)
      and contents == page.encode().bytes
  }

  claim before io.remove(file, _) { file == page_file(@path, step.name) and step.page is none }

  claim if succeeds {
    if step.page is none { io.remove returned _ } else { io.save returned _ }
  }

  claim never uses files except [Storage.read_sent, io.save, io.remove]

  // The list is read again each time, since whoever edits it doesn't take the lock.
  if @read_sent().has(step.name) {
    fail Problem { message: "{step.name.title()} has been sent to the printer" }
  }

  file = page_file(@path, step.name)
  if step.page is some(page) { io.save(file, page.encode()) } else { io.remove(file) }

  // A page that was listed meanwhile may have been sent as it was or as it is, and only the
  // committee knows which. No later step has relied on the change, so they can still undo it.
  if @read_sent().has(step.name) {
    fail Problem {
      message: "{step.name.title()} was listed in sent.txt while it was being changed. If the "
        + "printer has a copy, first put that back as pages/{step.name.file_name()}",
    }
  }
}
