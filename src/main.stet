must only panic explicitly

import cli
import io
import system { Setting }
import unicode
import ./arrangement
import ./inputs { is_listed }
import ./pages { Book, PageName, Section, in_book_order, is_in }
import ./problem { Problem }
import ./proofing { ProofRecord }
import ./report { RunReport }
import ./ripple { Step, is_in_after }
import ./selection { SectionName, Selection, section_of }
import ./storage { Contents, Storage }

// Arranges a yearbook's portraits on its pages, without ever leaving a student out.
type Command =
  // bring the pages into line with the roster, or just those of --section NAME
  | arrange(book: cli.File, ArrangeOptions)
  // record that these pages have been proofed as they are now
  | proofed(book: cli.File, Selection)
  // list these pages in sent.txt, so that they never change again
  | send(book: cli.File, Selection)
  | show(book: cli.File)  // draw the pages as they are now

data ArrangeOptions {
  dry_run: Bool,          // say what would be done, and change nothing
  section: SectionName?,  // arrange only this section, and leave the others as they are
}

Command is cli.Cli
ArrangeOptions is cli.Cli { dry_run as "-n --dry-run", section as "--section NAME" }

// These are the only ways in which the program can read or change a file.
claim never uses files except [
  io.exists,
  io.stat,
  io.stat_no_follow,
  io.list_names,
  io.read,
  io.read_text,
  io.lock,
  Storage.carry_out,
  Storage.save_proof_record,
  Storage.list_as_sent,
]

claim never uses Storage.carry_out except [arrange]
claim never uses Storage.save_proof_record except [mark_proofed]
claim never uses Storage.list_as_sent except [send]
claim never uses io.lock except [Storage.open_to_edit, Storage.open_to_read]

// Only an ordinary file is read, since anything else could keep the book locked for ever.
claim before io.read(file, _) { storage.was_found_ordinary(file) }
claim before io.read_text(file, _) { storage.was_found_ordinary(file) }

// No command plans a book around a sent page that differs from its last proof.
claim before arrangement.arrange(_, _, sent_list, book, _) {
  last Storage.read_proof_record returned record and record.covers_sent(book, sent_list)
}

// A command that stopped after it had begun to change the pages or the sent list.
data Unfinished { reason: Text }

// A run that didn't begin, since it couldn't say whom it would take out of the book.
data RemovalsUntold { cause: io.Error }

data Outcome { output: Text, exit_code: u8 = 0 }

fn arrange(path: Setting, is_dry_run: Bool, only: Section?) -> Outcome {
  claim if is_dry_run { Storage.carry_out never called }

  // The book is locked once, before anything is read, and the plan is made from what was read.
  claim Storage.open_to_edit.calls.size + Storage.open_to_read.calls.size <= 1
  claim before arrangement.arrange(_, _, _, _, _) {
    is_dry_run or Storage.open_to_edit(path) returned _
  }

  claim before arrangement.arrange(roster, _, _, _, _) {
    last Storage.read_roster(from) returned found and from.path == path and identical(found, roster)
  }

  claim before arrangement.arrange(_, grids, _, _, _) {
    last Storage.read_grids(from) returned found and from.path == path and identical(found, grids)
  }

  claim before arrangement.arrange(_, _, sent_list, _, _) {
    last Storage.read_sent_text(from) returned text
      and from.path == path
      and inputs.parse_sent(text) returns found
      and identical(found, sent_list)
  }

  claim before arrangement.arrange(_, _, _, current, _) {
    last Storage.read_book(from) returned found and from.path == path and identical(found, current)
  }

  claim before arrangement.arrange(_, _, _, _, section) { section == only }

  claim before Storage.carry_out(to, steps) {
    Storage.open_to_edit returned _
      and to.path == path
      and last arrangement.arrange returned plan
      and steps == plan.steps
  }

  // Nobody leaves the book before a report has named them, whichever step the run stops at.
  claim before Storage.carry_out(_, steps) {
    last Storage.read_book returned book and every id: Text {
      if is_in(book, id) {
        (every taken in 0..=steps.size { is_in_after(book, steps[..taken], id) })
          or any io.write_stdout(text) returned _ { report.names_as_removed(text, book, id) }
      }
    }
  }

  claim Storage.carry_out.calls.size <= 1
  claim if succeeds and not is_dry_run { Storage.carry_out returned _ }
  claim never uses Storage.save_proof_record

  // Once a plan has been accepted, only a report that can't be printed keeps it from being begun.
  claim after arrangement.arrange returned _ {
    is_dry_run or Storage.carry_out called or io.write_stdout failed
  }

  claim if io.write_stdout failed { fails RemovalsUntold and Storage.carry_out never called }

  // A run that's refused has taken no step, and one that isn't doesn't get a refusal's exit code.
  claim if fails Problem or fails io.Error { Storage.carry_out never called }
  claim if succeeds { result.exit_code <= 1 }

  // The report ends with the pages that differ from their last proofs, whichever run wrote them.
  claim if succeeds {
    last arrangement.arrange(_, _, sent_list, _, _) returned plan
      and last Storage.read_proof_record returned record
      and result.output.ends_with(report.list_proofs(record.stale_pages(plan.book, sent_list)))
  }

  if is_dry_run {
    storage = Storage.open_to_read(path)
    prove storage.path == path
    (_, told) = plan_run(storage, only)
    return Outcome { output: told.as_dry_run(), exit_code: exit_code_for(told) }
  }

  storage = Storage.open_to_edit(path)
  prove storage.path == path
  (steps, told) = plan_run(storage, only)
  print_removals(told.removals)
  make_change(() => storage.carry_out(steps))
  Outcome { output: told.rest, exit_code: exit_code_for(told) }
}

// Returns the steps that a run would take, and what it would say.
fn plan_run(storage: Storage, only: Section?) -> (List<Step>, RunReport) {
  found = storage.read_for_plan()
  planned = arrangement.arrange(found.roster, found.grids, found.sent_list, found.book, only)
  told = report.of_run(found, planned, only)
  (planned.steps, told)
}

fn print_removals(lines: Str) {
  if lines.is_empty() { return }
  io.write_stdout(lines) catch cause { fail RemovalsUntold { cause } }
}

fn exit_code_for(told: RunReport) -> u8 {
  if told.has_fault { 1 } else { 0 }
}

// Once a change has begun, a failure is no longer a refusal.
fn make_change(change: fn() fails Problem | io.Error) {
  change() catch e {
    reason = match e {
      Problem(problem) => problem.message
      io.Error(failure) => failure.unquoted()
    }

    fail Unfinished { reason }
  }
}

// The named pages are marked, and no others. A sent page's proof is all that says what the printer
// has, so it only changes if that page is given by its own label.
spec fn marks_only(
  selection: Selection,
  book: Book,
  sent_list: Set<PageName>,
  was: ProofRecord,
  now: ProofRecord,
) -> Bool {
  every name: PageName {
    if selection.is_named(book, name) and (selection.section is none or not sent_list.has(name)) {
      book.get(name) is some(page) and now.covers(name, page)
    } else {
      now.fingerprint_for(name) == was.fingerprint_for(name)
    }
  }
}

fn mark_proofed(path: Setting, selection: Selection) -> Text {
  // Just the pages that were named, or a section's open pages, are marked, as they were read under
  // the lock.
  claim Storage.open_to_edit.calls.size <= 1 and Storage.open_to_read never called
  claim before Storage.save_proof_record(to, saved) {
    Storage.open_to_edit(path) returned _
      and to.path == path
      and last Storage.read_book returned book
      and last Storage.read_sent returned sent_list
      and last Storage.read_proof_record returned was
      and marks_only(selection, book, sent_list, was, saved)
  }

  claim if succeeds { Storage.save_proof_record returned _ }

  storage = Storage.open_to_edit(path)
  prove storage.path == path
  (book, sent_list) = (storage.read_book(), storage.read_sent())
  var record = storage.read_proof_record()
  spec was = record
  names = selection.pages_to_mark(book, sent_list)
  for done, name in names {
    invariant every marked in names[..done] { record.covers(marked, book[marked]) }
    invariant every other: PageName {
      names.has(other) or record.fingerprint_for(other) == was.fingerprint_for(other)
    }

    record.mark(name, book[name])
  }

  storage.save_proof_record(record)
  report.list_proofs(record.stale_pages(book, sent_list))
}

fn send(path: Setting, selection: Selection) -> Text {
  // The book is locked once, before anything is read.
  claim Storage.open_to_edit.calls.size <= 1 and Storage.open_to_read never called

  // Pages are only listed if arrange would accept the book as it was read, and leave it as it is.
  claim before Storage.list_as_sent(to, sent_text, _) {
    Storage.open_to_edit(path) returned _
      and to.path == path
      and last Storage.read_roster returned roster_read
      and last Storage.read_grids returned grids_read
      and last Storage.read_sent_text returned sent_text_read
      and last Storage.read_book returned book_read
      and last arrangement.arrange(roster, grids, sent_list, book, only) returned plan
      and only is none
      and identical((roster, grids, book), (roster_read, grids_read, book_read))
      and sent_text == sent_text_read
      and (every name: PageName { sent_list.has(name) == is_listed(sent_text, name) })
      and every name: PageName { book.get(name) == plan.book.get(name) }
  }

  // It adds just the named pages that aren't listed yet, and each is as it was at its last proof.
  claim before Storage.list_as_sent(_, sent_text, added) {
    last Storage.read_book returned book and every name: PageName {
      added.has(name) == (selection.is_named(book, name) and not is_listed(sent_text, name))
    }
  }

  claim before Storage.list_as_sent(_, _, added) {
    last Storage.read_book returned book
      and last Storage.read_proof_record returned record
      and every name in added { book.get(name) is some(page) and record.covers(name, page) }
  }

  // It only reports once the list has been saved, and a refusal has changed nothing.
  claim Storage.list_as_sent.calls.size <= 1
  claim if succeeds { Storage.list_as_sent returned _ }
  claim if fails Problem or fails io.Error { Storage.list_as_sent never called }
  claim never uses files except [files.read, io.lock, Storage.list_as_sent]

  storage = Storage.open_to_edit(path)
  prove storage.path == path
  Contents { roster, grids, sent_text, sent_list, book, record } = storage.read_for_plan()

  names = in_book_order(selection.find_pages(book))
  prove every name: PageName { names.has(name) == selection.is_named(book, name) }
  if not arrangement.arrange(roster, grids, sent_list, book).steps.is_empty() {
    fail Problem { message: "nothing was sent: the book isn't finished, so run arrange first" }
  }

  unproofed = record.stale_pages(book, sent_list).filter(name => names.has(name))
  if not unproofed.is_empty() {
    needs = unproofed.map(name => "{name.title()} needs a proof")
    fail Problem { message: "nothing was sent: {needs.join(", ")}" }
  }

  unsent = names.filter(name => not sent_list.has(name))
  make_change(() => storage.list_as_sent(sent_text, unsent))
  report.list_sent(names, already_sent: sent_list)
}

fn show(path: Setting) -> Text { report.draw(Storage.open_to_read(path).read_book()) }

fn complain(exit_code: u8, message: Str) -> u8 {
  io.report(exit_code, "yearbook: {system.unquoted_line(message)}")
}

fn main() -> u8 {
  // A command is carried out as it was typed, so one that asks for a dry run gets one.
  claim before arrange(path, is_dry_run, only) {
    last cli.read<Command> returned command
      and command is :arrange(book, options)
      and path == book.setting()
      and is_dry_run == options.dry_run
      and if options.section is some(typed) { only == unicode.trim(typed) } else { only is none }
  }

  claim before mark_proofed(path, selection) {
    last cli.read<Command> returned command
      and command is :proofed(book, typed)
      and path == book.setting()
      and selection == typed
  }

  claim before send(path, selection) {
    last cli.read<Command> returned command
      and command is :send(book, typed)
      and path == book.setting()
      and selection == typed
  }

  // It only says that a command is done if it is, and that it was refused if it took no step.
  claim cli.read<Command> called
  claim if result <= 1 {
    after cli.read<Command> returned command {
      match command {
        :arrange(_, _) => arrange returned _
        :proofed(_, _) => mark_proofed returned _
        :send(_, _) => send returned _
        :show(_) => show returned _
      }
    }
  }

  claim if result == 2 {
    Storage.carry_out never called and Storage.list_as_sent never called
  }

  command = cli.read<Command>("yearbook", reject_repeats: true) catch e { return cli.report(e) }
  outcome = match command {
    :arrange(book, options) => arrange(book.setting(), options.dry_run, section_of(options.section))
    :proofed(book, selection) => Outcome { output: mark_proofed(book.setting(), selection) }
    :send(book, selection) => Outcome { output: send(book.setting(), selection) }
    :show(book) => Outcome { output: show(book.setting()) }
  } catch e {
    return match e {
      Problem(problem) => complain(2, problem.message)
      io.Error(failure) => complain(2, failure.unquoted())
      Unfinished(stop) => complain(3, "stopped partway, so run it again: {stop.reason}")
      RemovalsUntold(stop) =>
        complain(3, "the report was lost, so no page was changed: {stop.cause}")
    }
  }

  io.write_stdout(outcome.output) catch e { return complain(3, "the report was lost: {e}") }
  outcome.exit_code
}
