// The text that the committee reads.
import printf
import unicode
import ./arrangement { Arrangement }
import ./notices { Notice }
import ./pages { Book, Page, PageName, Portrait, Section, in_book_order, is_in }
import ./removals
import ./ripple { Step }
import ./storage { Contents }

// Draws each page as a grid of captions.
pub fn draw(book: Book) -> Text {
  in_book_order(book.keys())
    .map(name => {
      page = book[name]
      rows = page.portraits.chunks(page.grid.columns)
        .map(row => row.map(portrait => caption_on(name, portrait)))
      "== {heading(name, page)}\n" + unicode.format_table(rows, [])
    })
    .join("\n")
}

fn heading(name: PageName, page: Page) -> Text {
  section = if page.section.is_empty() {
    ""
  } else {
    ", {printf.replace_control_chars(page.section)}"
  }

  "{name.title()}{section} ({page.portraits.size} of {page.grid.capacity()} places)"
}

fn caption_on(name: PageName, portrait: Portrait) -> Text {
  if name == :late and not portrait.section.is_empty() {
    "{portrait.caption()} [{portrait.section}]"
  } else {
    portrait.caption()
  }
}

// What arrange says. It prints `removals` before its first step, and `rest` after its last.
pub data RunReport { removals: Text, rest: Text, has_fault: Bool }

pub fn of_run(found: Contents, planned: Arrangement, only: Section?) -> RunReport {
  news = notices.gather(found.roster, found.sent_list, found.book, planned.book, only)
  stale = found.record.stale_pages(planned.book, found.sent_list)
  RunReport {
    removals: list_removals(found.book, planned.book),
    rest: list_steps(planned.steps) + list_notices(news) + list_proofs(stale),
    has_fault: news.any(notice => notice.is_fault()),
  }
}

pub fn RunReport.as_dry_run(self) -> Text {
  "This is a dry run, and changed nothing. A real run would report:\n" + @removals + @rest
}

fn list_steps(steps: [Step]) -> Text {
  if steps.is_empty() { return "No page had to change.\n" }
  steps
    .map(step => "{if step.page is none { "Removed" } else { "Wrote" }} {step.name.title()}\n")
    .join("")
}

pub fn list_notices(all: [Notice]) -> Text {
  claim every notice in all { result.contains(notice_line(notice)) }

  all.map(notice => notice_line(notice)).join("")
}

// Is empty if nobody leaves the book.
pub fn list_removals(before: Book, after: Book) -> Text {
  claim every id: Text {
    if is_in(before, id) and not is_in(after, id) {
      not result.is_empty() and names_as_removed(result, before, id)
    }
  }

  removals.between(before, after).map(portrait => removal_line(portrait)).join("")
}

// The text has a line which says that this student of the book is no longer in it.
pub spec fn names_as_removed(text: [u8], book: Book, id: Text) -> Bool {
  any name: PageName {
    any portrait in pages.saved_portraits(book, name) {
      portrait.id == id and text.contains(removal_line(portrait))
    }
  }
}

fn removal_line(portrait: Portrait) -> Text {
  safe_line("No longer in the book: {with_id(portrait)}")
}

fn notice_line(notice: Notice) -> Text { safe_line(sentence(notice)) }

// A name mustn't be able to send commands to the terminal.
fn safe_line(text: Str) -> Text { printf.replace_control_chars(text) + "\n" }

fn with_id(portrait: Portrait) -> Text { "{portrait.caption()} ({portrait.id})" }

fn sentence(notice: Notice) -> Text {
  student = with_id(notice.portrait)
  match notice.event {
    :duplicate_removed => "Duplicate removed: {student}"
    :late if notice.portrait.section.is_empty() => "On the late page: {student}"
    :late => "On the late page, from {notice.portrait.section}: {student}"
    :sent_but_left(name) => "Off the roster, but already sent on {name.title()}: {student}"
    :sent_but_corrected(name, new_caption) => {
      ending = if new_caption is some(caption) { ", now {caption} on the roster" } else { "" }
      "Corrected, but already sent on {name.title()}: {student}{ending}"
    }
    :sent_again(first, again) => "Sent twice, on {first.title()} and {again.title()}: {student}"
  }
}

// The pages are written as the proofed command takes them.
pub fn list_proofs(stale: [PageName]) -> Text {
  if stale.is_empty() { return "No page needs a fresh proof.\n" }
  "Pages that need fresh proofs: {stale.map(name => name.label()).join(" ")}\n"
}

pub fn list_sent(names: [PageName], already_sent: Set<PageName>) -> Text {
  names
    .map(name => if already_sent.has(name) {
      "{capitalized(name.title())} was already sent\n"
    } else {
      "Sent {name.title()}\n"
    })
    .join("")
}

fn capitalized(text: Str) -> Text {
  first = text.first_bytes(1)
  first.upper_ascii() + text.trim_prefix(first)
}
