// The text that the committee reads.
import unicode
import ./arrangement { Arrangement }
import ./pages { Book, PageName, in_book_order }

// Draws each page as a grid of captions.
pub fn draw(book: Book) -> Text {
  in_book_order(book.keys())
    .map(name => {
      page = book[name]
      rows =
        page.portraits.chunks(page.grid.columns).map(row => row.map(portrait => portrait.caption()))
      heading = "{name.title()} ({page.portraits.size} of {page.grid.capacity()} places)"
      "== {heading}\n" + unicode.format_table(rows, [])
    })
    .join("\n")
}

pub fn describe(arrangement: Arrangement) -> Text {
  if arrangement.steps.is_empty() { return "No page had to change.\n" }
  arrangement.steps
    .map(step => "{if step.page is none { "Removed" } else { "Wrote" }} {step.name.title()}\n")
    .join("")
}

// The pages are written as the proofed command takes them.
pub fn list_proofs(stale: [PageName]) -> Text {
  if stale.is_empty() { return "No page needs a fresh proof.\n" }
  "Pages that need fresh proofs: {stale.map(name => name.label()).join(" ")}\n"
}
