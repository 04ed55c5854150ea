// The text that the committee reads.
import unicode
import ./pages { Book, in_book_order }

// Draws each page as a grid of captions.
pub fn draw(book: Book) -> Text {
  in_book_order(book.keys())
    .map(name => {
      page = book[name]
      rows =
        page.portraits.chunks(page.grid.columns).map(row => row.map(portrait => portrait.caption()))
      heading = "{name.title()} ({page.portraits.size} of {page.grid.capacity()} places)"
      "== {heading}\n" + unicode.format_table(rows, [])
    })
    .join("\n")
}
