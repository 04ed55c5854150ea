// The book's folder. This is the only module that touches files.
import io
import ./pages { Book, Page, PageName }
import ./problem { Problem }

// A book's folder, locked until this is dropped.
pub type Storage { path: Path, lock: io.Lock }

// Other readers may hold the book at the same time, but nothing that changes it.
pub fn Storage.open_to_read(path: Path) -> Storage {
  Storage { path, lock: io.lock("{path}/", shared: true) }
}

// Reads every page. A damaged one is an error, since there's no telling who is on it.
pub fn Storage.read_book(self) -> Book {
  var book: Book = Map()
  if not io.exists("{@path}/pages") { return book }

  for file_name in io.list_names("{@path}/pages") {
    name = PageName.of_file(file_name) else continue
    contents = io.read("{@path}/pages/{file_name}")
    book[name] = Page.decode(contents) catch e {
      fail Problem { message: "pages/{file_name} is damaged: {e}" }
    }
  }

  book
}
