// What a page is, and how it's kept in a file.
import json { Json }

part proofs/pages

pub type Positive = Int where it >= 1

// A part of the book with pages of its own, such as a grade. The unnamed section is empty.
pub type Section = Text

// The student's id says who a portrait is of. The rest may be corrected later. On a numbered page,
// `section` is left blank, and `Page.student` puts it back.
pub data Portrait {
  id: Text,
  last_name: Text,
  first_name: Text,
  photo: Text,
  section: Section = "",
}

pub fn Portrait.caption(self) -> Text {
  if @first_name.is_empty() { @last_name } else { "{@last_name}, {@first_name}" }
}

pub fn Portrait.has_name_of(self, other: Portrait) -> Bool {
  @last_name == other.last_name and @first_name == other.first_name
}

pub data Grid { rows: Positive, columns: Positive }
  where rows.checked_mul(columns) is not none, "the grid is too large"

pub fn Grid.capacity(self) -> Int { @rows * @columns }

// The portraits fill the grid row by row. A numbered page has a section and its portraits don't,
// and on the late page it's the other way round.
pub data Page { section: Section = "", grid: Grid, portraits: List<Portrait> }
  where portraits.size <= grid.capacity(), "there are more portraits than the grid has places"

// The unnamed section is left out, so that a book without sections keeps its bytes and its proofs.
pub Page is Json {
  is_saved = true
  omits_defaults = true
}

pub Portrait is Json { omits_defaults = true }

pub fn Page.encode(self) -> Text { json.pretty(json.encode(self)) + "\n" }

pub fn Page.decode(contents: [u8]) -> Page { json.decode_saved<Page>(contents) }

// A page reads back as it was saved.
pub proof fn page_reads_back(page: Page) { claim Page.decode(page.encode()) == page }

pub type PageName = numbered(Positive) | late | overflow

// How the committee writes a page's name. The overflow page isn't theirs to name.
pub spec fn is_label(text: [u8], name: PageName) -> Bool {
  match name {
    :numbered(number) => text.parse_digits(10) == number
    :late => text.equals_no_case_ascii("late")
    :overflow => false
  }
}

pub fn PageName.parse(text: Str) -> PageName? {
  claim every name: PageName { (result == name) == is_label(text, name) }

  if text.equals_no_case_ascii("late") { return :late }
  :numbered(try Positive.of(try text.parse_digits(10)))
}

pub fn PageName.label(self) -> Text {
  match self {
    :numbered(number) => "{number}"
    :late => "late"
    :overflow => "overflow"
  }
}

pub fn PageName.title(self) -> Text {
  match self {
    :numbered(number) => "page {number}"
    :late => "the late page"
    :overflow => "the overflow page"
  }
}

// Sorting by this puts pages in the order of the book.
pub fn PageName.position(self) -> (Int, Int) {
  match self {
    :numbered(number) => (0, number)
    :late => (1, 0)
    :overflow => (2, 0)
  }
}

pub fn PageName.file_name(self) -> Text {
  match self {
    :numbered(number) => "page-{number.zero_pad(3)}.json"
    :late => "late.json"
    :overflow => "overflow.json"
  }
}

// Accepts only the exact spelling, so that two files can never be the same page.
pub fn PageName.of_file(file_name: Str) -> PageName? {
  claim every name: PageName { (result == name) == (name.file_name() == file_name) }

  stem = try file_name.strip_suffix(".json")
  name: PageName = if stem == "overflow" {
    :overflow
  } else {
    try PageName.parse(stem.trim_prefix("page-"))
  }

  if name.file_name() == file_name { name } else { none }
}

pub type Book = Map<PageName, Page>

// A page's portraits as its file has them, so on a numbered page their sections are blank. Use this
// for ids, names and counts.
pub fn saved_portraits(book: Book, name: PageName) -> [Portrait] {
  if book.get(name) is some(page) { page.portraits } else { [] }
}

// The same portraits as the roster would have them, each with its section. Use this, or
// `Page.student` in code, to ask a student's section or to compare them with the roster.
pub spec fn students_on(book: Book, name: PageName) -> [Portrait] {
  page = book.get(name) else return []
  page.portraits.map(portrait => page.student(name, portrait))
}

// Turns one of this page's saved portraits into a student, by putting its section back.
pub fn Page.student(self, name: PageName, portrait: Portrait) -> Portrait {
  if name is :numbered(_) { Portrait { ..portrait, section: @section } } else { portrait }
}

pub spec fn has_id(portraits: [Portrait], id: Text) -> Bool {
  any portrait in portraits { portrait.id == id }
}

pub spec fn shows(page: Page?, id: Text) -> Bool {
  page is some(shown) and has_id(shown.portraits, id)
}

pub spec fn is_in(book: Book, id: Text) -> Bool {
  any name: PageName { shows(book.get(name), id) }
}

pub spec fn count_id(portraits: [Portrait], id: Text) -> Int {
  portraits.count(portrait => portrait.id == id)
}

pub spec fn times_in(book: Book, id: Text) -> Int {
  book.values().sum(page => count_id(page.portraits, id))
}

pub fn in_book_order(names: [PageName]) -> List<PageName> {
  claim is_permutation(result, names)

  names.sorted_by(name => name.position())
}

// Every page's saved portraits, in the order of the book.
pub fn all_saved_portraits(book: Book) -> List<Portrait> {
  claim every portrait: Portrait {
    result.has(portrait) == any name: PageName { saved_portraits(book, name).has(portrait) }
  }

  claim every id: Text { has_id(result, id) == is_in(book, id) }

  in_book_order(book.keys()).flat_map(name => book[name].portraits)
}

// The ids of all the students in the book.
pub fn ids_in(book: Book) -> Set<Text> {
  claim every id: Text { result.has(id) == is_in(book, id) }

  var ids = Set<Text>()
  for _, page in book {
    invariant every id in ids { is_in(book, id) }
    invariant every name: PageName {
      every id: Text {
        if shows(book.get(name), id) and not _rest.has(name) { ids.has(id) }
      }
    }

    ids.add_all(ids_of(page.portraits))
  }

  ids
}

pub fn ids_of(portraits: [Portrait]) -> Set<Text> {
  claim every id: Text { result.has(id) == has_id(portraits, id) }

  Set.of(portraits.map(portrait => portrait.id))
}
