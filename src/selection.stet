// Which pages or section a command line chooses.
import cli
import unicode
import ./pages { Book, PageName, Section, in_book_order, is_label }
import ./problem { Problem }
import ./sections

pub data Selection {
  labels: List<Text>,     // page numbers, or the word late
  section: SectionName?,  // all the numbered pages of this section, in place of PAGES
} where labels.is_empty() != (section is none), "give either pages or --section, and not both"

pub Selection is cli.Cli { labels as "PAGES", section as "--section NAME" }

// What was typed after --section.
pub type SectionName = Text where not unicode.trim(it).is_empty(), "can't be blank"

// Every command takes its section from here, so that it's trimmed as one in the files is.
pub fn section_of(typed: SectionName?) -> Section? { typed.map(name => Text(unicode.trim(name))) }

// A section stands for every numbered page whose file has it, whether or not it has been sent.
pub spec fn Selection.is_named(self, book: Book, name: PageName) -> Bool {
  if @section is some(typed) {
    name is :numbered(_) and book.get(name) is some(page) and page.section == unicode.trim(typed)
  } else {
    is_labeled(@labels, name)
  }
}

spec fn is_labeled(labels: [Text], name: PageName) -> Bool {
  any label in labels { is_label(label, name) }
}

// Returns each page once.
pub fn Selection.find_pages(self, book: Book) -> List<PageName> {
  claim if succeeds {
    every name: PageName { result.has(name) == @is_named(book, name) }
  }

  claim if succeeds {
    not result.is_empty() and every name in result { book.has(name) and name != :overflow }
  }

  if section_of(@section) is some(section) { return find_section(book, section) }

  var named = Set<PageName>()
  for done, label in @labels {
    invariant every name: PageName { named.has(name) == is_labeled(@labels[..done], name) }
    invariant every name in named { book.has(name) }

    named.add(find_page(book, label))
  }

  named.keys()
}

// The pages that proofed marks. It passes over a sent page, unless that's given by its own label.
pub fn Selection.pages_to_mark(self, book: Book, sent_list: Set<PageName>) -> List<PageName> {
  @find_pages(book).filter(name => @section is none or not sent_list.has(name))
}

fn find_page(book: Book, label: Str) -> PageName {
  name = PageName.parse(label)
    else fail Problem { message: "{label} isn't a page number or the word late" }
  if not book.has(name) { fail Problem { message: "{name.title()} isn't in the book" } }
  name
}

fn find_section(book: Book, section: Str) -> List<PageName> {
  names = in_book_order(book.keys())
    .filter(name => name is :numbered(_) and book[name].section == section)
  if names.is_empty() { fail sections.unknown(section) }
  names
}
