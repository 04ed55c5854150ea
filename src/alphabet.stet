// What "alphabetical" means in the book.
import text_search
import unicode
import ./pages { Portrait }

// Portraits go by last name and then first name, letter by letter. The space between the two sorts
// before any letter, so Li, Zoe comes before Lin, Amy.
pub fn sort_key(portrait: Portrait) -> Text {
  "{letters_of(portrait.last_name)} {letters_of(portrait.first_name)}"
}

// Leaves out case, accents, spaces and punctuation.
fn letters_of(name: Str) -> Text {
  var letters = ""
  for char in text_search.fold(name).replace("þ", "th").chars {
    if unicode.is_letter(char) or unicode.is_digit(char) { letters.push_char(char) }
  }

  letters
}
