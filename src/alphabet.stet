// What "alphabetical" means in the book.
import text_search
import unicode
import ./pages { Portrait }

// Portraits go by last name and then first name, letter by letter. The space between the two sorts
// before any letter, so Li, Zoe comes before Lin, Amy.
pub fn sort_key(portrait: Portrait) -> Text {
  "{letters_of(portrait.last_name)} {letters_of(portrait.first_name)}"
}

// The order of the book. Students with the same name go by id.
pub spec fn are_in_order(earlier: Portrait, later: Portrait) -> Bool {
  sort_key(earlier) < sort_key(later)
    or (sort_key(earlier) == sort_key(later) and earlier.id <= later.id)
}

pub spec fn is_alphabetical(portraits: [Portrait]) -> Bool {
  every j in 0..portraits.size {
    every i in 0..j { are_in_order(portraits[i], portraits[j]) }
  }
}

// Leaves out case, accents, spaces and punctuation.
fn letters_of(name: Str) -> Text {
  var letters = ""
  for char in text_search.fold(name).replace("þ", "th").chars {
    if unicode.is_letter(char) or unicode.is_digit(char) { letters.push_char(char) }
  }

  letters
}
