// What "alphabetical" means in the book.
import text_search
import unicode
import ./pages { Portrait }

// Portraits go by last name and then first name, letter by letter. The space between the two sorts
// before any letter, so Li, Zoe comes before Lin, Amy.
pub fn sort_key(portrait: Portrait) -> Text {
  "{letters_of(portrait.last_name)} {letters_of(portrait.first_name)}"
}

// The order of the book. Students with the same name go by id.
pub spec fn are_in_order(earlier: Portrait, later: Portrait) -> Bool {
  sort_key(earlier) < sort_key(later)
    or (sort_key(earlier) == sort_key(later) and earlier.id <= later.id)
}

pub spec fn is_alphabetical(portraits: [Portrait]) -> Bool {
  every j in 0..portraits.size {
    every i in 0..j { are_in_order(portraits[i], portraits[j]) }
  }
}

// Leaves out case, accents, spaces and punctuation.
fn letters_of(name: Str) -> Text {
  // The search's folding leaves out rarer capitals and forms, so Unicode's own comes first.
  folded = text_search.fold(unicode.fold_full(unicode.nfkd(name)))
  var letters = ""
  for char in folded.replace("þ", "th").chars {
    if is_apostrophe_or_accent(char) { continue }
    if unicode.is_letter(char) or unicode.is_digit(char) { letters.push_char(char) }
  }

  letters
}

// These count as letters in Unicode, as the ayn in ʿAbbas does, and would come after Z.
fn is_apostrophe_or_accent(char: Char) -> Bool { char is '\u{2b0}'..='\u{2ff}' | '\u{a78c}' }
