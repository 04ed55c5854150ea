fn key(last_name: Str, first_name: Str = "Ann") -> Text {
  sort_key(Portrait { id: "1", last_name, first_name, photo: "" })
}

test "names are ordered as a reader would look for them" {
  names = [
    "Adams", "Álvarez", "Alves", "Dean", "de la Cruz", "Dell", "Łukasik", "Oakes", "O’Brien",
    "Ødegård", "Olsen", "Þór", "Zane", "王",
  ]
  at = each(1..names.size)
  expect key(names[at - 1]) < key(names[at])
}

expect key("Li", "Zoe") < key("Lin", "Amy")
expect key("Ito", "Ann") < key("Ito", "Ben")
expect key("Mu\u{f1}oz") == key("MUN\u{303}OZ")

test "a name has the same place however it was typed" {
  (typed_one_way, plain) = each(
    ("ʿAbbas", "Abbas"),
    ("Saʾid", "Sa'id"),
    ("Mª José", "Ma José"),
    ("\u{1100}\u{1175}\u{11b7}", "김"),
    ("ⱢOW", "ɫow"),
  )
  expect key(typed_one_way) == key(plain)
}

test "every character has the same place in either case, and in any of Unicode's forms" {
  for code in 0..0x30000 {
    char = "{Char.of(u32(code)) else continue}"
    for form in [unicode.nfd(char), unicode.nfkc(char), unicode.upper(char), unicode.lower(char)] {
      if form != char { expect key(form) == key(char) }
    }
  }
}

// Unicode has these as letters: primes, apostrophes, half rings and accents, and the saltillo.
fn looks_like_a_mark(char: Char) -> Bool {
  char is '\u{2b9}'..='\u{2d1}' | '\u{2ec}' | '\u{2ee}' | '\u{a78b}' | '\u{a78c}'
}

test "no punctuation counts, and nor does a letter that looks like it" {
  for code in 0..0x30000 {
    char = Char.of(u32(code)) else continue
    if unicode.category(char).label.starts_with("P") or looks_like_a_mark(char) {
      expect key("{char}a{char}b") == key("ab")
    }
  }
}

// Four letters in order, each written in several ways, and marks that don't count.
const spellings: List<List<Text>> = [
  ["a", "A", "Á", "a\u{300}"],
  ["l", "L", "Ł", "ł"],
  ["o", "O", "ø", "Ö"],
  ["z", "Z", "ż", "Z\u{30c}"],
]

const marks: List<Text> = ["", " ", "-", "’"]

type Choice = Int where 0 <= it < 4
data Typed { letter: Choice, spelling: Choice, mark: Choice }
type Word = List<Typed> where it.size <= 3

fn typed(word: Word) -> Text {
  word.map(each => spellings[each.letter][each.spelling] + marks[each.mark]).join("")
}

fn letters(word: Word) -> List<Int> { word.map(each => Int(each.letter)) }

test "two names compare by their last names' letters, and then their first names'" (
  one: (Word, Word),
  other: (Word, Word),
) {
  (one_key, other_key) = (key(typed(one.0), typed(one.1)), key(typed(other.0), typed(other.1)))
  (one_letters, other_letters) =
    ([letters(one.0), letters(one.1)], [letters(other.0), letters(other.1)])
  expect (one_key < other_key) == (one_letters < other_letters)
  expect (one_key == other_key) == (one_letters == other_letters)
}
