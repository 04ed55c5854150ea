fn key(last_name: Str, first_name: Str = "Ann") -> Text {
  sort_key(Portrait { id: "1", last_name, first_name, photo: "" })
}

test "names are ordered as a reader would look for them" {
  names = [
    "Adams", "Álvarez", "Alves", "Dean", "de la Cruz", "Dell", "Łukasik", "Oakes", "O’Brien",
    "Ødegård", "Olsen", "Þór", "Zane", "王",
  ]
  at = each(1..names.size)
  expect key(names[at - 1]) < key(names[at])
}

expect key("Li", "Zoe") < key("Lin", "Amy")
expect key("Ito", "Ann") < key("Ito", "Ben")
expect key("Mu\u{f1}oz") == key("MUN\u{303}OZ")

test "a name has the same place however it was typed" {
  (typed_one_way, plain) = each(
    ("ʿAbbas", "Abbas"),
    ("Saʾid", "Sa'id"),
    ("Mª José", "Ma José"),
    ("\u{1100}\u{1175}\u{11b7}", "김"),
    ("ⱢOW", "ɫow"),
  )
  expect key(typed_one_way) == key(plain)
}

// Four letters in order, each written in several ways, and marks that don't count.
const spellings: List<List<Text>> = [
  ["a", "A", "Á", "a\u{300}"],
  ["l", "L", "Ł", "ł"],
  ["o", "O", "ø", "Ö"],
  ["z", "Z", "ż", "Z\u{30c}"],
]

const marks: List<Text> = ["", " ", "-", "’"]

type Choice = Int where 0 <= it < 4
data Typed { letter: Choice, spelling: Choice, mark: Choice }
type Word = List<Typed> where it.size <= 3

fn typed(word: Word) -> Text {
  word.map(each => spellings[each.letter][each.spelling] + marks[each.mark]).join("")
}

fn letters(word: Word) -> List<Int> { word.map(each => Int(each.letter)) }

test "two names compare by their last names' letters, and then their first names'" (
  one: (Word, Word),
  other: (Word, Word),
) {
  (one_key, other_key) = (key(typed(one.0), typed(one.1)), key(typed(other.0), typed(other.1)))
  (one_letters, other_letters) =
    ([letters(one.0), letters(one.1)], [letters(other.0), letters(other.1)])
  expect (one_key < other_key) == (one_letters < other_letters)
  expect (one_key == other_key) == (one_letters == other_letters)
}
