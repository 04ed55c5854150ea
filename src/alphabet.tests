fn key(last_name: Str, first_name: Str = "Ann") -> Text {
  sort_key(Portrait { id: "1", last_name, first_name, photo: "" })
}

test "names are ordered as a reader would look for them" {
  names = [
    "Adams", "Álvarez", "Alves", "Dean", "de la Cruz", "Dell", "Łukasik", "Oakes", "O’Brien",
    "Ødegård", "Olsen", "Þór", "Zane", "王",
  ]
  at = each(1..names.size)
  expect key(names[at - 1]) < key(names[at])
}

expect key("Li", "Zoe") < key("Lin", "Amy")
expect key("Ito", "Ann") < key("Ito", "Ben")
expect key("Mu\u{f1}oz") == key("MUN\u{303}OZ")
