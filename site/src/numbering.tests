fn another(name: Text) -> Text { numbered(name, [name]) }

test "the number is the lowest from 2 that gives a free name" {
  expect another("Diskon") == "Diskon (2)"
  expect numbered("Diskon", ["Diskon", "Diskon (2)", "Diskon (4)"]) == "Diskon (3)"
  expect numbered("Diskon", ["Diskon", "Ongkir (2)", "diskon (2)"]) == "Diskon (2)"
}

test "an ending of a space and a number in round brackets is dropped first" {
  expect another("Diskon (2)") == "Diskon (3)"
  expect another("Diskon (2) (3)") == "Diskon (2) (2)"
  number = each("0", "1", "3", "007", "2027", "99999999999999999999")
  expect another("A ({number})") == "A (2)"
}

test "any other ending is kept" {
  name = each("A(2)", "(2)", "A ()", "A (2", "A (2) B", "A (2rb)", "A (-2)", "A (12.12)", "A [2]")
  expect another(name) == "{name} (2)"
}

test "the part before the number is shortened just when the name wouldn't fit" {
  expect another("Gratis Ongkir Harbol") == "Gratis Ongkir Harbol (2)"
  expect another("Gratis Ongkir Harbolnas") == "Gratis Ongkir Harbol (2)"
  expect another("Gratis Ongkir Harbol (2)") == "Gratis Ongkir Harbol (3)"
  expect another("Gratis Ongkir Mudik 2027") == "Gratis Ongkir Mudik (2)"
}

test "it's the shortened name that has to be free" {
  taken: List<Text> = ["Gratis Ongkir Harbolnas", "Gratis Ongkir Harbol (2)"]
  expect numbered(taken[0], taken) == "Gratis Ongkir Harbol (3)"
}

test "length is counted as the form counts it, and no letter or emoji is split" {
  expect another("é".repeat(24)) == "é".repeat(20) + " (2)"
  expect another("🔥".repeat(12)) == "🔥".repeat(10) + " (2)"
  expect another("Diskon Kemerdekaan🇮🇩") == "Diskon Kemerdekaan (2)"
  expect another("Diskon Ngopi di Cafe\u{301}") == "Diskon Ngopi di Caf (2)"
}

test "however often it's repeated, each name is new and fits the form" (first: Text, size: u8) {
  var names: List<Text> = [first + "x".repeat(size % 30)]
  for i in 0..12 {
    name = numbered(names[i], names)
    expect not names.has(name) and name.utf16_size() <= 24
    names.push(name)
  }
}
