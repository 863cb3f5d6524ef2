test "words keep the blanks that follow them" {
  words = split("  For  Ann,\n\nlove\u{a0}Bo ")
  expect words.map(word => word.text()) == ["For", "Ann,", "love\u{a0}Bo"]
  expect words.map(word => word.ending) == ["  ", "\n\n", ""]
  expect words.map(word => word.ends_line()) == [false, true, false]
}

test "the words spell the whole dedication" (dedication: Text) {
  expect split(dedication).map(word => word.text() + word.ending).join("") == dedication.trim()
}

test "a second space takes room too" {
  // An I is 26 units wide, and a space is 40.
  expect width_of(split("I I")) == 92.0 and width_of(split("I  I")) == 132.0
}

test "a word is measured by its tallest, deepest and shortest letters" {
  words = split("Ép 1985")
  expect (words[0].top, words[0].bottom, words[0].shortest_letter) == (131.0, -30.0, 70)
  expect words[1].shortest_letter == 100
}
