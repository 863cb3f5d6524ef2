import ./helpers { all_characters, gaps_between_parts }

test "names from across Europe can be cut" {
  expect lacking("Zoë & François, Åsa, Łukasz, Ștefan, İpek, Müßig, Núñez, Dvořák, Wałęsa") == []
  expect lacking("“It’s time…”\n14·II·2027 ♥ ❤\u{fe0f} ∞") == []
}

test "what the alphabet lacks is listed once, whole and in order" {
  expect lacking("愛 Ann 👩‍👩‍👧 Ж 愛\t@") == ["愛", "👩‍👩‍👧", "Ж", "\t", "@"]
}

test "a letter is never drawn without one of its accents" {
  expect lacking("ệ ď й q\u{20dd}") == ["ệ", "ď", "й", "q\u{20dd}"]
}

test "an accent is the same whether it's typed with its letter or after it" {
  expect characters("e\u{301}a") == ["e\u{301}", "a"]
  expect glyph_for("e\u{301}") == glyph_for("é")
  expect glyph_for("é") != glyph_for("e") and glyph_for("é") != glyph_for("è")
}

test "an accent takes the place of the dot on an i" { expect glyph_for("í")?.strokes.size == 2 }

test "no two characters share a drawing" {
  expect drawings.size == outlines.size
  for i, (character, _) in outlines {
    for (other, _) in outlines[..i] { expect glyph_for(other) != glyph_for(character) }
  }
}

test "every letter and digit has its full height, and stays within its width" {
  for (character, _) in outlines {
    glyph = glyph_or_placeholder(character)
    (low, high) = bounds(glyph.strokes)
    expect low.x > 6.9 and high.x < glyph.width - 6.9
    if is_letter_or_digit(character) {
      height = if is_small_letter(character) { 70.0 } else { 100.0 }
      expect glyph.top > height - 0.001 and glyph.bottom < 0.001
    }
  }
}

test "letters and digits are told from punctuation" {
  expect ["A", "é", "e\u{301}", "ß", "7"].all(is_letter_or_digit)
  expect not [" ", ",", "♥", "&"].any(is_letter_or_digit)
  expect ["a", "é", "e\u{301}", "ß"].all(is_small_letter)
  expect not ["A", "É", "7", "."].any(is_small_letter)
}

test "every letter and digit that can be cut has to reach the minimum" {
  for character in characters("ABCDEFGHIJKLMNOPQRSTUVWXYZÆŒØŁ0123456789") {
    expect is_letter_or_digit(character) and not is_small_letter(character)
  }

  for character in characters("abcdefghijklmnopqrstuvwxyzæœøłßı") {
    expect is_letter_or_digit(character) and is_small_letter(character)
  }
}

test "no stroke comes nearer to a character's sides than its glyph says" {
  marks: List<Text> = ["", "\u{300}", "\u{302}", "\u{303}", "\u{30b}", "\u{327}", "\u{328}"]
  for (character, _) in outlines {
    for mark in marks {
      glyph = glyph_or_placeholder(character + mark)
      (low, high) = bounds(glyph.strokes)
      expect min(low.x, glyph.width - high.x).is_near(glyph.side_room, 0.001)
    }
  }
}

test "splitting into characters loses nothing" (text: Text) {
  expect characters(text).join("") == text
}

test "the parts that a character is said to have are those of its drawing" {
  for character in all_characters() + ["愛"] {
    glyph = glyph_or_placeholder(character)
    pair_count = List.filled_by(glyph.strokes.size, i => i)[glyph.joined..].sum()
    expect (character, gaps_between_parts(glyph.strokes, glyph.strokes).size)
      == (character, pair_count)
  }
}
