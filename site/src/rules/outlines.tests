// Checks that each character is drawn as itself. specimen.txt has a picture of each, which was
// checked by eye. If a drawing is changed on purpose, check its new picture in the same way.
import unicode
import ./alphabet {
  characters, glyph_for, glyph_or_placeholder, is_letter_or_digit, is_small_letter,
}
import ./letter { Letter }
import ./vector { Span, Vector }

const specimen: Str = embed "specimen.txt"

// An upright letter with its foot at the origin, and 10 micrometres to a unit of the alphabet.
fn upright(character: Str) -> Letter {
  Letter(character, 997, Vector { x: 0.0, y: 0.0 }, Vector.toward(0.0))
}

fn distance_to(letter: Letter, point: Vector) -> F64 {
  letter.cuts().map(cut => Span.of(cut).way_to(point).length()).min() else F64.infinity()
}

table block(is_upper_inked: Bool, is_lower_inked: Bool) -> Str {
  true  | true  => "█"
  true  | false => "▀"
  false | true  => "▄"
  false | false => " "
}

// One line of a letter's picture. Each block has two squares, which are 10 units wide.
fn picture_line(letter: Letter, y: F64) -> Text {
  left = F64(letter.points().map(point => point.x).min() else 0)
  List
    .filled_by(13, column => {
      x = left + 100.0 * F64(column)
      upper = distance_to(letter, Vector { x, y })
      lower = distance_to(letter, Vector { x, y: y - 100.0 })
      "{block(upper < 57.3, lower < 57.3)}"
    })
    .join("")
}

fn picture_of(heading: Str) -> Text {
  letters = heading.words().list().map(upright)
  lines = List.filled_by(9, i => {
    "|" + letters.map(letter => picture_line(letter, 1300.0 - 200.0 * F64(i))).join(" ") + "|"
  })

  lines.join("\n")
}

// The specimen's rows. Each has a heading that names some characters, and then their pictures.
fn rows() -> List<(Text, Text)> {
  specimen.trim().split_text("\n\n").list().map(row => {
    (heading, picture) = row.cut('\n')
    ("{heading}", "{picture else ""}")
  })
}

test "each character is cut as the specimen shows it" {
  for (heading, picture) in rows() {
    expect "{heading}\n{picture_of(heading)}" == "{heading}\n{picture}"
  }
}

// Every plain letter with every mark that the alphabet can put on it.
fn accented_letters() -> List<(Char, Char)> {
  var found = List<(Char, Char)>()
  for letter in "ABCDEFGHIJKLMNOPQRSTUVWXYZabcdefghijklmnopqrstuvwxyz".chars {
    for code in 0x300..0x370 {
      mark = Char.of(code) else panic("it's a character")

      // Unicode has second spellings of the grave and the acute, which stand for the first.
      if unicode.nfd("{mark}") != "{mark}" { continue }
      if glyph_for("{letter}{mark}") is not none { found.push((letter, mark)) }
    }
  }

  found
}

test "the specimen has every drawing and every accent" {
  shown = rows().flat_map(((heading, _)) => characters(unicode.nfd(heading)))
  for (character, _) in outlines { expect shown.has(character) }
  for (letter, mark) in accented_letters() {
    carrier = if accent_above(mark) is none { letter } else { 'u' }
    expect shown.has("{carrier}{mark}")
  }
}

// Whether a stroke passes near a place, which is given as percentages of the way across and up.
fn has_ink(character: Str, across: Int, up: Int) -> Bool {
  letter = upright(character)
  (xs, ys) = (letter.points().map(it => it.x), letter.points().map(it => it.y))
  distance_to(letter, Vector { x: share_of(xs, across), y: share_of(ys, up) }) < 70.0
}

fn share_of(values: [Int], percent: Int) -> F64 {
  (low, high) = (values.min() else 0, values.max() else 0)
  F64(low) + F64((high - low) * percent) / 100.0
}

// These were written from how the characters look, so they'd catch a specimen that was redrawn
// from a wrong alphabet. Each has a place that has ink, and one where its look-alike would.
test "no character is drawn as its mirror image or its look-alike" {
  for (character, inked, bare) in [
    ("6", (100, 30), (100, 70)), ("9", (0, 70), (0, 30)), ("N", (25, 75), (25, 25)),
    ("Z", (75, 75), (25, 75)), ("S", (5, 75), (5, 35)), ("2", (95, 70), (95, 30)),
    ("5", (100, 30), (100, 75)), ("3", (100, 27), (0, 50)), ("7", (65, 50), (35, 50)),
    ("J", (100, 80), (0, 80)), ("b", (0, 95), (100, 95)), ("d", (100, 95), (0, 95)),
    ("p", (0, 5), (100, 5)), ("q", (100, 5), (0, 5)), ("n", (50, 100), (50, 0)),
    ("u", (50, 0), (50, 100)), ("M", (50, 12), (50, 96)), ("W", (50, 96), (50, 12)),
    ("(", (0, 50), (100, 50)), (")", (100, 50), (0, 50)), ("/", (100, 100), (0, 100)),
    ("é", (64, 100), (36, 100)), ("è", (36, 100), (64, 100)), ("ê", (50, 100), (25, 100)),
    ("ě", (25, 100), (50, 100)),
  ] {
    expect (character, has_ink(character, inked.0, inked.1)) == (character, true)
    expect (character, has_ink(character, bare.0, bare.1)) == (character, false)
  }
}

// Whether two drawings are the same, but for where they are.
fn are_alike(a: [List<Vector>], b: [List<Vector>]) -> Bool {
  if a.map(stroke => stroke.size) != b.map(stroke => stroke.size) { return false }
  (points, others) = (a.flatten(), b.flatten())
  shift = others[0].minus(points[0])
  for i, point in points {
    if point.plus(shift).minus(others[i]).length() > 0.001 { return false }
  }

  true
}

test "an accented letter is its whole plain letter, with the specimen's accent over its middle" {
  expect accented_letters().size > 400
  for (letter, mark) in accented_letters() {
    is_above = accent_above(mark) is not none
    plain = glyph_or_placeholder(if letter == 'i' and is_above { "ı" } else { "{letter}" })
    glyph = glyph_or_placeholder("{letter}{mark}")
    (body, accent) = (glyph.strokes[..plain.strokes.size], glyph.strokes[plain.strokes.size..])
    expect are_alike(body, plain.strokes) and body[0][0].y == plain.strokes[0][0].y
    expect is_letter_or_digit("{letter}{mark}")
    expect is_small_letter("{letter}{mark}") == is_small_letter("{letter}")
    expect glyph_for(unicode.nfc("{letter}{mark}")) == glyph
    if not is_above { continue }
    expect are_alike(accent, glyph_or_placeholder("u{mark}").strokes[2..])
    expect accent.flatten().all(point => point.y > plain.top + 10.0)
    expect (middle_of(accent) - middle_of(body)).abs() < 2.1
  }
}

fn middle_of(strokes: [List<Vector>]) -> F64 {
  xs = strokes.flatten().map(point => point.x)
  ((xs.min() else 0.0) + (xs.max() else 0.0)) / 2.0
}

test "every way of typing a heart is cut as the heart, and spaces cut nothing" {
  for heart in ["♡", "❤", "❤\u{fe0f}", "♥\u{fe0f}"] { expect glyph_for(heart) == glyph_for("♥") }
  for space in [" ", "\u{a0}", "\u{202f}"] { expect glyph_for(space)?.strokes.size == 0 }
}
