// Finds the strokes for a character, and says which characters have none.
import unicode
import ./outlines {
  accent_above, accent_below, in_parts, joins_its_letter, outlines, placeholder_outline,
}
import ./vector { Span, Vector }

// These are in the units of outlines.stet.
pub const capital_height = 100
pub const small_height = 70
const accent_gap = 14.0
const space_width = 40.0

pub type Stroke = List<Vector>

// A character's strokes, which lie between x = 0 and its width, with at least `side_room` to spare
// on each side. The first `joined` strokes are one part, and each of the rest is a part by itself.
pub data Glyph {
  strokes: List<Stroke>,
  joined: Size,
  width: F64,
  side_room: F64,
  top: F64,
  bottom: F64,
}

const drawings = Map.of(outlines, ((character, outline)) => (character, read_outline(outline)))

const crossed_box = read_outline(placeholder_outline)
const placeholder = spaced(crossed_box, "H", crossed_box.size)

// Splits text into what a reader would call characters, so that an accent stays with its letter.
pub fn characters(text: Str) -> List<Text> {
  var found = List<Text>()
  for character in unicode.graphemes(text) { found.push(character) }
  found
}

pub fn glyph_for(character: Str) -> Glyph? {
  // The last two are spaces at which a line can't break.
  if character is " " | "\u{a0}" | "\u{202f}" {
    return Glyph {
      strokes: [],
      joined: 0,
      width: space_width,
      side_room: space_width / 2.0,
      top: 0.0,
      bottom: 0.0,
    }
  }

  // Phones type a heart in several ways, which are all cut alike.
  is_heart = character is "♡" | "❤" | "❤\u{fe0f}" | "♥\u{fe0f}"
  if drawings.get(if is_heart { "♥" } else { character }) is some(strokes) {
    return spaced(strokes, character, if in_parts.contains(character) { 1 } else { strokes.size })
  }

  accented(character)
}

pub fn glyph_or_placeholder(character: Str) -> Glyph { glyph_for(character) else placeholder }

// The least distance between two of its parts, which is infinite if it's in one piece.
pub fn Glyph.part_gap(self) -> F64 {
  var least = F64.infinity()
  for j in @joined..@strokes.size {
    others = @strokes[..j].flat_map(spans_of)
    for span in spans_of(@strokes[j]) {
      for other in others { least = min(least, span.way_to_span(other).length()) }
    }
  }

  least
}

fn spans_of(stroke: Stroke) -> List<Span> {
  List.filled_by(stroke.size - 1, i => Span { from: stroke[i], to: stroke[i + 1] })
}

pub fn is_lacking(character: Str) -> Bool { character != "\n" and glyph_for(character) is none }

// The characters of a text that the alphabet can't draw, once each.
pub fn lacking(text: Str) -> List<Text> {
  claim every character in characters(text) { result.has(character) == is_lacking(character) }
  claim every character in result { characters(text).has(character) }

  var found = List<Text>()
  for character in characters(text) {
    invariant every listed in found { is_lacking(listed) }

    if is_lacking(character) and not found.has(character) { found.push(character) }
  }

  found
}

// The engraver's minimum height is for letters and digits. A comma can't reach it.
pub fn is_letter_or_digit(character: Str) -> Bool {
  unicode.trim_where(character, c => unicode.is_letter(c) or unicode.is_digit(c)) != character
}

pub fn is_small_letter(character: Str) -> Bool {
  unicode.trim_where(character, unicode.is_lower) != character
}

// A plain letter with one accent.
fn accented(character: Str) -> Glyph? {
  [letter, mark] = unicode.nfd(character).chars.list() else return none
  if letter is not ('A'..='Z' | 'a'..='z') { return none }
  (base, accent, lift) = if accent_above(mark) is some(above) {
    // There's no room over these, and their languages move the accent elsewhere.
    if letter is 'b' | 'd' | 'f' | 'h' | 'j' | 'k' | 'l' | 't' { return none }
    if letter == 'L' and mark == '\u{30c}' { return none }
    height = if letter is 'a'..='z' { small_height } else { capital_height }
    (if letter == 'i' { "ı" } else { "{letter}" }, above, F64(height) + accent_gap)
  } else {
    ("{letter}", try accent_below(mark, letter), 0.0)
  }

  strokes = try drawings.get(base)
  (low, high) = bounds(strokes)
  marked = strokes + moved(read_outline(accent), Vector { x: (low.x + high.x) / 2.0, y: lift })
  spaced(marked, base, if joins_its_letter(mark) { marked.size } else { strokes.size })
}

// An upright stem needs more room beside it than a curve does, and a slant needs less.
fn spaced(strokes: [Stroke], character: Str, joined: Size) -> Glyph {
  left = side_room(character, "BDEFHIKLMNPRUbhiıklmnpruß!:.", "AJTVWXYÆfjtvwxy")
  right = side_room(character, "HIJMNUadghiıjmnqu1!:.", "AFKLTVWXYŁfklrtvwxy")
  (low, high) = bounds(strokes)
  Glyph {
    strokes: moved(strokes, Vector { x: left - low.x, y: 0.0 }),
    joined,
    width: left + high.x - low.x + right,
    side_room: min(left, right),
    top: high.y,
    bottom: low.y,
  }
}

fn side_room(character: Str, stems: Str, slants: Str) -> F64 {
  if stems.contains(character) { 13.0 } else if slants.contains(character) { 7.0 } else { 10.0 }
}

fn moved(strokes: [Stroke], shift: Vector) -> List<Stroke> {
  strokes.map(stroke => stroke.map(point => point.plus(shift)))
}

// The lower left and upper right corners of a drawing.
fn bounds(strokes: [Stroke]) -> (Vector, Vector) {
  var low = strokes[0][0], high = strokes[0][0]
  for stroke in strokes {
    for point in stroke {
      low = Vector { x: min(low.x, point.x), y: min(low.y, point.y) }
      high = Vector { x: max(high.x, point.x), y: max(high.y, point.y) }
    }
  }

  (low, high)
}

fn read_outline(outline: Str) -> List<Stroke> { outline.split('|').list().map(read_stroke) }

fn read_stroke(steps: Str) -> Stroke {
  var points = List<Vector>()
  for step in steps.words() {
    match step.split(',').list().map(number => number.to_float() else panic("a bad number")) {
      [x, y] => points.push(Vector { x, y })
      [bend_x, bend_y, x, y] => {
        from = points.last() else panic("a curve needs a start")
        points.append(curve(from, Vector { x: bend_x, y: bend_y }, Vector { x, y }))
      }
      [x, y, wide, tall, from, to] => for angle in angles(from, to, is_dot: wide < 5.0) {
        points.push(Vector { x: x + wide * angle.cos(), y: y + tall * angle.sin() })
      }
      else => panic("a step has 2, 4 or 6 numbers")
    }
  }

  points
}

fn curve(from: Vector, bend: Vector, to: Vector) -> List<Vector> {
  List.filled_by(8, i => {
    t = F64(i + 1) / 8.0
    from.times((1.0 - t) * (1.0 - t)).plus(bend.times(2.0 * t * (1.0 - t))).plus(to.times(t * t))
  })
}

// The angles at which an arc has corners, in radians. Those between its ends are round numbers of
// degrees, so that a bowl reaches its full height.
fn angles(from: F64, to: F64, is_dot: Bool) -> List<F64> {
  step = if is_dot { 45.0 } else { 10.0 }
  var found: List<F64> = [min(from, to)]
  var angle = (min(from, to) / step).floor() * step + step
  while angle < max(from, to) {
    found.push(angle)
    angle += step
  }

  found.push(max(from, to))
  if from > to { found.reverse() }
  found.map(degrees => degrees.to_radians())
}
