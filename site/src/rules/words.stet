// Splits a dedication into words, and measures them in the units of the alphabet.
import ./alphabet { characters, glyph_or_placeholder, is_letter_or_digit, is_small_letter }
import ./alphabet { capital_height, small_height }

pub data Word {
  characters: List<Text> = [],
  ending: Text = "",  // These are the spaces and line breaks that follow it.
  width: F64 = 0.0,
  widest_letter: F64 = 0.0,
  side_room: F64 = F64.infinity(),  // This is the least that any of its characters has.
  part_gap: F64 = F64.infinity(),   // So is this.
  top: F64 = F64(small_height),
  bottom: F64 = 0.0,
  shortest_letter: Int = capital_height,
}

pub const space_width = glyph_or_placeholder(" ").width

pub fn split(dedication: Str) -> List<Word> {
  var words = List<Word>()
  for character in characters(dedication.trim()) {
    is_blank = character is " " | "\n"
    if words.last() is some(last) and (is_blank or last.ending.is_empty()) {
      edit word = words[words.size - 1]
      if is_blank { word.ending.add(character) } else { word.add(character) }
    } else {
      var word = Word {}
      word.add(character)
      words.push(word)
    }
  }

  measure_part_gaps(edit words)
  words
}

// Measuring a gap is slow, so it's done just once for each character that's used.
fn measure_part_gaps(edit words: List<Word>) {
  var gaps = Map<Text, F64>()
  for edit word in words {
    for character in word.characters {
      gap = gaps.get(character) else glyph_or_placeholder(character).part_gap()
      gaps[character] = gap
      word.part_gap = min(word.part_gap, gap)
    }
  }
}

fn Word.add(edit self, character: Str) {
  glyph = glyph_or_placeholder(character)
  @characters.push(character)
  @width += glyph.width
  @widest_letter = max(@widest_letter, glyph.width)
  @side_room = min(@side_room, glyph.side_room)
  @top = max(@top, glyph.top)
  @bottom = min(@bottom, glyph.bottom)
  if is_small_letter(character) { @shortest_letter = small_height }
}

pub fn Word.text(self) -> Text { @characters.join("") }

// Whether the customer began a new line after this word.
pub fn Word.ends_line(self) -> Bool { @ending.has('\n') }

// Whether a reader would pause after this word anyway.
pub fn Word.ends_phrase(self) -> Bool {
  last = @characters.last() else ""
  @ending != " " or (not is_letter_or_digit(last) and last != "&")
}

// Here and below, each character is made wider by `spacing`.
fn Word.spaced_width(self, spacing: F64) -> F64 { @width + F64(@characters.size) * spacing }

// The width of the spaces that were typed after this word.
fn Word.gap(self, spacing: F64) -> F64 { F64(@ending.size) * (space_width + spacing) }

// The width of words that are set side by side.
pub fn width_of(words: [Word], spacing: F64 = 0.0) -> F64 {
  var width = 0.0, gap = 0.0
  for word in words {
    (width, gap) = (width + gap + word.spaced_width(spacing), word.gap(spacing))
  }

  width
}

// How many of the first words fit side by side in this width.
pub fn count_within(words: [Word], most: F64, spacing: F64) -> Size {
  var width = 0.0, gap = 0.0
  for i, word in words {
    (width, gap) = (width + gap + word.spaced_width(spacing), word.gap(spacing))
    if width > most { return i }
  }

  words.size
}
