// Splits a dedication into words, and measures them in the units of the alphabet.
import ./alphabet { characters, glyph_or_placeholder, is_letter_or_digit, is_small_letter }
import ./alphabet { capital_height, small_height }
import ./letter { raised_share }
import ./ordinals { is_in_ending }

pub data Word {
  characters: List<Text> = [],
  raised: List<Int> = [],  // These are the places of those that are raised.
  ending: Text = "",       // These are the spaces and line breaks that follow it.
  width: F64 = 0.0,
  widest_letter: F64 = 0.0,
  side_room: F64 = F64.infinity(),  // This is the least that any of its characters has.
  part_gap: F64 = F64.infinity(),   // So is this.
  top: F64 = F64(small_height),
  bottom: F64 = 0.0,
  shortest_letter: Int = capital_height,  // This is before any is raised.
}

pub const space_width = glyph_or_placeholder(" ").width

pub fn split(dedication: Str, raises_ordinals: Bool = false) -> List<Word> {
  var words = List<Word>()
  typed = characters(dedication.trim())
  for i, character in typed {
    is_blank = character is " " | "\n"
    is_raised = raises_ordinals and is_in_ending(typed, i)
    if words.last() is some(last) and (is_blank or last.ending.is_empty()) {
      edit word = words[words.size - 1]
      if is_blank { word.ending.add(character) } else { word.add(character, is_raised) }
    } else {
      var word = Word {}
      word.add(character, is_raised)
      words.push(word)
    }
  }

  measure_part_gaps(edit words)
  words
}

// Measuring a gap is slow, so it's done just once for each character that's used.
fn measure_part_gaps(edit words: List<Word>) {
  var gaps = Map<Text, F64>()
  for edit word in words {
    for character in word.characters {
      gap = gaps.get(character) else glyph_or_placeholder(character).part_gap()
      gaps[character] = gap
      word.part_gap = min(word.part_gap, gap)
    }
  }
}

fn Word.add(edit self, character: Str, is_raised: Bool) {
  glyph = glyph_or_placeholder(character)
  share = if is_raised { raised_share } else { 1.0 }
  if is_raised { @raised.push(@characters.size) }
  @characters.push(character)
  @width += glyph.width * share
  @widest_letter = max(@widest_letter, glyph.width * share)
  @side_room = min(@side_room, glyph.side_room * share)

  // Raising a letter changes neither of these, since it stays within the height of its digit.
  @top = max(@top, glyph.top)
  @bottom = min(@bottom, glyph.bottom)
  if is_small_letter(character) { @shortest_letter = small_height }
}

pub fn Word.text(self) -> Text { @characters.join("") }
pub fn Word.has_raised(self) -> Bool { not @raised.is_empty() }

// Whether the customer began a new line after this word.
pub fn Word.ends_line(self) -> Bool { @ending.has('\n') }

// Whether a reader would pause after this word anyway.
pub fn Word.ends_phrase(self) -> Bool {
  last = @characters.last() else ""
  @ending != " " or (not is_letter_or_digit(last) and last != "&")
}

// Here and below, each character is made wider by `spacing`.
fn Word.spaced_width(self, spacing: F64) -> F64 { @width + F64(@characters.size) * spacing }

// The width of the spaces that were typed after this word.
fn Word.gap(self, spacing: F64) -> F64 { F64(@ending.size) * (space_width + spacing) }

// The width of words that are set side by side.
pub fn width_of(words: [Word], spacing: F64 = 0.0) -> F64 {
  var width = 0.0, gap = 0.0
  for word in words {
    (width, gap) = (width + gap + word.spaced_width(spacing), word.gap(spacing))
  }

  width
}

// How many of the first words fit side by side in this width.
pub fn count_within(words: [Word], most: F64, spacing: F64) -> Size {
  var width = 0.0, gap = 0.0
  for i, word in words {
    (width, gap) = (width + gap + word.spaced_width(spacing), word.gap(spacing))
    if width > most { return i }
  }

  words.size
}
