// Sets some words on one guide, at one size and on one baseline. Where something is in the way, the
// line steps over it between two words.
import ./alphabet { glyph_or_placeholder }
import ./letter { Letter, raised_share, scale_for }
import ./proof { Run }
import ./room { Room }
import ./sharing { Offer, cheapest }
import ./track { Stretch, Track }
import ./words { Word, count_within, space_width, width_of }

// What a line needs of its guide, in micrometres.
pub data Band {
  reach: F64,     // The strokes go this far on each side of the guide.
  baseline: F64,  // This is how far the baseline is lifted above the guide.
  stride: F64,    // One unit of the alphabet takes this much of the guide's length.
  spacing: F64,   // Each character is widened by this many units, to keep wide cuts apart.
}

// This many micrometres are added between letters, since their points are rounded and may lean.
const spacing_allowance = 10.0

// A line is centred on its guide by its tallest and deepest strokes.
pub fn band_for(words: [Word], size: Int, room: Room) -> Band {
  scale = scale_for(size)
  var top = 0.0, bottom = 0.0, widest = 0.0, side_room = F64.infinity()
  for word in words {
    (top, bottom) = (max(top, word.top * scale), min(bottom, word.bottom * scale))
    widest = max(widest, word.widest_letter * scale)
    side_room = min(side_room, word.side_room)
  }

  spacing = max((room.letter_gap + spacing_allowance) / scale - 2.0 * side_room, 0.0)
  (half, baseline) = ((top - bottom) / 2.0, -(top + bottom) / 2.0)
  radius = room.track.radius() else return Band { reach: half, baseline, stride: scale, spacing }

  // Letters don't bend. So on an arc their outer corners stick out, and they have to be spaced by
  // their inner ends, which lean together.
  reach = (radius + half).hypot(widest / 2.0) - radius
  Band { reach, baseline, stride: scale * radius / max(radius - half, 1.0), spacing }
}

// How much of the guide these words take, side by side.
fn Band.length_of(self, words: [Word]) -> F64 { width_of(words, spacing: @spacing) * @stride }

// How many of the first words fit on a stretch.
fn Band.count_on(self, words: [Word], stretch: Stretch) -> Size {
  count_within(words, stretch.length() / @stride, @spacing)
}

// A step is at least as wide as a space. Otherwise two words could read as one, where an obstacle
// only grazes the line.
fn Band.least_step(self) -> F64 { (space_width + @spacing) * @stride }

// The free stretches, shortened so that words can go anywhere on each and be a step from the next.
fn Band.stretches_in(self, room: Room) -> List<Stretch> {
  var found = List<Stretch>(), earliest = -F64.infinity()
  for stretch in room.stretches(@reach) {
    if stretch.to <= earliest { continue }
    found.push(Stretch { from: max(stretch.from, earliest), to: stretch.to })
    earliest = stretch.to + @least_step()
  }

  found
}

// The words in `from..to`, and the position at which they start.
data Piece { from: Int, to: Int, start: F64 }

pub type Line { size: Int, band: Band, pieces: List<Piece> }

// `fullness` is the share of the guide's free length that a line uses.
pub data Trial { piece_count: Int, fullness: F64 }

// Packs each stretch in turn, from its start. If any way of setting the words fits, this one does.
fn packed(words: [Word], band: Band, room: Room) -> List<Piece>? {
  var pieces = List<Piece>(), from = 0, earliest = -F64.infinity()
  for stretch in room.stretches(band.reach) {
    start = max(stretch.from, earliest)
    to = from + band.count_on(words[from..], Stretch { from: start, to: stretch.to })
    if to == from { continue }
    pieces.push(Piece { from, to, start })
    (from, earliest) = (to, start + band.length_of(words[from..to]) + band.least_step())
  }

  if from < words.size { none } else { pieces }
}

// A quick answer for the search, which is none just when `fit` is.
pub fn try_out(words: [Word], size: Int, room: Room) -> Trial? {
  band = band_for(words, size, room)
  pieces = try packed(words, band, room)
  (length, stretches) = (band.length_of(words), room.stretches(band.reach))
  Trial {
    piece_count: if stretches.any(stretch => length <= stretch.length()) { 1 } else { pieces.size },
    fullness: length / stretches.sum(stretch => stretch.length()),
  }
}

// Stepping over an obstacle is as bad as being this far from the middle of the guide. So is filling
// a stretch to its ends.
const cost_of_a_step = 8000.0

// This is none if the words don't fit.
pub fn fit(words: [Word], size: Int, room: Room) -> Line? {
  band = band_for(words, size, room)
  stretches = band.stretches_in(room)
  home = room.track.home
  var offers = List<Offer>()
  for slot, stretch in stretches {
    for from in 0..words.size {
      for to in from + 1..=from + band.count_on(words[from..], stretch) {
        length = band.length_of(words[from..to])
        start = start_in(stretch, length, home, size)
        offset = (home.clamp(start, start + length) - home).abs()
        crowding = (length / stretch.length()).powi(2)
        offers.push(Offer { slot, from, to, cost: cost_of_a_step * (1.0 + crowding) + offset })
      }
    }
  }

  // In a tight spot, the words may need what was taken off the stretches.
  chosen = cheapest(offers, words.size)
    else return Line { size, band, pieces: try packed(words, band, room) }

  pieces = chosen.map(offer => {
    length = band.length_of(words[offer.from..offer.to])
    Piece {
      from: offer.from,
      to: offer.to,
      start: start_in(stretches[offer.slot], length, home, size),
    }
  })

  Line { size, band, pieces }
}

// Where a piece starts so as to be near home. It leaves some air at the ends if it can.
fn start_in(stretch: Stretch, length: F64, home: F64, size: Int) -> F64 {
  air = min((stretch.length() - length) / 2.0, F64(size) / 2.0)
  max(min(home - length / 2.0, stretch.to - length - air), stretch.from + air)
}

// Places each letter. The words and the room have to be those that the line was fitted to.
pub fn Line.runs(self, words: [Word], room: Room) -> List<Run> {
  @pieces.map(piece => {
    var letters = List<Letter>(), position = piece.start
    for (character, is_raised) in spelled(words[piece.from..piece.to]) {
      width = glyph_or_placeholder(character).width * if is_raised { raised_share } else { 1.0 }
      advance = (width + @band.spacing) * @band.stride
      middle = position + advance / 2.0
      foot = room.track.point(middle, lift: @band.baseline)
      letters.push(Letter(character, @size, foot, room.track.up(middle), is_raised: is_raised))
      position += advance
    }

    Run { guide: room.guide, size: @size, letters, ending: words[piece.to - 1].ending }
  })
}

// Each character, and whether it's raised.
fn spelled(words: [Word]) -> List<(Text, Bool)> {
  var characters = List<(Text, Bool)>()
  for i, word in words {
    for place, character in word.characters { characters.push((character, word.raised.has(place))) }
    if i + 1 < words.size { characters.grow_by(word.ending.size, (" ", false)) }
  }

  characters
}
