// The sizes that a line can have. Its size is the height of its capitals, in micrometres.
import ./alphabet { capital_height }
import ./letter { size_to_part, size_to_raise }
import ./line { try_out }
import ./proof { Limits }
import ./room { Room }
import ./words { Word }

// Heights are multiples of this many micrometres, which an engraver can set.
const size_step = 50

// No line is taller than this, whether it has its own height or is sized by a style.
pub const tallest_line = 6000

// The least size at which these words can be cut.
pub fn least_size(words: [Word], limits: Limits) -> Int {
  max(size_for_minimum(words, limits), size_for_cut(words, limits))
}

// The least size at which the shortest of these letters reaches the engraver's minimum.
pub fn size_for_minimum(words: [Word], limits: Limits) -> Int {
  shortest = words.map(word => word.shortest_letter).min() else capital_height
  own_size = (limits.least_height * capital_height).ceil_div(shortest)
  line_size_for(words, own_size).round_up(size_step)
}

// The least size at which the cut blots none of these characters.
pub fn size_for_cut(words: [Word], limits: Limits) -> Int {
  narrowest = words.map(word => word.part_gap).min() else F64.infinity()
  open_size = line_size_for(words, limits.open_size())

  // Each letter that can be raised is in one piece.
  max(open_size, size_to_part(narrowest, limits.letter_gap())).round_up(size_step)
}

// The least size of a line in which even the raised letters have this size.
fn line_size_for(words: [Word], own_size: Int) -> Int {
  if words.any(word => word.has_raised()) { size_to_raise(own_size) } else { own_size }
}

// The largest size from `least` to `tallest` at which these words fit a guide, if any does.
pub fn largest_size(words: [Word], room: Room, least: Int, tallest: Int) -> Int? {
  if least > tallest or try_out(words, least, room) is none { return none }
  var fitting = least / size_step, too_large = tallest / size_step + 1
  while too_large - fitting > 1 {
    middle = (fitting + too_large) / 2
    if try_out(words, middle * size_step, room) is none {
      too_large = middle
    } else {
      fitting = middle
    }
  }

  fitting * size_step
}
