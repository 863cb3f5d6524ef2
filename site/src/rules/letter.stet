// One character, at its place on the watch back.
import ./alphabet { capital_height, glyph_or_placeholder }
import ./frame { Frame, contains }
import ./geometry { Direction, Point, Segment, unit }
import ./vector { Vector, whole }

// Letters are drawn this many micrometres too tall, so that rounding never leaves one too short.
const rounding_allowance = 3

// The micrometres in one unit of the alphabet, when capitals are `size` tall.
pub fn scale_for(size: Int) -> F64 { F64(size + rounding_allowance) / F64(capital_height) }

// Rounding can bring two points this many micrometres nearer to each other.
const rounding_loss = 1.5

// The least size at which strokes that are drawn `units` apart are sure to be cut over `gap` apart.
pub fn size_to_part(units: F64, gap: Int) -> Int {
  whole(((F64(gap) + rounding_loss) / units * F64(capital_height)).ceil()) - rounding_allowance
}

// A raised letter has this share of its usual size, and of its usual room along the line.
pub const raised_share = 2.0 / 3.0

// The size of a raised letter, on a line whose capitals are `size` tall.
fn raised_size(size: Int) -> Int { 2 * size / 3 }

// The least size of a line whose raised letters have this size.
pub fn size_to_raise(own_size: Int) -> Int { (3 * own_size).ceil_div(2) }

pub type Letter {
  pub readonly character: Text,
  pub readonly is_raised: Bool,
  pub readonly size: Int,  // This is the height of a capital that's drawn to the same scale.
  // This is on the line's baseline, halfway across the letter. The order of letters goes by it,
  // since raising a letter on a steep arc moves it sideways too.
  pub readonly foot: Point,
  // This is above `foot` if the letter is raised, and otherwise at it.
  pub readonly own_foot: Point,
  pub readonly up: Direction,
  pub readonly strokes: List<List<Point>>,  // The middle of the cutter follows these.
  pub readonly joined: Size,  // Each stroke after this many stands apart, as an accent does.
  pub readonly frame: Frame?,  // A space has none.
}
  claim @frame == Frame.round(@strokes.flat_map(stroke => stroke))
  claim every stroke in @strokes {
    every point in stroke { @frame is some(frame) and contains(frame, point) }
  }

// `line_size` is the height of the line's capitals, and `up` has a length of 1.
pub fn Letter.new(
  character: Str,
  line_size: Int,
  foot: Vector,
  up: Vector,
  is_raised: Bool = false,
) -> Letter {
  glyph = glyph_or_placeholder(character)
  size = if is_raised { raised_size(line_size) } else { line_size }
  own_foot = foot.plus(up.times(F64(line_size - size)))
  scale = scale_for(size)
  across = up.turned_right()
  strokes = glyph.strokes.map(stroke => stroke.map(point => {
    own_foot
      .plus(across.times((point.x - glyph.width / 2.0) * scale))
      .plus(up.times(point.y * scale))
      .rounded()
  }))

  Letter {
    character,
    is_raised,
    size,
    foot: foot.rounded(),
    own_foot: own_foot.rounded(),
    up: up.direction() else panic("no way is up"),
    frame: Frame.round(strokes.flat_map(stroke => stroke)),
    strokes,
    joined: glyph.joined,
  }
}

// The straight moves that make up a letter's strokes.
pub fn Letter.cuts(self) -> List<Segment> {
  // None is left out, so a rule about every cut is a rule about all that's engraved.
  claim every stroke in @strokes {
    every i in 1..stroke.size { result.has(Segment { from: stroke[i - 1], to: stroke[i] }) }
  }

  claim every cut in result {
    @frame is some(frame) and contains(frame, cut.from) and contains(frame, cut.to)
  }

  var cuts = List<Segment>()
  for stroke in @strokes {
    for i in 1..stroke.size { cuts.push(Segment { from: stroke[i - 1], to: stroke[i] }) }
  }

  cuts
}

pub fn Letter.points(self) -> List<Point> { @strokes.flat_map(stroke => stroke) }

// Some point of the letter's strokes is at least this far above another.
pub spec fn stands(letter: Letter, height: Int) -> Bool {
  any top in letter.points() {
    any bottom in letter.points() {
      letter.up.along(top) - letter.up.along(bottom) >= height * unit
    }
  }
}

pub fn Letter.is_at_least(self, height: Int) -> Bool {
  claim if result { stands(self, height) }

  points = @points()
  top = points.max_by(point => @up.along(point)) else return false
  bottom = points.min_by(point => @up.along(point)) else return false
  @up.along(top) - @up.along(bottom) >= height * unit
}

// How far the letter is turned clockwise, in degrees.
pub fn Letter.turn(self) -> F64 { F64(@up.x).atan2(F64(@up.y)).to_degrees() }
