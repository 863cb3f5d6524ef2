import ./geometry { Direction, Segment, are_apart, unit }
import ./vector { Span }

const axes = [
  Direction { x: unit, y: 0 },
  Direction { x: -unit, y: 0 },
  Direction { x: 0, y: unit },
  Direction { x: 0, y: -unit },
]

// Whether two segments stay more than `gap` apart. Floats only suggest which way to look, and whole
// numbers decide.
pub fn keep_apart(a: Segment, b: Segment, gap: Size) -> Bool {
  claim if result { are_apart(a, b, gap) }

  // Most strokes are nowhere near most screws, and an axis settles those quickly.
  for axis in axes {
    if axis.separates(a, b, gap) { return true }
  }

  direction = Span.of(b).way_to_span(Span.of(a)).direction() else return false
  direction.separates(a, b, gap)
}
