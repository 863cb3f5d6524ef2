import ./frame { Frame, framed_apart, framed_from_quad }
import ./geometry { Direction, Point, Quad, Segment, are_apart, avoids, unit }
import ./letter { Letter }
import ./vector { Polygon, Span, Vector }

const axes = [
  Direction { x: unit, y: 0 },
  Direction { x: -unit, y: 0 },
  Direction { x: 0, y: unit },
  Direction { x: 0, y: -unit },
]

// Whether two segments stay more than `gap` apart. Floats only suggest which way to look, and whole
// numbers decide.
fn keep_apart(a: Segment, b: Segment, gap: Size) -> Bool {
  claim if result { are_apart(a, b, gap) }

  // An axis settles most cases quickly.
  for axis in axes {
    if axis.separates(a, b, gap) { return true }
  }

  direction = Span.of(b).way_to_span(Span.of(a)).direction() else return false
  direction.separates(a, b, gap)
}

// The same, for a segment and a quad.
fn keep_from(cut: Segment, quad: Quad, gap: Size) -> Bool {
  claim if result { avoids(cut, quad, gap) }

  for axis in axes {
    if axis.separates_from_quad(cut, quad, gap) { return true }
  }

  direction = Polygon.of(quad).way_to_span(Span.of(cut)).direction() else return false
  direction.separates_from_quad(cut, quad, gap)
}

pub fn keep_letter_from(letter: Letter, quad: Quad, gap: Size) -> Bool {
  claim if result {
    every cut in letter.cuts() { avoids(cut, quad, gap) }
  }

  // Most letters are nowhere near most screws, and their frames settle those quickly.
  frame = letter.frame else return true
  if frame.is_clear_of(Frame.of(quad), gap) {
    prove every cut in letter.cuts() { avoids(cut, quad, gap) } by {
      framed_from_quad(frame, cut, quad, gap)
    }

    return true
  }

  letter.cuts().all(cut => keep_from(cut, quad, gap))
}

// Every point of one letter's cuts is more than `gap` from every point of the other's.
pub spec fn are_letters_apart(first: Letter, second: Letter, gap: Int) -> Bool {
  every a in first.cuts() {
    every b in second.cuts() { are_apart(a, b, gap) }
  }
}

pub fn keep_letters_apart(first: Letter, second: Letter, gap: Size) -> Bool {
  claim if result { are_letters_apart(first, second, gap) }

  frame = first.frame else return true
  other = second.frame else return true
  if frame.is_clear_of(other, gap) {
    prove every a in first.cuts() {
      every b in second.cuts() { are_apart(a, b, gap) }
    } by {
      framed_apart(frame, a, other, b, gap)
    }

    return true
  }

  // On an arc, the frames of neighbours overlap, but a straight line usually passes between them.
  (cuts, others) = (first.cuts(), second.cuts())
  way = Vector.of(first.foot).minus(Vector.of(second.foot)).direction()
  if way is some(direction) and direction.separates_all(cuts, others, gap) { return true }
  cuts.all(a => others.all(b => keep_apart(a, b, gap)))
}

// Every point of each part of a letter is more than `gap` from every point of its other parts.
pub spec fn are_parts_apart(letter: Letter, gap: Int) -> Bool {
  every j in letter.joined..letter.strokes.size {
    every i in 0..j { are_strokes_apart(letter.strokes[i], letter.strokes[j], gap) }
  }
}

spec fn are_strokes_apart(a: [Point], b: [Point], gap: Int) -> Bool {
  every i in 1..a.size {
    every j in 1..b.size {
      are_apart(Segment { from: a[i - 1], to: a[i] }, Segment { from: b[j - 1], to: b[j] }, gap)
    }
  }
}

pub fn keep_parts_apart(letter: Letter, gap: Size) -> Bool {
  claim if result { are_parts_apart(letter, gap) }

  for j in letter.joined..letter.strokes.size {
    stroke = letter.strokes[j]
    if not letter.strokes[..j].all(other => keep_strokes_apart(other, stroke, gap)) { return false }
  }

  true
}

fn keep_strokes_apart(a: [Point], b: [Point], gap: Size) -> Bool {
  claim if result { are_strokes_apart(a, b, gap) }

  for i in 1..a.size {
    cut = Segment { from: a[i - 1], to: a[i] }
    for j in 1..b.size {
      if not keep_apart(cut, Segment { from: b[j - 1], to: b[j] }, gap) { return false }
    }
  }

  true
}
