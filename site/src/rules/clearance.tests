import ./geometry { Point }

fn segment(x1: Int, y1: Int, x2: Int, y2: Int) -> Segment {
  Segment { from: Point { x: x1, y: y1 }, to: Point { x: x2, y: y2 } }
}

test "the middle of a stroke counts, and not just its ends" {
  screw = segment(0, 0, 0, 0)
  expect not keep_apart(segment(-5000, 900, 5000, 900), screw, 900)
  expect keep_apart(segment(-5000, 901, 5000, 901), screw, 900)
}

test "a slanting stroke may pass close by" {
  // This stroke is 2400 from the origin.
  stroke = segment(3000, 0, 0, 4000)
  expect keep_apart(stroke, segment(0, 0, 0, 0), 2399)
  expect not keep_apart(stroke, segment(0, 0, 0, 0), 2400)
}

test "strokes that cross or meet aren't apart" {
  expect not keep_apart(segment(-900, -900, 900, 900), segment(-900, 900, 900, -900), 0)
  expect not keep_apart(segment(0, 0, 900, 900), segment(900, 900, 2000, 0), 0)
}

// The claim says that a yes is right. This says that a no is needed.
test "only strokes that come close are refused" (ends: [i16; 8]) {
  a = segment(ends[0], ends[1], ends[2], ends[3])
  b = segment(ends[4], ends[5], ends[6], ends[7])
  distance = Span.of(a).way_to_span(Span.of(b)).length().to_int_clamped(0, 100_000)
  if distance >= 2 { expect keep_apart(a, b, distance - 2) }
  expect not keep_apart(a, b, distance + 1)
}

test "a stroke is within the rim only if both of its ends are" {
  expect segment(3000, 4000, 0, -5000).is_within(5000)
  expect not segment(3000, 4001, 0, 0).is_within(5000)
  expect not segment(0, 0, 3000, 4001).is_within(5000)
}

test "only strokes that come close to a quad, or lie in it, are refused" (ends: [i16; 4]) {
  quad = Quad {
    first: segment(-9000, -4000, -6000, 7000),
    second: segment(8000, -9000, 9000, 5000),
  }

  cut = segment(ends[0], ends[1], ends[2], ends[3])
  distance = Polygon.of(quad).way_to_span(Span.of(cut)).length().to_int_clamped(0, 100_000)
  if distance >= 2 { expect keep_from(cut, quad, distance - 2) }
  expect not keep_from(cut, quad, distance + 1)
}
