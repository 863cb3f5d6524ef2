// The smallest upright box round some points. Lengths are in micrometres.
import ./geometry { Direction, Point, Quad, Segment, are_apart, avoids, unit }

pub data Frame { left: Int, right: Int, bottom: Int, top: Int }

pub spec fn contains(frame: Frame, point: Point) -> Bool {
  frame.left <= point.x <= frame.right and frame.bottom <= point.y <= frame.top
}

// This is none if there are no points.
pub fn Frame.round(points: [Point]) -> Frame? {
  claim (result is none) == points.is_empty()
  claim if result is some(frame) {
    every point in points { contains(frame, point) }
  }

  claim if result is some(frame) {
    points.any(point => point.x == frame.left)
      and points.any(point => point.x == frame.right)
      and points.any(point => point.y == frame.bottom)
      and points.any(point => point.y == frame.top)
  }

  first = try points.first()
  var frame = Frame { left: first.x, right: first.x, bottom: first.y, top: first.y }
  for point in points {
    frame = Frame {
      left: min(frame.left, point.x),
      right: max(frame.right, point.x),
      bottom: min(frame.bottom, point.y),
      top: max(frame.top, point.y),
    }
  }

  frame
}

pub fn Frame.of(quad: Quad) -> Frame {
  (a, b, c, d) = (quad.first.from, quad.first.to, quad.second.from, quad.second.to)
  Frame {
    left: min(min(a.x, b.x), min(c.x, d.x)),
    right: max(max(a.x, b.x), max(c.x, d.x)),
    bottom: min(min(a.y, b.y), min(c.y, d.y)),
    top: max(max(a.y, b.y), max(c.y, d.y)),
  }
}

// Whether there's more than `gap` between two frames, either across or up and down.
pub fn Frame.is_clear_of(self, other: Frame, gap: Size) -> Bool {
  @left - other.right > gap
    or other.left - @right > gap
    or @bottom - other.top > gap
    or other.bottom - @top > gap
}

// If two frames are clear of each other, so is all that they contain.
pub proof fn framed_apart(frame: Frame, a: Segment, other: Frame, b: Segment, gap: Size) {
  require frame.is_clear_of(other, gap)
  require contains(frame, a.from),
    contains(frame, a.to),
    contains(other, b.from),
    contains(other, b.to)
  claim are_apart(a, b, gap)

  geometry.separation(Direction { x: unit, y: 0 }, a, b, gap)
  geometry.separation(Direction { x: -unit, y: 0 }, a, b, gap)
  geometry.separation(Direction { x: 0, y: unit }, a, b, gap)
  geometry.separation(Direction { x: 0, y: -unit }, a, b, gap)
}

// That goes for the frame of a quad too.
pub proof fn framed_from_quad(frame: Frame, cut: Segment, quad: Quad, gap: Size) {
  require frame.is_clear_of(Frame.of(quad), gap), contains(frame, cut.from), contains(frame, cut.to)
  claim avoids(cut, quad, gap)

  geometry.quad_separation(Direction { x: unit, y: 0 }, cut, quad, gap)
  geometry.quad_separation(Direction { x: -unit, y: 0 }, cut, quad, gap)
  geometry.quad_separation(Direction { x: 0, y: unit }, cut, quad, gap)
  geometry.quad_separation(Direction { x: 0, y: -unit }, cut, quad, gap)
}
