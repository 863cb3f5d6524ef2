// Exact geometry, for the check that every proof has to pass. Lengths are whole micrometres. The
// origin is the middle of the watch back, with x toward 3 o'clock and y toward 12.
import json { Json }

pub data Point is Json { x: Int, y: Int }
pub data Segment { from: Point, to: Point }

// Two segments that run the same way, and all that lies between them. If they're the same segment,
// it has no more than that.
pub data Quad { first: Segment, second: Segment }

// All the points within `radius` of a core. Round a single point, that's a disc.
pub data Patch { core: Quad, radius: Int }

// The length of a Direction, which is large so that whole numbers can point almost any way.
pub const unit = 1_000_000

pub type Component = Int where -unit <= it <= unit
pub data Direction { x: Component, y: Component } where x * x + y * y <= unit * unit

// How far a point lies in this direction, times `unit`.
pub fn Direction.along(self, point: Point) -> Int { @x * point.x + @y * point.y }

// The point that's `step` steps along a segment of `steps` steps. It's multiplied by `steps`, so
// that a claim can speak of every point of a stroke without rounding.
spec fn x_at(segment: Segment, step: Int, steps: Int) -> Int {
  segment.from.x * (steps - step) + segment.to.x * step
}

spec fn y_at(segment: Segment, step: Int, steps: Int) -> Int {
  segment.from.y * (steps - step) + segment.to.y * step
}

spec fn squared(x: Int, y: Int) -> Int { x * x + y * y }

// Every point of one segment is more than `gap` from every point of the other.
pub spec fn are_apart(a: Segment, b: Segment, gap: Int) -> Bool {
  every steps: Int, i: Int, j: Int {
    if steps > 0 and 0 <= i <= steps and 0 <= j <= steps {
      squared(x_at(a, i, steps) - x_at(b, j, steps), y_at(a, i, steps) - y_at(b, j, steps))
        > squared(gap * steps, 0)
    }
  }
}

// Every point of a segment is more than `gap` from every point of a quad, inside it or on its edge.
// Each of those is a mean of the four corners, with weights that add up to `steps`.
pub spec fn avoids(cut: Segment, quad: Quad, gap: Int) -> Bool {
  every steps: Int, i: Int, weights: Weights {
    if steps > 0 and 0 <= i <= steps and add_up_to(weights, steps) {
      squared(x_at(cut, i, steps) - x_in(quad, weights), y_at(cut, i, steps) - y_in(quad, weights))
        > squared(gap * steps, 0)
    }
  }
}

spec data Weights { a: Int, b: Int, c: Int, d: Int }

spec fn add_up_to(w: Weights, steps: Int) -> Bool {
  w.a >= 0 and w.b >= 0 and w.c >= 0 and w.d >= 0 and w.a + w.b + w.c + w.d == steps
}

spec fn x_in(quad: Quad, w: Weights) -> Int {
  quad.first.from.x * w.a
    + quad.first.to.x * w.b
    + quad.second.from.x * w.c
    + quad.second.to.x * w.d
}

spec fn y_in(quad: Quad, w: Weights) -> Int {
  quad.first.from.y * w.a
    + quad.first.to.y * w.b
    + quad.second.from.y * w.c
    + quad.second.to.y * w.d
}

// Every point of the segment is within `radius` of the origin.
pub spec fn is_inside(segment: Segment, radius: Int) -> Bool {
  every steps: Int, i: Int {
    if steps > 0 and 0 <= i <= steps {
      squared(x_at(segment, i, steps), y_at(segment, i, steps)) <= squared(radius * steps, 0)
    }
  }
}

// Whether all of `a` is more than `gap` beyond all of `b`, going in this direction. A poor choice
// of direction can give a needless no, but never a wrong yes.
pub fn Direction.separates(self, a: Segment, b: Segment, gap: Size) -> Bool {
  claim if result { are_apart(a, b, gap) }

  proof separation(self, a, b, gap)
  min(@along(a.from), @along(a.to)) - max(@along(b.from), @along(b.to)) > gap * unit
}

// The same, for a segment and all of a quad.
pub fn Direction.separates_from_quad(self, cut: Segment, quad: Quad, gap: Size) -> Bool {
  claim if result { avoids(cut, quad, gap) }

  proof quad_separation(self, cut, quad, gap)
  @separates(cut, quad.first, gap) and @separates(cut, quad.second, gap)
}

// The same, for all of one list of segments and all of another.
pub fn Direction.separates_all(self, first: [Segment], second: [Segment], gap: Size) -> Bool {
  claim if result {
    every a in first {
      every b in second { are_apart(a, b, gap) }
    }
  }

  near = first.map(a => min(@along(a.from), @along(a.to))).min() else return true
  far = second.map(b => max(@along(b.from), @along(b.to))).max() else return true
  if near - far <= gap * unit { return false }
  prove every a in first {
    every b in second { are_apart(a, b, gap) }
  } by {
    separation(self, a, b, gap)
  }

  true
}

pub fn Segment.is_within(self, radius: Size) -> Bool {
  claim if result { is_inside(self, radius) }

  proof disc_is_convex(self, radius)
  @from.is_within(radius) and @to.is_within(radius)
}

fn Point.is_within(self, radius: Size) -> Bool { @x * @x + @y * @y <= radius * radius }

// The rest of this file proves the claims above. A shadow is what `Direction.along` measures.
spec fn shadow(direction: Direction, x: Int, y: Int) -> Int { direction.x * x + direction.y * y }

// A line's shadow is never longer than the line. This is the inequality of Cauchy and Schwarz.
proof fn longer_than_shadow(direction: Direction, x: Int, y: Int, gap: Int) {
  require gap >= 0, shadow(direction, x, y) > gap * unit
  claim squared(x, y) > squared(gap, 0)

  along = shadow(direction, x, y)
  across = direction.x * y - direction.y * x
  prove squared(along, across) == squared(direction.x, direction.y) * squared(x, y)
  mul_monotonic(squared(direction.x, direction.y), unit * unit, squared(x, y))
}

// The shadow of a point of a segment lies between the shadows of its ends.
proof fn between_ends(direction: Direction, segment: Segment, step: Int, steps: Int) {
  require 0 <= step <= steps

  spec from = shadow(direction, segment.from.x, segment.from.y)
  spec to = shadow(direction, segment.to.x, segment.to.y)
  spec here = shadow(direction, x_at(segment, step, steps), y_at(segment, step, steps))
  claim min(from, to) * steps <= here <= max(from, to) * steps

  // It's a weighted mean of the two.
  prove here == from * (steps - step) + to * step
}

// If there's a gap between the shadows of two segments, the segments are at least as far apart.
pub proof fn separation(direction: Direction, a: Segment, b: Segment, gap: Size) {
  spec near = min(shadow(direction, a.from.x, a.from.y), shadow(direction, a.to.x, a.to.y))
  spec far = max(shadow(direction, b.from.x, b.from.y), shadow(direction, b.to.x, b.to.y))
  claim if near - far > gap * unit { are_apart(a, b, gap) }

  if near - far <= gap * unit { return }
  prove every steps: Int, i: Int, j: Int {
    if steps > 0 and 0 <= i <= steps and 0 <= j <= steps {
      squared(x_at(a, i, steps) - x_at(b, j, steps), y_at(a, i, steps) - y_at(b, j, steps))
        > squared(gap * steps, 0)
    }
  } by {
    between_ends(direction, a, i, steps)
    between_ends(direction, b, j, steps)
    longer_than_shadow(
      direction,
      x_at(a, i, steps) - x_at(b, j, steps),
      y_at(a, i, steps) - y_at(b, j, steps),
      gap * steps,
    )
  }
}

// No point of a quad has its shadow beyond those of all four corners.
proof fn behind_corners(direction: Direction, quad: Quad, weights: Weights, steps: Int, far: Int) {
  require add_up_to(weights, steps)
  require far_end(direction, quad.first) <= far, far_end(direction, quad.second) <= far
  claim shadow(direction, x_in(quad, weights), y_in(quad, weights)) <= far * steps

  spec a = shadow(direction, quad.first.from.x, quad.first.from.y)
  spec b = shadow(direction, quad.first.to.x, quad.first.to.y)
  spec c = shadow(direction, quad.second.from.x, quad.second.from.y)
  spec d = shadow(direction, quad.second.to.x, quad.second.to.y)
  prove shadow(direction, x_in(quad, weights), y_in(quad, weights))
    == a * weights.a + b * weights.b + c * weights.c + d * weights.d
}

spec fn far_end(direction: Direction, segment: Segment) -> Int {
  max(
    shadow(direction, segment.from.x, segment.from.y),
    shadow(direction, segment.to.x, segment.to.y),
  )
}

// So a gap between the shadows keeps a segment from all of a quad too.
pub proof fn quad_separation(direction: Direction, cut: Segment, quad: Quad, gap: Size) {
  spec near = min(shadow(direction, cut.from.x, cut.from.y), shadow(direction, cut.to.x, cut.to.y))
  spec far = max(far_end(direction, quad.first), far_end(direction, quad.second))
  claim if near - far > gap * unit { avoids(cut, quad, gap) }

  if near - far <= gap * unit { return }
  prove every steps: Int, i: Int, weights: Weights {
    if steps > 0 and 0 <= i <= steps and add_up_to(weights, steps) {
      squared(x_at(cut, i, steps) - x_in(quad, weights), y_at(cut, i, steps) - y_in(quad, weights))
        > squared(gap * steps, 0)
    }
  } by {
    between_ends(direction, cut, i, steps)
    behind_corners(direction, quad, weights, steps, far)
    longer_than_shadow(
      direction,
      x_at(cut, i, steps) - x_in(quad, weights),
      y_at(cut, i, steps) - y_in(quad, weights),
      gap * steps,
    )
  }
}

// A segment whose ends are in a disc is all in it. The square of a point's distance is a weighted
// mean of those of the ends, less something that's never negative.
proof fn disc_is_convex(segment: Segment, radius: Size) {
  spec from = squared(segment.from.x, segment.from.y)
  spec to = squared(segment.to.x, segment.to.y)
  claim if max(from, to) <= radius * radius { is_inside(segment, radius) }

  if max(from, to) > radius * radius { return }
  length = squared(segment.to.x - segment.from.x, segment.to.y - segment.from.y)
  prove every steps: Int, i: Int {
    if steps > 0 and 0 <= i <= steps {
      squared(x_at(segment, i, steps), y_at(segment, i, steps)) <= squared(radius * steps, 0)
    }
  } by {
    prove squared(x_at(segment, i, steps), y_at(segment, i, steps))
      == from * ((steps - i) * steps) + to * (i * steps) - length * (i * (steps - i))
  }
}
