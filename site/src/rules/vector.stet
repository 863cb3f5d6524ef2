// Geometry in floats, for the code that searches and draws. Its units and axes are geometry.stet's.
import ./geometry { Direction, Point, Quad, Segment, unit }

pub data Vector { x: F64, y: F64 }

pub fn Vector.of(point: Point) -> Vector { Vector { x: F64(point.x), y: F64(point.y) } }

// A bearing is in degrees, clockwise from 12 o'clock.
pub fn Vector.toward(bearing: F64, length: F64 = 1.0) -> Vector {
  Vector { x: bearing.to_radians().sin() * length, y: bearing.to_radians().cos() * length }
}

pub fn Vector.bearing(self) -> F64 { @x.atan2(@y).to_degrees().floor_mod(360.0) }
pub fn Vector.plus(self, other: Vector) -> Vector { Vector { x: @x + other.x, y: @y + other.y } }
pub fn Vector.minus(self, other: Vector) -> Vector { Vector { x: @x - other.x, y: @y - other.y } }
pub fn Vector.times(self, factor: F64) -> Vector { Vector { x: @x * factor, y: @y * factor } }
pub fn Vector.dot(self, other: Vector) -> F64 { @x * other.x + @y * other.y }
pub fn Vector.length(self) -> F64 { @dot(self).sqrt() }
pub fn Vector.turned_right(self) -> Vector { Vector { x: @y, y: -@x } }
pub fn Vector.rounded(self) -> Point { Point { x: whole(@x), y: whole(@y) } }

pub fn whole(number: F64) -> Int { number.round().to_int() else panic("a length isn't finite") }

// This is none for a vector with no length.
pub fn Vector.direction(self) -> Direction? {
  // Falling just short of a unit leaves room for rounding.
  scaled = @times(F64(unit - 1) / @length())
  some(Direction { x: try scaled.x.round().to_int(), y: try scaled.y.round().to_int() })
}

// A segment in floats.
pub data Span { from: Vector, to: Vector }

pub fn Span.of(segment: Segment) -> Span {
  Span { from: Vector.of(segment.from), to: Vector.of(segment.to) }
}

pub fn Span.rounded(self) -> Segment { Segment { from: @from.rounded(), to: @to.rounded() } }

// The shortest way from this span to a point.
pub fn Span.way_to(self, point: Vector) -> Vector {
  along = @to.minus(@from)
  offset = point.minus(@from)
  if along.dot(along) == 0.0 { return offset }
  offset.minus(along.times((offset.dot(along) / along.dot(along)).clamp(0.0, 1.0)))
}

// The shortest way from this span to another, which has no length if they cross.
pub fn Span.way_to_span(self, other: Span) -> Vector {
  if @is_straddled_by(other) and other.is_straddled_by(self) { return Vector { x: 0.0, y: 0.0 } }
  outward = shorter(@way_to(other.from), @way_to(other.to))
  inward = shorter(other.way_to(@from), other.way_to(@to))
  shorter(outward, inward.times(-1.0))
}

fn Span.is_straddled_by(self, other: Span) -> Bool {
  across = @to.minus(@from).turned_right()
  across.dot(other.from.minus(@from)) * across.dot(other.to.minus(@from)) < 0.0
}

// A quad in floats. All of it is within `radius` of `middle`.
pub type Polygon { sides: List<Span>, middle: Vector, radius: F64 }

pub fn Polygon.of(quad: Quad) -> Polygon {
  (first, second) = (Span.of(quad.first), Span.of(quad.second))
  var sides: List<Span> = [first]
  if second != first {
    sides.push(Span { from: first.to, to: second.to })
    sides.push(Span { from: second.to, to: second.from })
    sides.push(Span { from: second.from, to: first.from })
  }

  middle = first.from.plus(second.to).times(0.5)
  radius = sides.map(side => side.to.minus(middle).length()).max() else panic("it has a side")
  Polygon { sides, middle, radius }
}

// A quick way to pass over what's far off. It may be false even so.
pub fn Polygon.is_further_than(self, distance: F64, point: Vector) -> Bool {
  point.minus(@middle).length() - @radius > distance
}

pub fn Polygon.distance_to(self, point: Vector) -> F64 {
  if @surrounds(point) { return 0.0 }
  var least = F64.infinity()
  for side in @sides { least = min(least, side.way_to(point).length()) }
  least
}

// The shortest way from this polygon to a span, which has no length if any of the span is in it.
pub fn Polygon.way_to_span(self, span: Span) -> Vector {
  if @surrounds(span.from) { return Vector { x: 0.0, y: 0.0 } }
  var way = @sides[0].way_to_span(span)
  for side in @sides[1..] { way = shorter(way, side.way_to_span(span)) }
  way
}

// From a point inside, the way out to the right crosses an odd number of sides.
fn Polygon.surrounds(self, point: Vector) -> Bool {
  @sides.size > 1 and @sides.count(side => side.passes_right_of(point)) % 2 == 1
}

fn Span.passes_right_of(self, point: Vector) -> Bool {
  (@from.y > point.y) != (@to.y > point.y)
    and @from.x + (@to.x - @from.x) * (point.y - @from.y) / (@to.y - @from.y) > point.x
}

fn shorter(a: Vector, b: Vector) -> Vector {
  if a.dot(a) <= b.dot(b) { a } else { b }
}
