// The arcs and straight guides that lines of text follow. Lengths are in micrometres.
import json { Json }
import ./back { Place }
import ./vector { Vector }

pub type Radius = Int where 3000 <= it <= 30_000
pub type Bearing = Int where 0 <= it < 360
pub type GuideLength = Int where 3000 <= it <= 95_000

// An arc goes round the middle of the back, and its own middle is at its bearing.
pub data Arc { radius: Radius, bearing: Bearing }
pub type Course = arc(Arc) | straight(middle: Place)
pub data Guide is Json { key id: Int, course: Course, length: GuideLength }

pub fn Arc.is_lower(self) -> Bool { 90 < @bearing < 270 }

pub fn Guide.is_arc(self) -> Bool { @course is :arc(_) }

pub fn Guide.label(self) -> Str {
  match @course {
    :arc(arc) => if arc.is_lower() { "Lower arc" } else { "Upper arc" }
    :straight(_) => "Straight"
  }
}

pub fn Guide.middle(self) -> Vector {
  match @course {
    :arc(arc) => Vector.toward(F64(arc.bearing), F64(arc.radius))
    :straight(middle) => Vector.of(middle)
  }
}

// The height at which a guide, if it went on far enough, would cross the line from 12 to 6.
pub fn Guide.level(self) -> Int {
  match @course {
    :arc(arc) => if arc.is_lower() { -arc.radius } else { arc.radius }
    :straight(middle) => middle.y
  }
}

// Guides that are this nearly level look like one row.
pub const row_tolerance = 1000

// Whether two guides lie along one straight line or one circle, or nearly so.
pub fn Guide.is_in_row_with(self, other: Guide) -> Bool {
  @is_arc() == other.is_arc() and (@level() - other.level()).abs() <= row_tolerance
}

// Two arcs in the same half of the back look like one ring, whatever their radii.
pub fn Guide.is_in_ring_with(self, other: Guide) -> Bool {
  @course is :arc(arc) and other.course is :arc(theirs) and arc.is_lower() == theirs.is_lower()
}

// From the top down, and each row from the left. The search tries this order first, but lines are
// read by where their strokes lie, which may be in another.
pub fn in_usual_order(guides: [Guide]) -> List<Guide> {
  claim is_permutation(result, guides)

  guides.sorted_by(guide => (-row_level(guide, guides), guide.middle().rounded().x, guide.id))
}

// The level of the highest guide in the same row as this one.
fn row_level(guide: Guide, guides: [Guide]) -> Int {
  var row = Int.max_value()
  for level in reverse guides.map(other => other.level()).sorted() {
    if level >= guide.level() and level < row - row_tolerance { row = level }
  }

  row
}
