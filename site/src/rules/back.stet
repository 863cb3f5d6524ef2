// A watch back and the areas on it that must be left alone. Lengths are in micrometres.
import json { Json }
import math { tau }
import ./geometry { Capsule, Point, Segment }
import ./vector { Vector, whole }

pub type Diameter = Int where 15_000 <= it <= 60_000
pub type RimWidth = Int where 0 <= it <= 5000
pub type AreaSize = Int where 500 <= it <= 60_000
pub type Tilt = Int where -90 <= it <= 90

// A place on the largest back, or in the square round it.
pub type Place = Point where -30_000 <= it.x <= 30_000 and -30_000 <= it.y <= 30_000

pub table Metal | label: Str {
  steel         | "Steel"
  yellow_gold   | "Yellow gold"
  rose_gold     | "Rose gold"
}

pub table AreaKind | label: Str {
  window           | "Window"
  screw            | "Screw"
  serial           | "Serial number"
  marking          | "Marking"
}

// A curved bar runs parallel to the rim.
pub table Shape | label: Str {
  round         | "Round"
  straight      | "Straight bar"
  curved        | "Curved bar"
}

// A curved bar's square ends lie along radii of the back.
pub table Ends | label: Str {
  square       | "Square"
  round        | "Round"
}

pub data Area {
  key id: Int,
  kind: AreaKind,
  centre: Place,
  width: AreaSize,  // This is the diameter of a round area.
  shape: Shape = :round,
  length: AreaSize = 9000,  // A bar is measured along its middle, and that includes its ends.
  tilt: Tilt = 0,           // This turns a straight bar clockwise, in degrees.
  ends: Ends = :round,      // A bar that was saved without this has round ends.
}

pub data Back is Json {
  diameter: Diameter,
  rim: RimWidth = 1000,
  metal: Metal = :steel,
  areas: List<Area> = [],
}

// The radius of the flat part, inside the rim.
pub fn Back.face_radius(self) -> Int { @diameter / 2 - @rim }

pub fn Back.capsules(self) -> List<Capsule> { @areas.flat_map(area => area.capsules()) }

// Areas of one kind are numbered if there are several, as in "Screw 3".
pub fn Back.name_of(self, area: Area) -> Text {
  alike = @areas.filter(other => other.kind == area.kind)
  if alike.size <= 1 { return area.kind.label }
  "{area.kind.label} {alike.count(other => other.id <= area.id)}"
}

// A curved bar is followed in straight steps of at most this many degrees.
const curve_step = 5.0

// Points along the middle of an area, from one end to the other. There are at least two.
pub fn Area.spine(self) -> List<Vector> {
  centre = Vector.of(@centre)
  length = F64(max(@length - @width, 0))
  match @shape {
    :round => [centre, centre]
    :straight => {
      half = Vector.toward(F64(90 + @tilt), length / 2.0)
      [centre.minus(half), centre.plus(half)]
    }
    :curved => {
      radius = centre.length()
      sweep = min(length / max(radius, 1.0), tau).to_degrees()
      steps = max(whole((sweep / curve_step).ceil()), 1)
      first = centre.bearing() - sweep / 2.0
      List.filled_by(steps + 1, i => Vector.toward(first + sweep * F64(i) / F64(steps), radius))
    }
  }
}

// Capsules that together cover the whole area.
pub fn Area.capsules(self) -> List<Capsule> {
  points = @spine().map(point => point.rounded())
  radius = @width.ceil_div(2) + @spine_error()
  List.filled_by(points.size - 1, i => {
    Capsule { spine: Segment { from: points[i], to: points[i + 1] }, radius }
  })
}

// How far the rounded spine can be from the true one.
fn Area.spine_error(self) -> Int {
  match @shape {
    :round => 0
    :straight => 1
    :curved =>
      2 + whole(Vector.of(@centre).length() * (1.0 - (curve_step / 2.0).to_radians().cos()))
  }
}
