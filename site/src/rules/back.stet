// A watch back and the areas on it that must be left alone. Lengths are in micrometres.
import json { Json }
import math { tau }
import ./geometry { Patch, Point, Quad, Segment }
import ./vector { Span, Vector, whole }

pub type Diameter = Int where 15_000 <= it <= 60_000
pub type RimWidth = Int where 0 <= it <= 5000
pub type AreaSize = Int where 500 <= it <= 60_000
pub type Tilt = Int where -90 <= it <= 90

// A place on the largest back, or in the square round it.
pub type Place = Point where -30_000 <= it.x <= 30_000 and -30_000 <= it.y <= 30_000

pub table Metal | label: Str {
  steel         | "Steel"
  yellow_gold   | "Yellow gold"
  rose_gold     | "Rose gold"
}

pub table AreaKind | label: Str {
  window           | "Window"
  screw            | "Screw"
  serial           | "Serial number"
  marking          | "Marking"
}

// A curved bar runs parallel to the rim.
pub table Shape | label: Str {
  round         | "Round"
  straight      | "Straight bar"
  curved        | "Curved bar"
}

// A curved bar's square ends lie along radii of the back.
pub table Ends | label: Str {
  square       | "Square"
  round        | "Round"
}

pub data Area {
  key id: Int,
  kind: AreaKind,
  centre: Place,
  width: AreaSize,  // This is the diameter of a round area.
  shape: Shape = :round,
  length: AreaSize = 9000,  // A bar is measured along its middle, and that includes its ends.
  tilt: Tilt = 0,           // This turns a straight bar clockwise, in degrees.
  ends: Ends = :round,      // A bar that was saved without this has round ends.
}

pub data Back is Json {
  diameter: Diameter,
  rim: RimWidth = 1000,
  metal: Metal = :steel,
  areas: List<Area> = [],
}

// The radius of the flat part, inside the rim.
pub fn Back.face_radius(self) -> Int { @diameter / 2 - @rim }

pub fn Back.patches(self) -> List<Patch> { @areas.flat_map(area => area.patches()) }

// Areas of one kind are numbered if there are several, as in "Screw 3".
pub fn Back.name_of(self, area: Area) -> Text {
  alike = @areas.filter(other => other.kind == area.kind)
  if alike.size <= 1 { return area.kind.label }
  "{area.kind.label} {alike.count(other => other.id <= area.id)}"
}

// A disc that becomes a bar is a new bar, so it's square. Discs all have round ends, so that two
// which look the same are the same to an approval.
pub fn Area.reshape(edit self, shape: Shape) {
  if shape == :round { @ends = :round } else if @shape == :round { @ends = :square }
  @shape = shape
}

pub fn Area.has_corners(self) -> Bool { @shape != :round and @ends == :square }

// How much of a bar's length lies beyond its spine, in its two ends together.
pub fn Area.overhang(self) -> Int {
  if @has_corners() { 0 } else { @width }
}

// A curved bar's spine is followed in straight steps of at most this many degrees, and so are the
// edges of one that has corners.
const spine_step = 5.0
const edge_step = 2.0

// The bearings at which a curve of this length bends, from one end to the other.
fn Area.bearings(self, length: F64, step: F64) -> List<F64> {
  centre = Vector.of(@centre)
  sweep = min(length / max(centre.length(), 1.0), tau).to_degrees()
  steps = max(whole((sweep / step).ceil()), 1)
  first = centre.bearing() - sweep / 2.0
  List.filled_by(steps + 1, i => first + sweep * F64(i) / F64(steps))
}

// Points along the middle of an area, from one end to the other. There are at least two.
pub fn Area.spine(self) -> List<Vector> {
  centre = Vector.of(@centre)
  length = F64(max(@length - @overhang(), 0))
  match @shape {
    :round => [centre, centre]
    :straight => {
      half = Vector.toward(F64(90 + @tilt), length / 2.0)
      [centre.minus(half), centre.plus(half)]
    }
    :curved => @bearings(length, spine_step).map(bearing => Vector.toward(bearing, centre.length()))
  }
}

// Lines across a bar that has corners, from one end to the other. There are at least two.
fn Area.ribs(self, inset: F64 = 0.0) -> List<Span> {
  (centre, half) = (Vector.of(@centre), F64(@width) / 2.0 - inset)
  length = F64(@length) - 2.0 * inset
  if @shape == :straight {
    (along, across) =
      (Vector.toward(F64(90 + @tilt), length / 2.0), Vector.toward(F64(@tilt), half))
    ends = [centre.minus(along), centre.plus(along)]
    return ends.map(end => Span { from: end.minus(across), to: end.plus(across) })
  }

  (inner, outer) = (max(centre.length() - half, 0.0), centre.length() + half)
  @bearings(length, edge_step).map(bearing => {
    Span { from: Vector.toward(bearing, inner), to: Vector.toward(bearing, outer) }
  })
}

// The way round a bar that has corners, this far inside its edge.
pub fn Area.outline(self, inset: F64 = 0.0) -> List<Vector> {
  ribs = @ribs(inset: inset)
  ribs.map(rib => rib.to) + ribs.reversed().map(rib => rib.from)
}

// Patches that together cover the whole area.
pub fn Area.patches(self) -> List<Patch> {
  if @has_corners() {
    ribs = @ribs().map(rib => rib.rounded())
    radius = @error(edge_step, Vector.of(@centre).length() + F64(@width) / 2.0)
    return List.filled_by(ribs.size - 1, i => {
      Patch { core: Quad { first: ribs[i], second: ribs[i + 1] }, radius }
    })
  }

  points = @spine().map(point => point.rounded())
  radius = @width.ceil_div(2) + @error(spine_step, Vector.of(@centre).length())
  List.filled_by(points.size - 1, i => {
    piece = Segment { from: points[i], to: points[i + 1] }
    Patch { core: Quad { first: piece, second: piece }, radius }
  })
}

// How far a line of the area can be from the true one, once it's rounded. If it's curved, it has
// this radius and is followed in these steps.
fn Area.error(self, step: F64, radius: F64) -> Int {
  match @shape {
    :round => 0
    :straight => 1
    :curved => 2 + whole(radius * (1.0 - (step / 2.0).to_radians().cos()))
  }
}
