// A guide as a path to walk along. A position is a distance in the direction of reading, from where
// the guide would cross the line from 12 to 6 o'clock.
import math { pi }
import ./guide { Guide }
import ./vector { Vector }

// An arc stops this many degrees from 12 or 6 o'clock, before its letters would start to hang.
pub const steepest = 85.0

pub data Stretch { from: F64, to: F64 }

pub fn Stretch.length(self) -> F64 { @to - @from }
pub fn Stretch.middle(self) -> F64 { (@from + @to) / 2.0 }

// What's left of a stretch once some parts of it, which are in order, are taken out.
pub fn Stretch.without(self, parts: [Stretch]) -> List<Stretch> {
  var rest = List<Stretch>(), from = @from
  for part in parts {
    rest.push(Stretch { from, to: part.from })
    from = part.to
  }

  rest.push(Stretch { from, to: @to })
  rest.filter(stretch => stretch.length() > 1.0)
}

pub type Track {
  level: F64,  // On an arc this is the radius, which is negative for a lower arc.
  is_arc: Bool,
  pub readonly extent: Stretch,
  pub readonly home: F64,  // The text is set as near to this position as it can be.
}

pub fn Track.of(guide: Guide) -> Track {
  is_arc = guide.is_arc()
  level = F64(guide.level())
  end = if is_arc { steepest.to_radians() * level.abs() } else { F64.infinity() }
  home = position_of(guide.middle(), level, is_arc).clamp(-end, end)
  half = F64(guide.length) / 2.0
  extent = Stretch { from: max(home - half, -end), to: min(home + half, end) }
  Track { level, is_arc, extent, home }
}

fn position_of(point: Vector, level: F64, is_arc: Bool) -> F64 {
  if is_arc { point.x.atan2(point.y * level.sign()) * level.abs() } else { point.x }
}

// The position that's level with a point, even if that's past the end of the guide.
pub fn Track.position_of(self, point: Vector) -> F64 { position_of(point, @level, @is_arc) }

// How far along it is from one point to another. On an arc, that's the short way round.
pub fn Track.travel(self, from: Vector, to: Vector) -> F64 {
  distance = @position_of(to) - @position_of(from)
  half_turn = pi * (@radius() else return distance)
  (distance + half_turn).floor_mod(2.0 * half_turn) - half_turn
}

pub fn Track.radius(self) -> F64? {
  if @is_arc { @level.abs() } else { none }
}

// The way that a letter's head points. That's outward on an upper arc, and inward on a lower one.
pub fn Track.up(self, position: F64) -> Vector {
  Vector.toward(if @is_arc { (position / @level).to_degrees() } else { 0.0 })
}

// The point that's `lift` above the guide, as a reader sees it.
pub fn Track.point(self, position: F64, lift: F64 = 0.0) -> Vector {
  if @is_arc {
    @up(position).times(@level + lift)
  } else {
    Vector { x: position, y: @level + lift }
  }
}

// How far a point is above the guide, as a reader sees it.
pub fn Track.lift_of(self, point: Vector) -> F64 { point.dot(@up(@position_of(point))) - @level }

pub fn Track.distance_to(self, point: Vector) -> F64 {
  @point(@position_of(point).clamp(@extent.from, @extent.to)).minus(point).length()
}
