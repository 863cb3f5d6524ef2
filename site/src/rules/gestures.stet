// What dragging and the arrow keys do to the areas and the guides of a job.
import ./back { Area, Place }
import ./guide { Arc, Bearing, Course, Guide }
import ./job { Job }
import ./parts { Part }
import ./track { Track }
import ./vector { Vector, whole }

// A part is gripped either by its body, to move it, or by a handle at its end, to resize it.
pub type Grip = body | handle

// Dragged measurements are multiples of this, so that they're easy to read out.
const grid = 50

// A part that's dragged this near to a centre line goes onto it.
const pull = 250.0

// Changes the job as if the pointer had been pressed at `from` and gone to `to`.
pub fn drag(edit job: Job, part: Part, grip: Grip, from: Vector, to: Vector) {
  bound = job.back.diameter / 2
  match part {
    :area(id) => if edit job.area(id) is some(area) {
      if grip == :handle {
        resize(edit area, handle_of(area).plus(to.minus(from)))
      } else {
        area.centre = snapped(Vector.of(area.centre).plus(to.minus(from)), bound)
      }
    }
    :guide(id) => if edit job.guide(id) is some(guide) {
      if grip == :handle {
        guide = stretched(guide, from, to)
      } else {
        guide.course = dragged(guide.course, from, to, bound)
      }
    }
  }
}

// An arc follows the pointer round the back, and in and out. So the same word stays under it.
fn dragged(course: Course, from: Vector, to: Vector, bound: Int) -> Course {
  match course {
    :straight(middle) => :straight(snapped(Vector.of(middle).plus(to.minus(from)), bound))
    :arc(arc) => {
      radius = on_grid(F64(arc.radius) + to.length() - from.length()).clamp(3000, bound)
      bearing = F64(arc.bearing) + to.bearing() - from.bearing()
      centred = (bearing / 180.0).round() * 180.0
      is_pulled = (bearing - centred).abs().to_radians() * F64(radius) < 2.0 * pull
      :arc(Arc { radius, bearing: whole(if is_pulled { centred } else { bearing }).floor_mod(360) })
    }
  }
}

// Both ends of a guide go in or out together, as far as the pointer has gone along it.
fn stretched(guide: Guide, from: Vector, to: Vector) -> Guide {
  track = Track.of(guide)
  (way, dot) = if track.position_of(from) < track.extent.middle() {
    (-1.0, track.extent.from)
  } else {
    (1.0, track.extent.to)
  }

  (travel, half) = (track.travel(from, to), F64(guide.length) / 2.0)
  is_cut_off = (dot - track.home).abs() < half - 1.0
  if guide.course is :arc(arc) and is_cut_off and way * travel < 0.0 {
    // Shortening it would only take off what doesn't show, so it turns to the middle of what does.
    bearing = middle_bearing(track, way, F64(arc.radius))
    turned = Guide { ..guide, course: :arc(Arc { ..arc, bearing }) }
    shortened = Guide { ..turned, length: guide_length(dot + travel - Track.of(turned).home) }

    // A move of less than a degree may be too small to follow.
    is_steady = shift_between(guide, shortened) <= travel.abs() + F64(grid)
    return if is_steady { shortened } else { guide }
  }

  Guide { ..guide, length: guide_length(half + way * travel) }
}

// The bearing of the middle of what shows of an arc. It's rounded away from the end that lies this
// `way`, so that the other end has less far to go, and never further.
fn middle_bearing(track: Track, way: F64, radius: F64) -> Bearing {
  degree = radius * 1.0.to_radians()
  position = way * ((way * track.extent.middle() + 1.0) / degree).floor() * degree
  whole(track.point(position).bearing()).floor_mod(360)
}

fn guide_length(half: F64) -> Int { on_grid(2.0 * half.abs()).clamp(3000, 95_000) }

// How far the end that moves most has gone.
fn shift_between(before: Guide, after: Guide) -> F64 {
  (was, now) = (Track.of(before).extent, Track.of(after).extent)
  max((now.from - was.from).abs(), (now.to - was.to).abs())
}

// Where an area's handle is: on the edge of a round one, and at the end of a bar's spine.
pub fn handle_of(area: Area) -> Vector {
  if area.shape == :round {
    return Vector.of(area.centre).plus(Vector.toward(45.0, F64(area.width) / 2.0))
  }

  area.spine().last() else panic("a spine has two ends")
}

fn resize(edit area: Area, handle: Vector) {
  centre = Vector.of(area.centre)
  offset = handle.minus(centre)
  match area.shape {
    :round => area.width = area_size(2.0 * offset.length())
    :straight => {
      area.length = area_size(2.0 * offset.length() + F64(area.overhang()))
      tilt = whole(offset.bearing()).floor_mod(180) - 90
      area.tilt = if tilt.abs() <= 2 { 0 } else { tilt }
    }
    :curved => {
      turn = (handle.bearing() - centre.bearing() + 180.0).floor_mod(360.0) - 180.0
      area.length =
        area_size(2.0 * turn.abs().to_radians() * centre.length() + F64(area.overhang()))
    }
  }
}

// Moves a part by a small step. An arc goes up or down by its radius, and sideways by turning.
pub fn nudge(edit job: Job, part: Part, step: Vector) {
  bound = job.back.diameter / 2
  match part {
    :area(id) => if edit job.area(id) is some(area) {
      area.centre = within(Vector.of(area.centre).plus(step), bound)
    }
    :guide(id) => if edit job.guide(id) is some(guide) {
      guide.course = match guide.course {
        :straight(middle) => :straight(within(Vector.of(middle).plus(step), bound))
        :arc(arc) => {
          way = if arc.is_lower() { -1 } else { 1 }
          radius = (arc.radius + way * whole(step.y)).clamp(3000, bound)
          :arc(Arc { radius, bearing: (arc.bearing + way * whole(step.x / 100.0)).floor_mod(360) })
        }
      }
    }
  }
}

fn on_grid(length: F64) -> Int { whole(length / F64(grid)) * grid }
fn area_size(length: F64) -> Int { on_grid(length).clamp(500, 60_000) }

fn snapped(point: Vector, bound: Int) -> Place {
  within(Vector { x: snapped_length(point.x), y: snapped_length(point.y) }, bound)
}

fn snapped_length(length: F64) -> F64 {
  if length.abs() < pull { 0.0 } else { F64(on_grid(length)) }
}

// A part can't be moved off the back, where it would be lost from sight.
fn within(point: Vector, bound: Int) -> Place {
  point.times(min(1.0, F64(bound) / max(point.length(), 1.0))).rounded()
}
