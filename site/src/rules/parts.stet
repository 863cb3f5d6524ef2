// Adding, finding and removing the protected areas and the guides of a job.
import ./back { Area, AreaKind }
import ./geometry { Point }
import ./guide { Arc, Guide }
import ./holds
import ./job { Job }
import ./room { survey }
import ./vector { Vector, whole }

pub type Part = area(id: Int) | guide(id: Int)

// The search grows with each guide, and a coin has no room for more lines than this.
pub const most_guides = 8

pub table GuideKind | label: Str {
  upper             | "Upper arc"
  lower             | "Lower arc"
  straight          | "Straight"
}

pub fn remove(edit job: Job, part: Part) {
  match part {
    :area(id) => job.back.areas.retain(area => area.id != id)
    :guide(id) => {
      job.guides.retain(guide => guide.id != id)
      holds.release(edit job, id)
    }
  }
}

fn next_area_id(job: Job) -> Int { (job.back.areas.map(area => area.id).max() else 0) + 1 }

// A window starts in the middle, and anything else wherever it's furthest from the other areas.
pub fn add_area(edit job: Job, kind: AreaKind) -> Part {
  radius = F64(job.back.face_radius() - 2000)
  spots = List.filled_by(24, i => Vector.toward(180.0 + 15.0 * F64(i), radius).rounded())
  centre = spots.min_by(spot => -distance_to_areas(job, spot)) else panic("there are 24")
  area = Area { id: next_area_id(job), kind, centre, width: 2000 }
  job.back.areas.push(match kind {
    :window => Area { ..area, centre: Point { x: 0, y: 0 }, width: job.back.diameter / 2000 * 800 }
    :screw => area
    :serial => Area { ..area, shape: :curved, ends: :square }
    :marking => Area { ..area, width: 3000 }
  })

  :area(area.id)
}

// This is in whole tenths of a millimetre, so that rounding doesn't break ties.
fn distance_to_areas(job: Job, point: Point) -> Int {
  distances = job.back.areas.map(area => Vector.of(area.centre).minus(Vector.of(point)).length())
  whole((distances.min() else 0.0) / 100.0)
}

// Copies an area round the back, so that there are `count` evenly spaced. A place that has one
// already doesn't get another.
pub fn repeat_round(edit job: Job, id: Int, count: Int) {
  original = copy job.area(id) else return
  from = Vector.of(original.centre)
  for i in 1..count {
    to = Vector.toward(from.bearing() + 360.0 * F64(i) / F64(count), min(from.length(), 30_000.0))
    is_taken = job.back.areas.any(area => {
      area.kind == original.kind and Vector.of(area.centre).minus(to).length() < 200.0
    })

    if not is_taken {
      job.back.areas.push(Area { ..original, id: next_area_id(job), centre: to.rounded() })
    }
  }
}

// The new guide goes wherever it leaves the most free length on all the guides together.
pub fn add_guide(edit job: Job, kind: GuideKind) -> Part? {
  if job.guides.size >= most_guides { return none }
  id = (job.guides.map(guide => guide.id).max() else 0) + 1
  job.guides.push(try places_for(job, kind, id).min_by(guide => -free_length_with(job, guide)))
  Part.guide(id)
}

fn places_for(job: Job, kind: GuideKind, id: Int) -> List<Guide> {
  var places = List<Guide>()
  for distance in 0..=max(job.back.face_radius(), 3000) by 500 {
    if kind == :straight {
      length = job.back.diameter / 1000 * 600
      for y in [distance, -distance] {
        places.push(Guide { id, course: :straight(Point { x: 0, y }), length })
      }
    } else if distance >= 3000 {
      arc = Arc { radius: distance, bearing: if kind == :upper { 0 } else { 180 } }
      places.push(Guide { id, course: :arc(arc), length: distance * 12 / 5 })
    }
  }

  places
}

// This is in whole millimetres, for letters of an ordinary size.
fn free_length_with(job: Job, guide: Guide) -> Int {
  stretches =
    survey(job.back, job.guides + [guide], job.limits).flat_map(room => room.stretches(1300.0))
  whole(stretches.sum(stretch => stretch.length()) / 1000.0)
}
