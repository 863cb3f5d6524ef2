import random
import ./back { Area }
import ./guide { Arc }
import ./helpers { arc, distance_from, rooms_for, straight, with_screw }
import ./job { Job }
import ./random_jobs { any_job }

const plain = Back { diameter: 32_000 }
const across = straight(1, 0, 0, 40_000)

// The first guide's stretches, in tenths of a millimetre.
fn free(back: Back, guides: [Guide], reach: F64) -> List<(Int, Int)> {
  stretches = survey(back, guides, Limits {})[0].stretches(reach)
  stretches.map(it => (whole(it.from / 100.0), whole(it.to / 100.0)))
}

// In these tests, the margin and the slack come to 0.445 mm.
test "a straight guide is free up to the rim, which tall letters meet sooner" {
  expect free(plain, [across], 1000.0) == [(-145, 145)]
  expect free(plain, [straight(1, 0, 10_000, 40_000)], 1000.0) == [(-95, 95)]
  expect free(plain, [straight(1, 0, -10_000, 40_000)], 2000.0) == [(-82, 82)]
  expect free(plain, [straight(1, 0, 14_000, 40_000)], 1000.0) == []
}

test "there's room for the tallest line that can be asked for" {
  // With an accent and a tail, a line of 6 mm capitals reaches 4.9 mm on each side.
  expect free(Back { diameter: 60_000 }, [across], 4900.0) == [(-200, 200)]
}

test "a screw cuts a guide in two" {
  expect free(with_screw(plain, 3000, 0), [across], 1000.0) == [(-145, 15), (45, 145)]
}

test "small letters can pass a screw that stops tall ones" {
  expect free(with_screw(plain, 0, -2500), [across], 1000.0) == [(-145, 145)]
  expect free(with_screw(plain, 0, -2500), [across], 1500.0) == [(-144, -11), (11, 144)]
}

test "a screw at 6 o'clock cuts a lower arc" {
  lower = arc(1, 12_000, 180, 20_000)
  expect free(with_screw(plain, 0, -12_000), [lower], 1000.0) == [(-100, -15), (15, 100)]
}

test "neighbouring guides share the space between them" {
  // Of the 3 mm between them, 0.55 is left empty.
  expect free(plain, [straight(1, 0, 3000, 40_000), straight(2, 0, 0, 40_000)], 1220.0).size == 1
  expect free(plain, [straight(1, 0, 3000, 40_000), straight(2, 0, 0, 40_000)], 1230.0) == []
  expect free(plain, [across, straight(2, 0, 0, 40_000)], 100.0) == []
}

// Points along a guide, at most 0.05 mm apart.
fn points_along(guide: Guide) -> List<Vector> {
  (track, extent) = (Track.of(guide), Track.of(guide).extent)
  List.filled_by(2001, i => track.point(extent.from + extent.length() * F64(i) / 2000.0))
}

// How much room is left at one position on a guide, by letters that reach this far on each side.
// It's negative if they're too close to something.
fn room_to_spare(job: Job, track: Track, position: F64, reach: F64, neighbours: [Vector]) -> F64 {
  margin = F64(job.limits.clearance) + F64(job.limits.cut_width) / 2.0
  var least = F64.infinity()
  for step in -50..=50 {
    point = track.point(position, lift: reach * F64(step) / 50.0)
    least = min(least, F64(job.back.diameter) / 2.0 - F64(job.back.rim) - point.length() - margin)
    for area in job.back.areas { least = min(least, distance_from(area, point) - margin) }
  }

  middle = track.point(position)
  for point in neighbours {
    shared = point.minus(middle).length() - F64(job.limits.clearance + job.limits.cut_width)
    least = min(least, shared / 2.0 - reach)
  }

  least
}

test "a stretch is free only where there's room, and wherever there's 0.25 mm to spare" {
  set_time_limit(120s)
  var rng = random.new(7), free_count = 0, blocked_count = 0
  for _ in 0..200 {
    job = any_job(edit rng)
    for room in rooms_for(job) {
      (track, extent) = (room.track, room.track.extent)
      neighbours = job.guides.filter(other => other != room.guide).flat_map(points_along)
      for _ in 0..10 {
        position = extent.from + extent.length() * rng.float()
        reach = 100.0 + rng.float() * min(0.3 * (track.radius() else 20_000.0) - 120.0, 3000.0)
        spare = room_to_spare(job, track, position, reach, neighbours)
        if room.stretches(reach).any(stretch => stretch.from <= position <= stretch.to) {
          expect spare > 0.0
          free_count += 1
        } else {
          expect spare < 250.0
          blocked_count += 1
        }
      }
    }
  }

  expect free_count > 1000 and blocked_count > 1000
}
