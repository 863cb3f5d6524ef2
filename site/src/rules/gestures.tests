import random { Rng }
import ./back { Ends }
import ./geometry { Point }
import ./random_jobs { any_guide_to_stretch }
import ./templates { Template }

fn at(x: F64, y: F64) -> Vector { Vector { x, y } }

// The solid back has an upper arc (1), straight guides (2, 3), a lower arc (4) and a serial (2).
fn after_drag(part: Part, grip: Grip, from: Vector, to: Vector) -> Job {
  var job = Template.solid.job()
  drag(edit job, part, grip, from, to)
  job
}

test "an arc turns and grows with the pointer, wherever it's gripped" {
  job = after_drag(:guide(1), :body, Vector.toward(340.0, 13_400.0), Vector.toward(10.0, 12_400.0))
  expect job.guide(1)?.course == Course.arc(Arc { radius: 12_000, bearing: 30 })
}

test "a part that comes near a centre line goes onto it" {
  arc = after_drag(:guide(4), :body, Vector.toward(180.0, 13_000.0), Vector.toward(182.0, 13_000.0))
  expect arc.guide(4)?.course == Course.arc(Arc { radius: 13_000, bearing: 180 })
  line = after_drag(:guide(2), :body, at(5000.0, 3000.0), at(5200.0, 4010.0))
  expect line.guide(2)?.course == Course.straight(Point { x: 0, y: 4200 })
}

test "a part stops at the edge of the back" {
  job = after_drag(:area(2), :body, at(0.0, -7000.0), at(0.0, -90_000.0))
  expect job.area(2)?.centre == Point { x: 0, y: -17_000 }
}

test "a bar's handle sets its length and its tilt" {
  // The handle is at the very end of a square bar, and at the middle of a round end.
  (ends, x, length) = each((Ends.square, 5000.0, 10_000), (Ends.round, 4100.0, 11_800))
  var job = Template.solid.job()
  job.back.areas[0].ends = ends
  expect handle_of(job.back.areas[0]).rounded() == at(x, -7000.0).rounded()
  drag(edit job, :area(2), :handle, at(x, -7000.0), at(3000.0, -11_000.0))
  expect job.area(2)?.length == length and job.area(2)?.tilt == 53
}

test "a handle that's pressed and not moved changes nothing" {
  var job = each(Template.display, Template.solid).job()
  before = copy job
  for area in before.back.areas {
    drag(edit job, :area(area.id), :handle, at(1.0, 2.0), at(1.0, 2.0))
  }

  expect job == before
}

// Presses up to 0.7 mm from one of a guide's dots, and moves this far along the guide.
fn after_pull(edit rng: Rng, guide: Guide, dot: F64, travel: F64) -> Guide {
  track = Track.of(guide)
  start = dot + 1400.0 * (rng.float() - 0.5)
  from = track.point(start, lift: 1400.0 * (rng.float() - 0.5))
  to = track.point(start + travel, lift: 4000.0 * (rng.float() - 0.5))
  var job = Job { ..Template.bare.job(), guides: [guide] }
  drag(edit job, :guide(1), :handle, from, to)
  job.guides[0]
}

test "neither end of any guide moves further than the pointer that drags its dot" {
  var rng = random.new(9)
  for _ in 0..20_000 {
    guide = any_guide_to_stretch(edit rng)
    before = Track.of(guide).extent
    travel = (rng.float() - 0.5) * [0.0, 1000.0, 6000.0, 60_000.0][rng.below(4)]
    moved = after_pull(edit rng, guide, [before.from, before.to][rng.below(2)], travel)
    after = Track.of(moved).extent
    expect moved.level() == guide.level()
    expect max((after.from - before.from).abs(), (after.to - before.to).abs())
      <= travel.abs() + 100.0
  }
}

test "a dot that's dragged inward follows the pointer, whether or not its arc is cut off" {
  var rng = random.new(10), checked = 0
  for _ in 0..20_000 {
    guide = any_guide_to_stretch(edit rng)
    track = Track.of(guide)
    (dot, way) = [(track.extent.from, 1.0), (track.extent.to, -1.0)][rng.below(2)]

    // A guide is at least 3 mm long, and a cut-off arc turns by whole degrees, of up to 0.52 mm.
    most = min(track.extent.length(), F64(guide.length)) / 2.0 - 1500.0
    if most < 550.0 { continue }
    travel = way * (550.0 + rng.float() * (most - 550.0))
    after = Track.of(after_pull(edit rng, guide, dot, travel)).extent
    expect (if way > 0.0 { after.from } else { after.to }).is_near(dot + travel, 15.0)
    checked += 1
  }

  expect checked > 15_000
}

test "the arrow keys move both arcs the way that they point" {
  var job = Template.solid.job()
  for id in [1, 4] { nudge(edit job, :guide(id), at(100.0, 100.0)) }
  expect job.guide(1)?.course == Course.arc(Arc { radius: 13_100, bearing: 1 })
  expect job.guide(4)?.course == Course.arc(Arc { radius: 12_900, bearing: 179 })
}

test "no gesture makes a measurement that's out of range" (
  area: Area,
  guide: Guide,
  grip: Grip,
  ends: [i16; 4],
) {
  var job = Job { ..Template.bare.job(), guides: [guide] }
  job.back.diameter = 60_000
  job.back.areas.push(area)
  (from, to) = (at(F64(ends[0]), F64(ends[1])), at(F64(ends[2]) * 9.0, F64(ends[3]) * 9.0))
  for part in [Part.area(area.id), Part.guide(guide.id)] {
    drag(edit job, part, grip, from, to)
    nudge(edit job, part, from)
  }
}
