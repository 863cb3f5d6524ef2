import ./back { Back }
import ./templates { Template }

fn empty() -> Job { Job { back: Back { diameter: 32_000 } } }

fn centres(job: Job) -> List<(Int, Int)> { job.back.areas.map(it => (it.centre.x, it.centre.y)) }

test "new areas don't land on each other" {
  var job = empty()
  expect add_area(edit job, :serial) == Part.area(1) and add_area(edit job, :screw) == Part.area(2)
  _ = add_area(edit job, :window)
  expect centres(job) == [(0, -13_000), (0, 13_000), (0, 0)]
}

test "every bar on a template, or that's added to one, is square" {
  var job = each(Template.all).job()
  for kind in AreaKind.all { _ = add_area(edit job, kind) }
  for area in job.back.areas { expect area.has_corners() == (area.kind == :serial) }
}

test "repeating a screw twice makes no second set" {
  var job = empty()
  _ = add_area(edit job, :screw)
  repeat_round(edit job, 1, 4)
  repeat_round(edit job, 3, 4)
  expect centres(job) == [(0, -13_000), (-13_000, 0), (0, 13_000), (13_000, 0)]
  expect job.back.areas.map(area => area.id) == [1, 2, 3, 4]
}

test "a new guide finds room of its own" {
  var job = empty()
  for kind in [GuideKind.upper, GuideKind.upper, GuideKind.lower, GuideKind.straight] {
    _ = add_guide(edit job, kind)
  }

  expect job.guides.map(guide => guide.level()) == [13_000, 9500, -13_000, 0]
}

test "removing an area leaves the guide that has the same id" {
  var job = empty()
  _ = add_guide(edit job, :straight)
  screw = add_area(edit job, :screw)
  remove(edit job, screw)
  expect job.back.areas.is_empty() and job.guide(1) is not none
}

test "anything can be added to the smallest and the largest back" {
  var job = Job { back: Back { diameter: each(15_000, 60_000), rim: each(0, 5000) } }
  for kind in AreaKind.all { _ = add_area(edit job, kind) }
  for i in 0..most_guides { expect add_guide(edit job, GuideKind.all[i % 3]) is not none }
  expect add_guide(edit job, :straight) is none
}
