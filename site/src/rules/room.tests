import ./back { Area }
import ./geometry { Point }
import ./guide { Arc }

const plain = Back { diameter: 32_000 }

fn straight(id: Int, y: Int) -> Guide {
  Guide { id, course: :straight(Point { x: 0, y }), length: 40_000 }
}

fn with_screw(x: Int, y: Int) -> Back {
  Back { ..plain, areas: [Area { id: 1, kind: :screw, centre: Point { x, y }, width: 2000 }] }
}

// The first guide's stretches, in tenths of a millimetre.
fn free(back: Back, guides: [Guide], reach: F64) -> List<(Int, Int)> {
  stretches = survey(back, guides, Limits {})[0].stretches(reach)
  stretches.map(it => (whole(it.from / 100.0), whole(it.to / 100.0)))
}

// In these tests, the margin and the slack come to 0.445 mm.
test "a straight guide is free up to the rim, which tall letters meet sooner" {
  expect free(plain, [straight(1, 0)], 1000.0) == [(-145, 145)]
  expect free(plain, [straight(1, 10_000)], 1000.0) == [(-95, 95)]
  expect free(plain, [straight(1, -10_000)], 2000.0) == [(-82, 82)]
  expect free(plain, [straight(1, 14_000)], 1000.0) == []
}

test "a screw cuts a guide in two" {
  expect free(with_screw(3000, 0), [straight(1, 0)], 1000.0) == [(-145, 15), (45, 145)]
}

test "small letters can pass a screw that stops tall ones" {
  expect free(with_screw(0, -2500), [straight(1, 0)], 1000.0) == [(-145, 145)]
  expect free(with_screw(0, -2500), [straight(1, 0)], 1500.0) == [(-144, -11), (11, 144)]
}

test "a screw at 6 o'clock cuts a lower arc" {
  lower = Guide { id: 1, course: :arc(Arc { radius: 12_000, bearing: 180 }), length: 20_000 }
  expect free(with_screw(0, -12_000), [lower], 1000.0) == [(-100, -15), (15, 100)]
}

test "neighbouring guides share the space between them" {
  // Of the 3 mm between them, 0.55 is left empty.
  expect free(plain, [straight(1, 3000), straight(2, 0)], 1220.0).size == 1
  expect free(plain, [straight(1, 3000), straight(2, 0)], 1230.0) == []
  expect free(plain, [straight(1, 0), straight(2, 0)], 100.0) == []
}
