import ./guide { Arc, Bearing }

fn arc(bearing: Bearing) -> Track {
  Track.of(Guide { id: 1, course: :arc(Arc { radius: 10_000, bearing }), length: 10_000 })
}

fn place(track: Track, position: F64, lift: F64 = 0.0) -> (Int, Int) {
  point = track.point(position, lift: lift).rounded()
  (point.x, point.y)
}

test "an upper arc reads clockwise, with its heads outward" {
  expect place(arc(0), 0.0, lift: 500.0) == (0, 10_500)
  expect place(arc(0), 5236.0) == (5000, 8660)
}

test "a lower arc reads anticlockwise, with its heads inward" {
  expect place(arc(180), 0.0, lift: 500.0) == (0, -9500)
  expect place(arc(180), 5236.0) == (5000, -8660)
  expect arc(180).lift_of(Vector { x: 0.0, y: -9500.0 }) == 500.0
  expect place(arc(210), arc(210).home) == (-5000, -8660)
}

test "no part of any guide has its letters hanging" (guide: Guide) {
  track = Track.of(guide)
  expect track.extent.from <= track.home <= track.extent.to
  expect track.up(track.extent.from).y > 0.08 and track.up(track.extent.to).y > 0.08
}
