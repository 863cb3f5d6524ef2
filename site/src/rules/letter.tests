import ./alphabet { is_letter_or_digit, is_small_letter }
import ./outlines { outlines }

const origin = Vector { x: 0.0, y: 0.0 }

fn corners(letter: Letter) -> List<(Int, Int)> { letter.points().map(point => (point.x, point.y)) }

test "an L has its stem on the left and its bar at the foot" {
  // Its glyph is 72 units wide, with the stem at 13 and the end of the bar at 65.
  letter = Letter("L", 997, Vector { x: 5000.0, y: -9000.0 }, Vector.toward(0.0))
  expect corners(letter) == [(4770, -8000), (4770, -9000), (5290, -9000)]
  expect letter.cuts().map(cut => (cut.from.y, cut.to.x)) == [(-8000, 4770), (-9000, 5290)]
}

test "a turned letter isn't mirrored" {
  letter = Letter("L", 997, origin, Vector.toward(90.0))
  expect corners(letter) == [(1000, 230), (0, 230), (0, -290)]
  expect letter.turn() == 90.0
}

test "a raised letter is two thirds of the size, and a third of the capitals higher" {
  // The h's glyph is 80 units wide, with the stem at 13.
  letter = Letter("h", 3000, Vector { x: 5000.0, y: -9000.0 }, Vector.toward(0.0), is_raised: true)
  expect corners(letter)[..2] == [(4459, -5997), (4459, -8000)] and letter.size == 2000
  expect (letter.foot.y, letter.own_foot.y, letter.own_foot.x) == (-9000, -8000, 5000)
}

test "a turned letter is raised toward its own head" {
  letter = Letter("h", 3000, origin, Vector.toward(90.0), is_raised: true)
  expect corners(letter)[..2] == [(3003, 541), (1000, 541)]
  expect (letter.own_foot.x, letter.own_foot.y) == (1000, 0)
}

test "a line is just tall enough for its raised letters" {
  for own_size in 1..=9000 {
    expect raised_size(size_to_raise(own_size)) >= own_size
    expect raised_size(size_to_raise(own_size) - 1) < own_size
  }
}

test "a small letter is measured by its own height" {
  letter = Letter("o", 1000, origin, Vector.toward(30.0))
  expect letter.is_at_least(700) and not letter.is_at_least(705)
}

test "rounding never shortens a letter" (extra: u8, degrees: i8, x: i16) {
  size = 300 + 20 * Int(extra)
  for (character, _) in outlines {
    if not is_letter_or_digit(character) { continue }
    letter =
      Letter(character, size, Vector { x: F64(x) / 3.0, y: 0.5 }, Vector.toward(F64(degrees)))
    expect letter.is_at_least(if is_small_letter(character) { size * 7 / 10 } else { size })
  }
}

test "rounding never shortens a raised letter" (extra: u8, degrees: i8, x: i16) {
  (size, foot) = (300 + 20 * Int(extra), Vector { x: F64(x) / 3.0, y: 0.5 })
  for character in ["s", "t", "n", "d", "r", "h"] {
    letter = Letter(character, size, foot, Vector.toward(F64(degrees)), is_raised: true)
    expect letter.is_at_least(size * 2 * 7 / 30)
  }
}
