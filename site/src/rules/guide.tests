import ./geometry { Point }

fn arc(id: Int, radius: Radius, bearing: Bearing) -> Guide {
  Guide { id, course: :arc(Arc { radius, bearing }), length: 9000 }
}

fn straight(id: Int, x: Int, y: Int) -> Guide {
  Guide { id, course: :straight(Point { x, y }), length: 9000 }
}

fn order(guides: [Guide]) -> List<Int> { in_reading_order(guides).map(guide => guide.id) }

test "guides are read from the outer upper arc to the outer lower one" {
  guides = [
    arc(1, 14_000, 180), straight(2, 0, 0), arc(3, 10_000, 0), arc(4, 10_000, 180),
    arc(5, 14_000, 60),
  ]
  expect order(guides) == [5, 3, 2, 4, 1]
}

test "guides that are nearly level are read from the left" {
  expect order([straight(1, 8000, 400), straight(2, -8000, 0)]) == [2, 1]
  expect order([straight(1, 8000, 1100), straight(2, -8000, 0)]) == [1, 2]
  expect order([arc(1, 14_000, 135), arc(2, 14_300, 225)]) == [2, 1]
}
