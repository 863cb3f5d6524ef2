import ./helpers { arc, straight }

fn order(guides: [Guide]) -> List<Int> { in_usual_order(guides).map(guide => guide.id) }

test "the usual order of guides is from the outer upper arc to the outer lower one" {
  guides = [
    arc(1, 14_000, 180, 9000), straight(2, 0, 0, 9000), arc(3, 10_000, 0, 9000),
    arc(4, 10_000, 180, 9000), arc(5, 14_000, 60, 9000),
  ]
  expect order(guides) == [5, 3, 2, 4, 1]
}

test "the usual order of guides that are nearly level is from the left" {
  expect order([straight(1, 8000, 400, 9000), straight(2, -8000, 0, 9000)]) == [2, 1]
  expect order([straight(1, 8000, 1100, 9000), straight(2, -8000, 0, 9000)]) == [1, 2]
  expect order([arc(1, 14_000, 135, 9000), arc(2, 14_300, 225, 9000)]) == [2, 1]
}
