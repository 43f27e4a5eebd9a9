fn outline(corners: [(Coordinate, Coordinate)]) -> Outline {
  corners.map(((x, y)) => Point { x, y })
}

test "an outline may be concave, run either way, and have a corner in a straight side" {
  expect is_simple(outline([(0, 0), (9, 0), (0, 9)]))
  expect is_simple(outline([(0, 0), (0, 9), (9, 9), (9, 0), (5, 0)]))
  expect is_simple(outline([(0, 0), (9, 0), (2, 2), (0, 9)]))

  far = max_coordinate
  expect is_simple(outline([(-far, -far), (far, -far), (far, far), (-far, far)]))
}

test "an outline can't be flat, cross itself, double back or repeat a corner" {
  expect not is_simple(outline([(0, 0), (3, 3), (9, 9)]))
  expect not is_simple(outline([(0, 0), (9, 0), (0, 9), (9, 9)]))
  expect not is_simple(outline([(0, 0), (9, 0), (5, 0), (5, 9)]))
  expect not is_simple(outline([(0, 0), (9, 0), (0, 9), (0, 0)]))
}
