import random

fn outline(corners: [(Coordinate, Coordinate)]) -> Outline {
  corners.map(((x, y)) => Point { x, y })
}

test "an outline may be concave, run either way, and have a corner in a straight side" {
  expect is_simple(outline([(0, 0), (9, 0), (0, 9)]))
  expect is_simple(outline([(0, 0), (0, 9), (9, 9), (9, 0), (5, 0)]))
  expect is_simple(outline([(0, 0), (9, 0), (2, 2), (0, 9)]))

  far = max_coordinate
  expect is_simple(outline([(-far, -far), (far, -far), (far, far), (-far, far)]))
}

test "an outline can't be flat, cross itself, double back or repeat a corner" {
  expect not is_simple(outline([(0, 0), (3, 3), (9, 9)]))
  expect not is_simple(outline([(0, 0), (9, 0), (0, 9), (9, 9)]))
  expect not is_simple(outline([(0, 0), (9, 0), (5, 0), (5, 9)]))
  expect not is_simple(outline([(0, 0), (9, 0), (0, 9), (0, 0)]))
}

// Between corners from 0 to 2, edges only meet a whole number of 120ths of the way along them.
fn is_walked_without_repeats(corners: Outline) -> Bool {
  var visited = Set<(Int, Int)>()
  for i, from in corners {
    to = corners[(i + 1) % corners.size]
    for step in 0..120 {
      place = (120 * from.x + step * (to.x - from.x), 120 * from.y + step * (to.y - from.y))
      if not visited.add(place) { return false }
    }
  }

  true
}

test "an outline is accepted exactly when a walk around it passes no place twice" (seed: u64) {
  var rng = random.new(seed)
  for _ in 0..50 {
    count = 3 + rng.below(4)
    corners: Outline = List.filled_by(count, _ => Point { x: rng.below(3), y: rng.below(3) })
    expect is_simple(corners) == is_walked_without_repeats(corners)
  }
}
