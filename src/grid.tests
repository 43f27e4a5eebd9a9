import random
import ./ground { Coordinate }

fn outline(corners: [(Coordinate, Coordinate)]) -> Outline {
  corners.map(((x, y)) => Point { x, y })
}

fn rectangle(west: Coordinate, south: Coordinate, east: Coordinate, north: Coordinate) -> Outline {
  outline([(west, south), (east, south), (east, north), (west, north)])
}

fn numbers(spans: [Span]) -> List<Int> {
  spans.flat_map(span => List.filled_by(span.end - span.start, i => span.start + i))
}

// Four columns and three rows.
const small = Grid { origin: Point { x: -10, y: -10 }, cell_size: 10, columns: 4, rows: 3 }

test "a grid is rounded up to whole cells, within its limits" {
  expect around(rectangle(-10, -10, 21, 20), 10) == small
  expect around(rectangle(0, 0, 1_000, 1_000), 1) is not none
  expect around(rectangle(0, 0, 1_000, 1_001), 1) is none
  expect around(rectangle(0, 0, 10_001, 1), 1) is none
}

test "a cell that's a centimeter short of being inside only overlaps" {
  expect numbers(small.cells(each(Fit.all), rectangle(0, 0, 20, 10))) == [5, 6]
  expect numbers(small.cells(:inside, rectangle(1, 0, 20, 10))) == [6]
  expect numbers(small.cells(:overlapping, rectangle(0, -1, 20, 10))) == [1, 2, 5, 6]
}

test "an outline may reach far beyond the grid, or miss it" {
  far = ground.max_coordinate
  expect small.cells(:inside, rectangle(-far, -far, far, far)) == [Span { start: 0, end: 12 }]
  expect numbers(small.cells(:inside, outline([(-far, -far), (far, far), (-far, far)])))
    == [4, 8, 9]
  expect small.cells(each(Fit.all), rectangle(30, 0, far, 10)) == []
  expect small.cells(each(Fit.all), rectangle(0, 20, 10, far)) == []
}

// The area of an outline that's within a cell, found by cutting off what's beyond each side.
fn area_within(corners: Outline, west: Int, south: Int, size: Int) -> F64 {
  var shape = corners.map(corner => (F64(corner.x - west), F64(corner.y - south)))
  for _ in 0..4 {
    var kept = List<(F64, F64)>()
    for i, a in shape {
      b = shape[(i + 1) % shape.size]
      if a.0 >= 0.0 { kept.push(a) }
      if (a.0 >= 0.0) != (b.0 >= 0.0) { kept.push((0.0, a.1 + (b.1 - a.1) * a.0 / (a.0 - b.0))) }
    }

    shape = kept.map(((x, y)) => (y, F64(size) - x))  // a quarter turn, for the next side
  }

  var doubled = 0.0
  for i, a in shape {
    b = shape[(i + 1) % shape.size]
    doubled += a.0 * b.1 - b.0 * a.1
  }

  doubled.abs() / 2.0
}

test "the cells agree with how much of each one the outline holds" (seed: u64) {
  var rng = random.new(seed)
  grid = Grid { origin: Point { x: -7, y: -5 }, cell_size: 3, columns: 5, rows: 4 }
  for _ in 0..20 {
    count = 3 + rng.below(5)
    shape: Outline =
      List.filled_by(count, _ => Point { x: rng.below(25) - 12, y: rng.below(25) - 12 })
    if not ground.is_simple(shape) { continue }

    var overlapping = List<Int>(), inside = List<Int>()
    for cell in 0..20 {
      area = area_within(shape, -7 + cell % 5 * 3, -5 + cell / 5 * 3, 3)
      if area > 1e-9 { overlapping.push(cell) }
      if area > 9.0 - 1e-9 { inside.push(cell) }
    }

    expect numbers(grid.cells(:overlapping, shape)) == overlapping
    expect numbers(grid.cells(:inside, shape)) == inside
  }
}
