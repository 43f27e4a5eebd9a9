import ./sketches { Needed, Sketch, coverage_of, views_of }

fn shot(
  viewpoint: Viewpoint,
  availability: Availability = :verified,
  sharpness: Sharpness = 51,
) -> Shot {
  footprint = [Span { start: 0, end: 1 }]
  Shot { availability, listed_files: 1, size: 1, sharpness, viewpoint, footprint }
}

// The state of a survey's only cell, which needs two viewpoints and a score above 50.
fn state_with(shots: [Shot]) -> CellState {
  area = [Span { start: 0, end: 1 }]
  Coverage { cell_count: 1, area, views: 2, sharpness_limit: 50, shots }.assess()[0]
}

test "only verified photos above the sharpness limit count" {
  expect state_with([shot(1), shot(2)]) == :covered
  expect state_with([shot(1), shot(2, :pending)]) == :waiting
  expect state_with([shot(1), shot(2, :gone)]) == :hole
  expect state_with([shot(1), shot(2, each(:verified, :pending), sharpness: 50)]) == :hole
  expect state_with([]) == :hole
}

test "a second photo from a viewpoint can stand in for the first, but doesn't add to it" {
  expect state_with([shot(1), shot(1, each(:verified, :pending))]) == :hole
  expect state_with([shot(1, :gone), shot(2), shot(1)]) == :covered
}

test "each cell's state agrees with a plain count" (
  area: [Bool; 6],
  views: Needed,
  sketches: List<Sketch>,
) {
  for cell, state in coverage_of(area, views, sketches).assess() {
    expect (state is :outside) == not area[cell]
    expect (state is :covered) == (area[cell] and views_of(cell, sketches, [:verified]) >= views)
    expect (state is :hole)
      == (area[cell] and views_of(cell, sketches, [:verified, :pending]) < views)
  }
}
