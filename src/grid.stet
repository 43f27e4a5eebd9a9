// Divides a survey's area into square cells, and finds the cells that an outline covers.
part proofs/grid

import ./ground { Edge, Outline, Point, Square }
import ./surveys { CellSize, Requirements }

pub const max_cells = 1_000_000
const max_side = 10_000

// Cells are numbered from the southwest corner, a row at a time.
pub type CellNumber = Int where 0 <= it <= max_cells

// The cells from `start` up to but not including `end`.
pub data Span { start: CellNumber, end: CellNumber } where start < end

pub spec fn has_cell(spans: [Span], cell: Int) -> Bool {
  any span in spans { span.start <= cell < span.end }
}

pub type Side = Int where 1 <= it <= max_side

pub data Grid { origin: Point, cell_size: CellSize, columns: Side, rows: Side }
  where columns * rows <= max_cells

// Returns the smallest grid that holds `area`, or none if that has too many cells.
pub fn around(area: Outline, cell_size: CellSize) -> Grid? {
  // **No ground is left out.** All of the area is on the grid.
  claim if result is some(layout) {
    layout.cell_size == cell_size and every corner in area { layout.holds(corner) }
  }

  (low, high) = bounds(area)
  columns = try Side.of((high.x - low.x).ceil_div(cell_size))
  rows = try Side.of((high.y - low.y).ceil_div(cell_size))
  if columns * rows > max_cells { return none }
  Grid { origin: low, cell_size, columns, rows }
}

pub spec fn Grid.holds(self, point: Point) -> Bool {
  @origin.x <= point.x <= @origin.x + @columns * @cell_size
    and @origin.y <= point.y <= @origin.y + @rows * @cell_size
}

// Returns the grid of a survey that has been accepted.
pub fn of(requirements: Requirements) -> Grid {
  claim result.cell_size == requirements.cell_size
  claim every corner in requirements.area { result.holds(corner) }

  around(requirements.area, requirements.cell_size) else panic("a saved survey has a grid")
}

// Returns the southwest and northeast corners of the box around an outline.
fn bounds(outline: Outline) -> (Point, Point) {
  claim every corner in outline {
    result.0.x <= corner.x <= result.1.x and result.0.y <= corner.y <= result.1.y
  }

  var low = outline[0], high = outline[0]
  for corner in outline {
    low = Point { x: min(low.x, corner.x), y: min(low.y, corner.y) }
    high = Point { x: max(high.x, corner.x), y: max(high.y, corner.y) }
  }

  (low, high)
}

pub fn Grid.cell_count(self) -> CellNumber { @columns * @rows }

// A survey needs every cell that has any of its area, and a photo counts only for the cells that it
// shows whole. So rounding to cells never hides a hole.
pub type Fit = overlapping | inside

pub spec fn Grid.square(self, column: Int, row: Int) -> Square {
  (west, south) = (@origin.x + column * @cell_size, @origin.y + row * @cell_size)
  Square { west, south, east: west + @cell_size, north: south + @cell_size }
}

pub spec fn Grid.square_of(self, cell: Int) -> Square { @square(cell % @columns, cell / @columns) }

pub spec fn fits(fit: Fit, sides: [Edge], square: Square) -> Bool {
  match fit {
    :overlapping => ground.holds_some_of(sides, square)
    :inside => ground.holds_all_of(sides, square)
  }
}

// Returns the cells that overlap a simple outline, or are inside it. The spans are in order, and
// don't touch each other.
pub fn Grid.cells(self, fit: Fit, outline: Outline) -> List<Span> {
  // **Cells.** They're exactly those that the outline holds some of, or all of.
  claim every cell in 0..@columns * @rows {
    has_cell(result, cell) == fits(fit, ground.edges(outline), @square_of(cell))
  }

  claim are_apart(result) and every span in result { span.end <= @columns * @rows }

  (low, high) = bounds(outline)
  first_row = max((low.y - @origin.y).floor_div(@cell_size), 0)
  end_row = min((high.y - @origin.y).ceil_div(@cell_size), @rows)
  edges = ground.edges(outline)
  prove every edge in edges {
    low.y <= edge.from.y <= high.y and low.y <= edge.to.y <= high.y
  }

  prove every cell in 0..first_row * @columns { not fits(fit, edges, @square_of(cell)) } by {
    prove cell / @columns < first_row
    prove @square_of(cell).north <= low.y
  }

  var spans = List<Span>()
  for row in first_row..end_row {
    invariant are_apart(spans) and every span in spans { span.end <= min(row, @rows) * @columns }
    invariant every cell in 0..min(row, @rows) * @columns {
      has_cell(spans, cell) == fits(fit, edges, @square_of(cell))
    }

    proof outline_is_closed(edges, @square(0, row).south, edges.size)
    spec before = spans
    crossings = @crossings(edges, row)
    @add_row(edit spans, fit, row, crossings)
    prove every cell in row * @columns..(row + 1) * @columns {
      has_cell(spans, cell) == fits(fit, edges, @square_of(cell))
    } by {
      prove cell / @columns == row and cell % @columns == cell - row * @columns
    }
  }

  prove every cell in max(end_row, 0) * @columns..@columns * @rows {
    not fits(fit, edges, @square_of(cell))
  } by {
    prove cell / @columns >= end_row
    prove @square_of(cell).south >= high.y
  }

  spans
}

pub spec fn are_apart(spans: [Span]) -> Bool {
  every i in 1..spans.size { spans[i - 1].end < spans[i].start }
}

// Returns where the edges cross a row, from west to east.
fn Grid.crossings(self, edges: [Edge], row: Int) -> List<Crossing> {
  claim are_in_order(result) and @are_crossings_of(edges, row, result)

  var crossings = List<Crossing>()
  for at, edge in edges {
    invariant @are_crossings_of(edges[..at], row, crossings)

    if @crossing(edge, row) is some(crossing) { crossings.push(crossing) }
  }

  crossings.sort_by(crossing => crossing.from)
  crossings
}

// Adds the cells of one row that fit.
fn Grid.add_row(self, edit spans: List<Span>, fit: Fit, row: Int, crossings: [Crossing]) {
  spec first = row * @columns
  proved require 0 <= row < @rows and are_in_order(crossings)
  proved require crossings.count(crossing => crossing.changes_side) % 2 == 0
  proved require are_apart(spans) and every span in spans { span.end <= first }
  claim are_apart(spans) and every span in spans { span.end <= first + @columns }
  claim every cell in 0..first { has_cell(spans, cell) == has_cell(old spans, cell) }
  claim every cell in first..first + @columns {
    has_cell(spans, cell) == is_wanted(fit, crossings, cell - first)
  }

  // Between two crossings, the cells are either all inside the outline or all outside it.
  var reached = 0, is_inside = false
  for at, crossing in crossings {
    invariant reached >= 0 and every earlier in crossings[..at] { earlier.to <= reached }
    invariant is_inside == (crossings[..at].count(earlier => earlier.changes_side) % 2 == 1)
    invariant are_apart(spans)
      and every span in spans { span.end <= first + min(reached, @columns) }
    invariant every span in spans {
      span.start <= first or (at > 0 and span.start <= first + crossings[at - 1].from)
    }

    invariant every cell in first..first + min(reached, @columns) {
      has_cell(spans, cell) == is_wanted(fit, crossings, cell - first)
    }

    prove every column in reached..crossing.from {
      is_wanted(fit, crossings, column) == is_inside
    } by {
      gap_is_on_one_side(fit, crossings, at, column)
    }

    if is_inside { @add_columns(edit spans, row, reached, crossing.from) }
    if fit is :overlapping { @add_columns(edit spans, row, crossing.from, crossing.to) }
    reached = max(reached, crossing.to)
    is_inside = is_inside != crossing.changes_side
  }

  // An outline is closed, so the ground after the last crossing is outside it.
  prove every column in reached..@columns { not is_wanted(fit, crossings, column) } by {
    // No edge passes through this last gap, so all of it is on one side.
    gap_is_on_one_side(fit, crossings, crossings.size, column)
  }
}

// The columns in which an edge passes through the inside of a row's cells, which may be off the
// grid. `changes_side` says whether it crosses a line just above the bottom of the row.
data Crossing { from: Int, to: Int, changes_side: Bool }

fn Grid.crossing(self, edge: Edge, row: Int) -> Crossing? {
  claim (result?.changes_side == true) == spans_level(edge, @square(0, row).south)
  claim if result is some(crossing) { crossing.from <= crossing.to }
  claim every column in 0..@columns {
    edge.cuts(@square(column, row))
      == (result is some(crossing) and crossing.from <= column < crossing.to)
  }

  claim every column in 0..@columns {
    edge.cuts(@square(column, row))
      or edge.is_west_of(@square(column, row))
        == (result is some(crossing) and crossing.changes_side and crossing.to <= column)
  }

  bottom = @origin.y + row * @cell_size
  top = bottom + @cell_size
  (low, high) = if edge.from.y <= edge.to.y { (edge.from, edge.to) } else { (edge.to, edge.from) }
  if high.y <= bottom or low.y >= top { return none }

  enters = if low.y < bottom { x_at(low, high, bottom) } else { (low.x, low.x) }
  leaves = if high.y > top { x_at(low, high, top) } else { (high.x, high.x) }

  // Rounding to centimeters, and then to columns, doesn't change which squares the edge cuts.
  spec reach = (min(enters.0, leaves.0), max(enters.1, leaves.1))
  prove every column in 0..@columns { is_reach_of(edge, @square(column, row), reach) } by {
    rounding_keeps_the_reach(edge, @square(column, row), enters, leaves)
  }

  prove every column in 0..@columns {
    (reach.0 < @square(column, row).east) == ((reach.0 - @origin.x).floor_div(@cell_size) <= column)
      and (reach.1 > @square(column, row).west)
        == ((reach.1 - @origin.x).ceil_div(@cell_size) > column)
  } by {
    // The west end is rounded down.
    columns_are_rounded(reach.0 - @origin.x, @cell_size, column)

    // The east end is rounded up.
    columns_are_rounded(reach.1 - @origin.x, @cell_size, column)
  }

  Crossing {
    from: (min(enters.0, leaves.0) - @origin.x).floor_div(@cell_size),
    to: (max(enters.1, leaves.1) - @origin.x).ceil_div(@cell_size),
    changes_side: low.y <= bottom,
  }
}

// Returns where the edge from `low` to `high` is at `y`, rounded down and rounded up.
fn x_at(low: Point, high: Point, y: Int) -> (Int, Int) {
  require low.y < y < high.y
  claim is_rounded(Edge { from: low, to: high }, y, result) and result.0 <= result.1

  run = (high.x - low.x) * (y - low.y)
  rise = high.y - low.y
  (low.x + run.floor_div(rise), low.x + run.ceil_div(rise))
}

// Adds those of a row's columns that are on the grid.
fn Grid.add_columns(self, edit spans: List<Span>, row: Int, from: Int, to: Int) {
  spec first = row * @columns
  proved require are_apart(spans)
  proved require from >= to or every span in spans { span.start <= first + max(from, 0) }
  claim are_apart(spans)
  claim every cell: Int {
    has_cell(spans, cell)
      == (has_cell(old spans, cell) or max(from, 0) <= cell - first < min(to, @columns))
  }

  claim every span in spans {
    (any earlier in old spans { span.start == earlier.start })
      or (from < to and span.start == first + max(from, 0))
  }

  claim every span in spans {
    (any earlier in old spans { span.end == earlier.end })
      or (from < to and span.end == first + min(to, @columns))
  }

  start = row * @columns + max(from, 0)
  end = row * @columns + min(to, @columns)
  if start >= end { return }
  if spans.last() is some(last) and start <= last.end {
    spans[spans.size - 1] = Span { start: last.start, end: max(last.end, end) }
  } else {
    spans.push(Span { start, end })
  }
}

pub fn count_cells(spans: [Span]) -> Int { spans.sum(span => span.end - span.start) }
