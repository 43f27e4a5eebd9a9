// Divides a survey's area into square cells, and finds the cells that an outline covers.
import ./ground { Edge, Outline, Point }
import ./surveys { CellSize, Requirements }

pub const max_cells = 1_000_000
const max_side = 10_000

// Cells are numbered from the southwest corner, a row at a time.
pub type CellNumber = Int where 0 <= it <= max_cells

// The cells from `start` up to but not including `end`.
pub data Span { start: CellNumber, end: CellNumber } where start < end

pub type Side = Int where 1 <= it <= max_side

pub data Grid { origin: Point, cell_size: CellSize, columns: Side, rows: Side }
  where columns * rows <= max_cells

// Returns the smallest grid that holds `area`, or none if that has too many cells.
pub fn around(area: Outline, cell_size: CellSize) -> Grid? {
  (low, high) = bounds(area)
  columns = try Side.of((high.x - low.x).ceil_div(cell_size))
  rows = try Side.of((high.y - low.y).ceil_div(cell_size))
  if columns * rows > max_cells { return none }
  Grid { origin: low, cell_size, columns, rows }
}

// Returns the grid of a survey that has been accepted.
pub fn of(requirements: Requirements) -> Grid {
  around(requirements.area, requirements.cell_size) else panic("a saved survey has a grid")
}

// Returns the southwest and northeast corners of the box around an outline.
fn bounds(outline: Outline) -> (Point, Point) {
  var low = outline[0], high = outline[0]
  for corner in outline {
    low = Point { x: min(low.x, corner.x), y: min(low.y, corner.y) }
    high = Point { x: max(high.x, corner.x), y: max(high.y, corner.y) }
  }

  (low, high)
}

pub fn Grid.cell_count(self) -> CellNumber { @columns * @rows }

// A survey needs every cell that has any of its area, and a photo counts only for the cells that it
// shows whole. So rounding to cells never hides a hole.
pub type Fit = overlapping | inside

// Returns the cells that overlap a simple outline, or are inside it. The spans are in order, and
// don't touch each other.
pub fn Grid.cells(self, fit: Fit, outline: Outline) -> List<Span> {
  (low, high) = bounds(outline)
  first_row = max((low.y - @origin.y).floor_div(@cell_size), 0)
  end_row = min((high.y - @origin.y).ceil_div(@cell_size), @rows)
  edges = ground.edges(outline)
  var spans = List<Span>()
  for row in first_row..end_row {
    var crossings = edges.filter_map(edge => @crossing(edge, row))
    crossings.sort_by(crossing => crossing.from)

    // Between two crossings, the cells are either all inside the outline or all outside it.
    var reached = 0, is_inside = false
    for crossing in crossings {
      if is_inside { @add_columns(edit spans, row, reached, crossing.from) }
      if fit is :overlapping { @add_columns(edit spans, row, crossing.from, crossing.to) }
      reached = max(reached, crossing.to)
      is_inside = is_inside != crossing.changes_side
    }
  }

  spans
}

// The columns in which an edge passes through the inside of a row's cells, which may be off the
// grid. `changes_side` says whether it crosses a line just above the bottom of the row.
data Crossing { from: Int, to: Int, changes_side: Bool }

fn Grid.crossing(self, edge: Edge, row: Int) -> Crossing? {
  bottom = @origin.y + row * @cell_size
  top = bottom + @cell_size
  (low, high) = if edge.from.y <= edge.to.y { (edge.from, edge.to) } else { (edge.to, edge.from) }
  if high.y <= bottom or low.y >= top { return none }

  enters = if low.y < bottom { x_at(low, high, bottom) } else { (low.x, low.x) }
  leaves = if high.y > top { x_at(low, high, top) } else { (high.x, high.x) }
  Crossing {
    from: (min(enters.0, leaves.0) - @origin.x).floor_div(@cell_size),
    to: (max(enters.1, leaves.1) - @origin.x).ceil_div(@cell_size),
    changes_side: low.y <= bottom,
  }
}

// Returns where the edge from `low` to `high` is at `y`, rounded down and rounded up.
fn x_at(low: Point, high: Point, y: Int) -> (Int, Int) {
  require low.y < y < high.y

  run = (high.x - low.x) * (y - low.y)
  rise = high.y - low.y
  (low.x + run.floor_div(rise), low.x + run.ceil_div(rise))
}

// Adds those of a row's columns that are on the grid.
fn Grid.add_columns(self, edit spans: List<Span>, row: Int, from: Int, to: Int) {
  start = row * @columns + max(from, 0)
  end = row * @columns + min(to, @columns)
  if start >= end { return }
  if spans.last() is some(last) and start <= last.end {
    spans[spans.size - 1] = Span { start: last.start, end: max(last.end, end) }
  } else {
    spans.push(Span { start, end })
  }
}

pub fn count_cells(spans: [Span]) -> Int { spans.sum(span => span.end - span.start) }
