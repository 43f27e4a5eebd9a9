// Why a walk along a row's crossings finds the cells that an outline holds.
part of grid

spec fn are_in_order(crossings: [Crossing]) -> Bool {
  (every crossing in crossings { crossing.from <= crossing.to }) and every j in 0..crossings.size {
    every i in 0..j { crossings[i].from <= crossings[j].from }
  }
}

spec fn spans_level(edge: Edge, y: Int) -> Bool { (edge.from.y <= y) != (edge.to.y <= y) }

spec fn is_cut(crossings: [Crossing], column: Int) -> Bool {
  any crossing in crossings { crossing.from <= column < crossing.to }
}

spec fn sides_changed(crossings: [Crossing], column: Int) -> Int {
  crossings.count(crossing => crossing.changes_side and crossing.to <= column)
}

spec fn Grid.are_crossings_of(self, edges: [Edge], row: Int, crossings: [Crossing]) -> Bool {
  (every crossing in crossings { crossing.from <= crossing.to })
    and crossings.count(crossing => crossing.changes_side)
      == edges.count(edge => spans_level(edge, @square(0, row).south))
    and (every column in 0..@columns {
      is_cut(crossings, column) == edges.any(edge => edge.cuts(@square(column, row)))
    })
    and every column in 0..@columns {
      is_cut(crossings, column)
        or sides_changed(crossings, column)
          == edges.count(edge => edge.is_west_of(@square(column, row)))
    }
}

spec fn is_wanted(fit: Fit, crossings: [Crossing], column: Int) -> Bool {
  if is_cut(crossings, column) {
    fit is :overlapping
  } else {
    sides_changed(crossings, column) % 2 == 1
  }
}

proof fn gap_is_on_one_side(fit: Fit, crossings: [Crossing], at: Int, column: Int) {
  require are_in_order(crossings) and 0 <= at <= crossings.size
  require every earlier in crossings[..at] { earlier.to <= column }
  require at == crossings.size or column < crossings[at].from
  claim is_wanted(fit, crossings, column)
    == (crossings[..at].count(earlier => earlier.changes_side) % 2 == 1)
}

// The first `count` edges cross a level an odd number of times if they end on its other side.
proof fn outline_is_closed(edges: [Edge], y: Int, count: Int) {
  require 1 <= count <= edges.size
  require every i in 1..edges.size { edges[i - 1].to == edges[i].from }
  claim (edges[..count].count(edge => spans_level(edge, y)) % 2 == 1)
    == ((edges[0].from.y <= y) != (edges[count - 1].to.y <= y))

  if count > 1 { outline_is_closed(edges, y, count - 1) }
}

// Whether `x` is where the edge's line is at `y`, rounded down and rounded up.
spec fn is_rounded(edge: Edge, y: Int, x: (Int, Int)) -> Bool {
  edge.easting(x.0, y) <= 0 < edge.easting(x.0 + 1, y)
    and edge.easting(x.1 - 1, y) < 0 <= edge.easting(x.1, y)
}

proof fn rounding_keeps_sides(edge: Edge, y: Int, rounded: (Int, Int), x: Int) {
  require edge.from.y != edge.to.y and is_rounded(edge, y, rounded)
  claim (rounded.0 < x) == (edge.easting(x, y) > 0)
  claim (rounded.1 > x) == (edge.easting(x, y) < 0)
  claim rounded.0 <= rounded.1
}

proof fn clipping_keeps_sides(edge: Edge, south: Int, north: Int, x: Int) {
  spec low = edge.lower_end()
  spec high = edge.upper_end()

  require low.y < high.y and south < north and low.y < north and high.y > south

  spec at_entry = edge.easting(x, max(low.y, south))
  spec at_exit = edge.easting(x, min(high.y, north))
  claim (at_entry > 0 or at_exit > 0)
    == (min(low.x, high.x) < x and (edge.easting(x, south) > 0 or edge.easting(x, north) > 0))
  claim (at_entry < 0 or at_exit < 0)
    == (max(low.x, high.x) > x and (edge.easting(x, south) < 0 or edge.easting(x, north) < 0))

  easting_is_linear(edge, x, south, north)
  easting_is_linear(edge, x, south, low.y)
  easting_is_linear(edge, x, south, high.y)
  easting_is_linear(edge, x, north, high.y)
}

proof fn easting_is_linear(edge: Edge, x: Int, y: Int, other_y: Int) {
  spec leans_east = edge.lower_end().x <= edge.upper_end().x
  claim if (y <= other_y) == leans_east {
    edge.easting(x, y) >= edge.easting(x, other_y)
  } else {
    edge.easting(x, y) <= edge.easting(x, other_y)
  }
}

// Whether `reach` is how far west and east the edge gets, as far as this square can tell.
spec fn is_reach_of(edge: Edge, square: Square, reach: (Int, Int)) -> Bool {
  edge.cuts(square) == (reach.0 < square.east and reach.1 > square.west)
    and (edge.cuts(square)
      or edge.is_west_of(square) == (edge.lower_end().y <= square.south and reach.1 <= square.west))
}

proof fn rounding_keeps_the_reach(
  edge: Edge,
  square: Square,
  enters: (Int, Int),
  leaves: (Int, Int),
) {
  spec low = edge.lower_end()
  spec high = edge.upper_end()

  require square.west < square.east and square.south < square.north
  require low.y < square.north and high.y > square.south
  require if low.y == high.y {
    enters == (low.x, low.x) and leaves == (high.x, high.x)
  } else {
    is_rounded(edge, max(low.y, square.south), enters)
      and is_rounded(edge, min(high.y, square.north), leaves)
  }

  claim is_reach_of(edge, square, (min(enters.0, leaves.0), max(enters.1, leaves.1)))

  if low.y < high.y {
    rounding_keeps_sides(edge, max(low.y, square.south), enters, square.west)
    rounding_keeps_sides(edge, max(low.y, square.south), enters, square.east)
    rounding_keeps_sides(edge, min(high.y, square.north), leaves, square.west)
    rounding_keeps_sides(edge, min(high.y, square.north), leaves, square.east)
    clipping_keeps_sides(edge, square.south, square.north, square.west)
    clipping_keeps_sides(edge, square.south, square.north, square.east)
  }
}

proof fn columns_are_rounded(x: Int, size: Int, column: Int) {
  require size > 0
  claim (x < column * size + size) == (x.floor_div(size) <= column)
  claim (x > column * size) == (x.ceil_div(size) > column)
}
