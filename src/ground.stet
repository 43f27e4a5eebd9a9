// Places on the ground. They're in whole centimeters on a flat map, such as a UTM zone.

pub const max_coordinate = 1_000_000_000
pub const max_corners = 200

pub type Coordinate = Int where -max_coordinate <= it <= max_coordinate
pub data Point { x: Coordinate, y: Coordinate }

// A polygon's corners, in either direction. The first isn't repeated at the end.
pub type Outline = List<Point> where 3 <= it.size <= max_corners

pub data Edge { from: Point, to: Point }

pub fn edges(outline: Outline) -> List<Edge> {
  claim result.size == outline.size
  claim every i, edge in result {
    edge.from == outline[i] and edge.to == outline[if i + 1 < outline.size { i + 1 } else { 0 }]
  }

  List.filled_by(outline.size, i => Edge { from: outline[i], to: outline[(i + 1) % outline.size] })
}

// Whether an outline encloses some ground, and never crosses or touches itself. Corners that are
// out of order make a bow tie, which would show up as holes that aren't there.
pub fn is_simple(outline: Outline) -> Bool {
  sides = edges(outline)
  if sides.size == 3 { return sides[0].side_of(outline[2]) != 0 }
  for i, side in sides {
    for j in i + 2..sides.size {
      are_neighbors = i == 0 and j == sides.size - 1
      if not are_neighbors and side.meets(sides[j]) { return false }
    }
  }

  true
}

// Returns 1 for a point to the left of the edge's line, -1 for one to the right, and 0 for one on
// it.
fn Edge.side_of(self, point: Point) -> Int {
  ((@to.x - @from.x) * (point.y - @from.y) - (@to.y - @from.y) * (point.x - @from.x)).sign()
}

fn Edge.has(self, point: Point) -> Bool {
  @side_of(point) == 0
    and min(@from.x, @to.x) <= point.x <= max(@from.x, @to.x)
    and min(@from.y, @to.y) <= point.y <= max(@from.y, @to.y)
}

fn Edge.separates_ends_of(self, other: Edge) -> Bool {
  @side_of(other.from) * @side_of(other.to) < 0
}

fn Edge.meets(self, other: Edge) -> Bool {
  (@separates_ends_of(other) and other.separates_ends_of(self))
    or @has(other.from)
    or @has(other.to)
    or other.has(@from)
    or other.has(@to)
}

// ## What an outline holds
// These define it for the claims, with exact arithmetic and no rounding.

pub spec data Square { west: Int, south: Int, east: Int, north: Int }

pub spec fn Edge.lower_end(self) -> Point {
  if @from.y <= @to.y { @from } else { @to }
}

pub spec fn Edge.upper_end(self) -> Point {
  if @from.y <= @to.y { @to } else { @from }
}

// For an edge that isn't level, this is positive east of its line, and negative west of it.
pub spec fn Edge.easting(self, x: Int, y: Int) -> Int {
  (low, high) = (@lower_end(), @upper_end())
  (x - low.x) * (high.y - low.y) - (y - low.y) * (high.x - low.x)
}

// Whether the edge passes through a square, and doesn't just touch it. That's when their boxes
// overlap, and the square has a corner on each side of the edge's line.
pub spec fn Edge.cuts(self, square: Square) -> Bool {
  min(@from.x, @to.x) < square.east
    and max(@from.x, @to.x) > square.west
    and min(@from.y, @to.y) < square.north
    and max(@from.y, @to.y) > square.south
    and (@from.y == @to.y
      or ((@easting(square.east, square.south) > 0 or @easting(square.east, square.north) > 0)
        and (@easting(square.west, square.south) < 0 or @easting(square.west, square.north) < 0)))
}

// Whether we'd cross the edge if we walked west from just inside a square's southwest corner.
pub spec fn Edge.is_west_of(self, square: Square) -> Bool {
  @lower_end().y <= square.south < @upper_end().y and @easting(square.west, square.south) >= 0
}

// A square that no edge cuts is all inside an outline or all outside it. It's inside if that walk
// crosses an odd number of edges.
pub spec fn holds_all_of(sides: [Edge], square: Square) -> Bool {
  not sides.any(side => side.cuts(square)) and sides.count(side => side.is_west_of(square)) % 2 == 1
}

pub spec fn holds_some_of(sides: [Edge], square: Square) -> Bool {
  sides.any(side => side.cuts(square)) or holds_all_of(sides, square)
}
