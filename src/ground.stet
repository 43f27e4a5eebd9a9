// Places on the ground. They're in whole centimeters on a flat map, such as a UTM zone.

pub const max_coordinate = 1_000_000_000
pub const max_corners = 200

pub type Coordinate = Int where -max_coordinate <= it <= max_coordinate
pub data Point { x: Coordinate, y: Coordinate }

// A polygon's corners, in either direction. The first isn't repeated at the end.
pub type Outline = List<Point> where 3 <= it.size <= max_corners

pub data Edge { from: Point, to: Point }

pub fn edges(outline: Outline) -> List<Edge> {
  List.filled_by(outline.size, i => Edge { from: outline[i], to: outline[(i + 1) % outline.size] })
}

// Whether an outline encloses some ground, and never crosses or touches itself. Corners that are
// out of order make a bow tie, which would show up as holes that aren't there.
pub fn is_simple(outline: Outline) -> Bool {
  sides = edges(outline)
  if sides.size == 3 { return sides[0].side_of(outline[2]) != 0 }
  for i, side in sides {
    for j in i + 2..sides.size {
      are_neighbors = i == 0 and j == sides.size - 1
      if not are_neighbors and side.meets(sides[j]) { return false }
    }
  }

  true
}

// Returns 1 for a point to the left of the edge's line, -1 for one to the right, and 0 for one on
// it.
fn Edge.side_of(self, point: Point) -> Int {
  ((@to.x - @from.x) * (point.y - @from.y) - (@to.y - @from.y) * (point.x - @from.x)).sign()
}

fn Edge.has(self, point: Point) -> Bool {
  @side_of(point) == 0
    and min(@from.x, @to.x) <= point.x <= max(@from.x, @to.x)
    and min(@from.y, @to.y) <= point.y <= max(@from.y, @to.y)
}

fn Edge.separates_ends_of(self, other: Edge) -> Bool {
  @side_of(other.from) * @side_of(other.to) < 0
}

fn Edge.meets(self, other: Edge) -> Bool {
  (@separates_ends_of(other) and other.separates_ends_of(self))
    or @has(other.from)
    or @has(other.to)
    or other.has(@from)
    or other.has(@to)
}
