// Places on the ground. They're in whole centimeters on a flat map, such as a UTM zone.

pub const max_coordinate = 1_000_000_000
pub const max_corners = 200

pub type Coordinate = Int where -max_coordinate <= it <= max_coordinate
pub data Point { x: Coordinate, y: Coordinate }

// A polygon's corners, in either direction. The first isn't repeated at the end.
pub type Outline = List<Point> where 3 <= it.size <= max_corners
