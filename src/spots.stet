// Decides which photos are duplicates, from the spots that a survey's sharp photos were taken at.
import server/store
import ./ground { Coordinate, Point }
import ./photos { Checksum }
import ./surveys { SpotRadius }

// The position in the crew's list of the first photo to have it.
pub type Viewpoint = u16

// Where a sharp photo's camera was, and the viewpoint that it was given.
pub data Spot { viewpoint: Viewpoint, camera: Point }

pub Spot is store.Row { camera as "center" }  // That's its name in data that's already saved.

pub spec fn is_within(radius: Int, a: Point, b: Point) -> Bool {
  (a.x - b.x) * (a.x - b.x) + (a.y - b.y) * (a.y - b.y) <= radius * radius
}

pub spec fn are_near_one_point(radius: Int, a: Point, b: Point) -> Bool {
  any center: Point {
    is_within(radius, center, a) and is_within(radius, center, b)
  }
}

fn Spot.reaches(self, point: Point, radius: SpotRadius) -> Bool {
  claim result == is_within(radius, @camera, point)

  (east, north) = (point.x - @camera.x, point.y - @camera.y)
  east * east + north * north <= radius * radius
}

pub spec fn is_viewpoint_of(
  camera: Point,
  spots: [Spot],
  radius: Int,
  viewpoint: Viewpoint,
) -> Bool {
  every spot in spots {
    (spot.viewpoint == viewpoint) == is_within(radius, spot.camera, camera)
  }
}

// Returns the viewpoint whose spots are just those that reach the camera, which is `unused` if none
// do. Returns none if they're only part of a viewpoint, or belong to several.
pub fn viewpoint_at(
  camera: Point,
  spots: [Spot],
  radius: SpotRadius,
  unused: Viewpoint,
) -> Viewpoint? {
  claim if result is some(found) {
    is_viewpoint_of(camera, spots, radius, found)
      and (found == unused or any spot in spots { spot.viewpoint == found })
  }

  claim if result is none and every spot in spots { spot.viewpoint != unused } {
    every viewpoint: Viewpoint { not is_viewpoint_of(camera, spots, radius, viewpoint) }
  }

  viewpoint = spots.first_where(spot => spot.reaches(camera, radius))?.viewpoint else unused
  is_clear = spots.all(spot => (spot.viewpoint == viewpoint) == spot.reaches(camera, radius))
  if is_clear { viewpoint } else { none }
}

spec fn is_given_out(
  viewpoint: Viewpoint,
  newcomers: Map<Checksum, Spot>,
  settled: [Spot],
) -> Bool {
  (any spot in settled { spot.viewpoint == viewpoint })
    or any _, spot in newcomers { spot.viewpoint == viewpoint }
}

// Whether each newcomer shares its viewpoint with just the photos that are within the radius.
pub spec fn are_placed(
  placed: Map<Checksum, Spot>,
  newcomers: Map<Checksum, Spot>,
  settled: [Spot],
  radius: Int,
) -> Bool {
  (every key: Checksum { placed.get(key)?.camera == newcomers.get(key)?.camera })
    and every _, spot in placed {
      is_given_out(spot.viewpoint, newcomers, settled)
        and is_viewpoint_of(spot.camera, settled, radius, spot.viewpoint)
        and every _, other in placed {
          (other.viewpoint == spot.viewpoint) == is_within(radius, other.camera, spot.camera)
        }
    }
}

// Gives each photo that's becoming sharp its viewpoint, as if it were listed after `settled`. One
// that duplicates no other keeps the viewpoint that it came with. Returns none if any is ambiguous.
//
// This compares every pair in memory. That takes far less than looking up each photo's neighbors
// does, when thousands of them share a viewpoint.
pub fn place_all(
  newcomers: Map<Checksum, Spot>,
  settled: [Spot],
  radius: SpotRadius,
) -> Map<Checksum, Spot>? {
  claim if result is some(placed) { are_placed(placed, newcomers, settled, radius) }

  var known = copy settled, placed = Map<Checksum, Spot>()
  for checksum, spot in newcomers {
    invariant every key: Checksum {
      placed.get(key)?.camera == if _rest.has(key) { none } else { newcomers.get(key)?.camera }
    }

    invariant every other in settled { known.has(other) }
    invariant every _, other in placed { known.has(other) }
    invariant every other in known { is_given_out(other.viewpoint, newcomers, settled) }
    invariant every _, other in placed {
      is_viewpoint_of(other.camera, known, radius, other.viewpoint)
    }

    viewpoint = try viewpoint_at(spot.camera, known, radius, spot.viewpoint)
    known.push(Spot { ..spot, viewpoint })
    placed[checksum] = Spot { ..spot, viewpoint }
  }

  placed
}

// Spots are saved and looked up by the square that they're in, so its size can't change. It's three
// radii because an older viewpoint can be two radii across (see state_older.stet).
pub fn square_of(point: Point, radius: SpotRadius) -> (Int, Int) {
  (point.x.floor_div(3 * radius), point.y.floor_div(3 * radius))
}

// If a spot reaches a camera, every spot of its viewpoint is in the camera's own square, or one of
// the eight around it.
pub proof fn nearby_squares_suffice(camera: Point, near: Point, far: Point, radius: SpotRadius) {
  require is_within(radius, near, camera), near == far or are_near_one_point(radius, near, far)
  claim (square_of(far, radius).0 - square_of(camera, radius).0).abs() <= 1
  claim (square_of(far, radius).1 - square_of(camera, radius).1).abs() <= 1

  each_axis_is_within(radius, near, camera)
  prove every center: Point {
    if is_within(radius, center, near) and is_within(radius, center, far) {
      (far.x - near.x).abs() <= 2 * radius and (far.y - near.y).abs() <= 2 * radius
    }
  } by {
    each_axis_is_within(radius, center, near)
    each_axis_is_within(radius, center, far)
  }

  squares_adjoin(far.x, camera.x, 3 * radius)
  squares_adjoin(far.y, camera.y, 3 * radius)
}

proof fn each_axis_is_within(radius: SpotRadius, a: Point, b: Point) {
  require is_within(radius, a, b)
  claim (a.x - b.x).abs() <= radius and (a.y - b.y).abs() <= radius
}

proof fn squares_adjoin(a: Coordinate, b: Coordinate, side: Int) {
  require side > 0 and (a - b).abs() <= side
  claim (a.floor_div(side) - b.floor_div(side)).abs() <= 1
}
