// Decides which photos were taken from the same place. A survey's first sharp photo at a place
// starts a spot there, and each later photo within the spot's radius shares its viewpoint.
import ./ground { Point }
import ./surveys { SpotRadius }

// The position in the crew's list of the photo that started the spot.
pub type Viewpoint = u16

pub data Spot { viewpoint: Viewpoint, center: Point }

pub spec fn is_within(radius: Int, a: Point, b: Point) -> Bool {
  (a.x - b.x) * (a.x - b.x) + (a.y - b.y) * (a.y - b.y) <= radius * radius
}

fn Spot.reaches(self, camera: Point, radius: SpotRadius) -> Bool {
  (east, north) = (camera.x - @center.x, camera.y - @center.y)
  east * east + north * north <= radius * radius
}

// Returns the viewpoint of the earliest spot that reaches the camera. It isn't the nearest, because
// then a spot that's started later could part a photo from its duplicate.
pub fn viewpoint_at(camera: Point, spots: [Spot], radius: SpotRadius) -> Viewpoint? {
  claim (result is none) == every spot in spots { not is_within(radius, spot.center, camera) }
  claim if result is some(found) {
    any spot in spots {
      spot.viewpoint == found and is_within(radius, spot.center, camera)
    }
  }

  claim every spot in spots {
    if is_within(radius, spot.center, camera) { result is some(found) and found <= spot.viewpoint }
  }

  spots.filter(spot => spot.reaches(camera, radius)).min_by(spot => spot.viewpoint)?.viewpoint
}

// Spots are looked up by the square that their center is in.
pub fn square_of(point: Point, radius: SpotRadius) -> (Int, Int) {
  (point.x.floor_div(radius), point.y.floor_div(radius))
}

// A spot that reaches a camera is in the camera's own square, or one of the eight around it.
pub proof fn nearby_squares_suffice(center: Point, camera: Point, radius: SpotRadius) {
  require is_within(radius, center, camera)
  claim (square_of(center, radius).0 - square_of(camera, radius).0).abs() <= 1
  claim (square_of(center, radius).1 - square_of(camera, radius).1).abs() <= 1

  prove -radius <= center.x - camera.x <= radius
  prove -radius <= center.y - camera.y <= radius
}
