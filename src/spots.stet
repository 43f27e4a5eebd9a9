// Decides which photos were taken from the same place. A survey's first sharp photo at a place
// starts a spot there, and each later photo within the spot's radius shares its viewpoint.
import ./ground { Point }
import ./surveys { SpotRadius }

// The position in the crew's list of the photo that started the spot.
pub type Viewpoint = u16

pub data Spot { viewpoint: Viewpoint, center: Point }

fn Spot.reaches(self, camera: Point, radius: SpotRadius) -> Bool {
  (east, north) = (camera.x - @center.x, camera.y - @center.y)
  east * east + north * north <= radius * radius
}

// Returns the viewpoint of the earliest spot that reaches the camera. It isn't the nearest, because
// then a spot that's started later could part a photo from its duplicate.
pub fn viewpoint_at(camera: Point, spots: [Spot], radius: SpotRadius) -> Viewpoint? {
  spots.filter(spot => spot.reaches(camera, radius)).min_by(spot => spot.viewpoint)?.viewpoint
}

// Spots are looked up by the square that their center is in. One that reaches a camera is in the
// camera's own square, or one of the eight around it.
pub fn square_of(point: Point, radius: SpotRadius) -> (Int, Int) {
  (point.x.floor_div(radius), point.y.floor_div(radius))
}
