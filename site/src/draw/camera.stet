// Turns points of a tool into points on a canvas.
import ../rules/geometry { Turn, Vector, vector }

// How far away the eye is, in radii of the ball that's being looked at.
const eye_distance = 7.0

// A canvas's size, in CSS pixels.
pub data Frame { width: F64, height: F64 }

// `depth` grows toward the viewer, and `scale` is the pixels that a cm takes up there.
pub data Spot { x: F64, y: F64, depth: F64 = 0.0, scale: F64 = 1.0 }

// It shows a ball of `radius` cm in the middle of a frame, with a radius of `pixels`.
pub data Camera { center: Spot, pixels: F64, radius: F64, attitude: Turn }

// `share` is how much of the frame's shorter side the ball takes up.
pub fn Camera.new(frame: Frame, share: F64, radius: F64, attitude: Turn) -> Camera {
  Camera {
    center: Spot { x: frame.width / 2.0, y: frame.height / 2.0 },
    pixels: min(frame.width, frame.height) * share / 2.0,
    radius,
    attitude,
  }
}

// `point` is in the tool's own frame.
pub fn Camera.spot(self, point: Vector) -> Spot {
  seen = @attitude.rotate(point)
  depth = seen.z / @radius
  scale = @pixels / @radius * (eye_distance * eye_distance - 1.0).sqrt() / (eye_distance - depth)
  Spot { x: @center.x + seen.x * scale, y: @center.y - seen.y * scale, depth, scale }
}

// Where a unit vector from the center meets the ball.
pub fn Camera.on_ball(self, direction: Vector) -> Spot { @spot(direction.scale(@radius)) }

// The reverse of `on_ball`, for the side that faces the viewer. It's none outside the ball.
pub fn Camera.direction_at(self, at: Spot) -> Vector? {
  (right, up) = ((at.x - @center.x) / @pixels, (@center.y - at.y) / @pixels)
  outward = right * right + up * up
  if outward > 1.0 { return none }

  focus = (eye_distance * eye_distance - 1.0).sqrt()
  from_eye = (eye_distance - (1.0 - outward).sqrt()) / (1.0 + outward / (focus * focus))
  seen = vector(right * from_eye / focus, up * from_eye / focus, eye_distance - from_eye)
  @attitude.inverse().rotate(seen)
}

// Whether a spot on the ball is on the side that faces the viewer.
pub fn Spot.is_near_side(self) -> Bool { @depth > 1.0 / eye_distance }

pub fn Spot.distance_to(self, other: Spot) -> F64 { (@x - other.x).hypot(@y - other.y) }

pub fn Spot.shifted(self, x: F64, y: F64) -> Spot { Spot { ..self, x: @x + x, y: @y + y } }
