// Short names for vectors and rotations. The x axis points right, y up and z at the viewer.
import vectors
import extra/space

pub type Vector = vectors.Vec3<F64>
pub type Turn = space.Quat<F64>

pub const zero = vector(0.0, 0.0, 0.0)
pub const no_turn = turn_by(zero)

pub fn vector(x: F64, y: F64, z: F64) -> Vector { vectors.vec3(x, y, z) }

// A turn about `axis`, by as many radians as it is long.
pub fn turn_by(axis: Vector) -> Turn { space.Quat.from_rotation_vector(axis) }

// Two unit vectors that are square to a unit vector, and to each other.
pub fn across(axis: Vector) -> (Vector, Vector) {
  helper = if axis.x.abs() < 0.9 { vector(1.0, 0.0, 0.0) } else { vector(0.0, 1.0, 0.0) }
  first = axis.cross(helper).normalize_or_zero()
  (first, axis.cross(first))
}

pub fn degrees_between(a: Vector, b: Vector) -> F64 {
  a.cross(b).length().atan2(a.dot(b)).to_degrees()
}
