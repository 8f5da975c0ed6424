// The shape of the floppy antenna, whose tip is a damped spring that the spin flings outward. A
// wobble keeps changing that pull, so the antenna flails. In a steady spin it holds one curve.
import ./flight { step_seconds }
import ./geometry { Vector, vector }
import ./model { Model }

// The antenna stands on a diagonal of the grid, where no rod can be.
const upright = vector(0.6, -0.55, 0.58).normalize_or_zero()

const stiffness = 45.0
const damping = 1.6

// `bend` is how far the tip is from upright, in lengths of the antenna and in the tool's own frame.
pub data Whip { bend: Vector = geometry.zero, speed: Vector = geometry.zero }

pub fn Whip.step(edit self, own_spin: Vector) {
  fling = own_spin.cross(upright.cross(own_spin))
  sideways = fling - upright.scale(fling.dot(upright))
  pull = sideways - @bend.scale(stiffness) - @speed.scale(damping)
  @speed += pull.scale(step_seconds)
  @bend += @speed.scale(step_seconds)
}

// Evenly spaced points from the antenna's foot, on the innermost joint, to its tip.
pub fn Whip.curve(self, shown: Model) -> List<Vector> {
  places = shown.tool.joints().map(joint => shown.inertia.place(joint.cell))
  foot = places.min_by(place => place.length()) else panic("a tool has at least one joint")
  length = max(shown.radius - foot.length(), 7.0)
  var points: List<Vector> = [foot]
  for i in 0..12 {
    heading = (upright + @bend.scale(F64(i) / 4.0)).normalize_or_zero()
    points.push(points[i] + heading.scale(length / 12.0))
  }

  points
}
