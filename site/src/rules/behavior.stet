// Says in a word what a flight is doing.
import ./flight { Flight }
import ./flips { lined_up }
import ./geometry { degrees_between }

// A wobble of fewer degrees than this is hard to see.
const slight_wobble = 3.0

// A spin counts as flat once it leans by fewer degrees than this.
const slight_lean = 1.0

// If B is short of C by less than this share, the lean swings so slowly that the antenna drains it
// long before it's at its widest. So a nearer tie needs no longer to settle.
const nearest_gap = 1e-6

// If the best alignment is this close to lining up, the size of a step decides whether it does.
pub const too_close_to_call = 0.002

pub type Behavior =
  | resting
  | flipping
  | teetering
  | rolling
  | wobbling
  | steady
  | draining
  | settled

pub fn Behavior.of(motion: Flight) -> Behavior {
  if motion.momentum == geometry.zero { return :resting }
  if motion.has_antenna {
    return if motion.was_settled or is_flat(motion) { :settled } else { :draining }
  }

  to_spare = best_alignment(motion) - lined_up
  if motion.axes.resistances.has_unstable_axis() {
    if to_spare > too_close_to_call { return :flipping }
    if to_spare > -too_close_to_call { return :teetering }
  }

  if widest_wobble(motion) < slight_wobble { return :steady }

  // A tied B can swing from end to end too, though the counter doesn't watch it.
  if to_spare > -too_close_to_call { :rolling } else { :wobbling }
}

fn is_flat(motion: Flight) -> Bool {
  widest_lean(motion) < slight_lean and widest_wobble(motion) < slight_wobble
}

// How far from flat the momentum can come to lean, in degrees. That's widest toward B, since the
// part about A swings into a larger part about B. It's worked out from those parts, and not from
// the energy, in which rounding would hide a near tie's lean.
fn widest_lean(motion: Flight) -> F64 {
  (axes, about) = (motion.axes, motion.axes.resistances)
  if about.least == about.most { return 0.0 }
  heading = motion.own_momentum().normalize_or_zero()
  (a, b) = (heading.dot(axes.least), heading.dot(axes.middle))
  if about.middle == about.most { return min(a.abs(), 1.0).asin().to_degrees() }
  gap = max(1.0 - about.middle / about.most, nearest_gap)
  swing = 1.0 + (about.middle / about.least - 1.0) / gap
  min(a * a * swing + b * b, 1.0).sqrt().asin().to_degrees()
}

// The angle between the spin and the momentum, in degrees.
pub fn wobble(motion: Flight) -> F64 { degrees_between(motion.own_spin(), motion.own_momentum()) }

// Ease is one over resistance. These are the three axes' eases, and then the flight's own, which
// is a blend of them that doesn't change as it tumbles.
fn eases(motion: Flight) -> (F64, F64, F64, F64) {
  about = motion.axes.resistances
  own = 2.0 * motion.energy() / motion.momentum.length_squared()
  (1.0 / about.least, 1.0 / about.middle, 1.0 / about.most, own)
}

// The wobble swells and shrinks, and is widest when there's no spin about the middle axis.
fn widest_wobble(motion: Flight) -> F64 {
  (easy, _, hard, own) = eases(motion)
  ((easy - own) * (own - hard)).abs().sqrt().atan2(own).to_degrees()
}

// The middle axis swings equally far each way, so it flips if it ever lines up.
fn best_alignment(motion: Flight) -> F64 {
  (easy, middle, hard, own) = eases(motion)
  outer = if own > middle { easy } else { hard }
  ((outer - own) / (outer - middle)).abs().sqrt()
}
