// The furthest that a tumble goes, worked out from one moment of it.
//
// Ease is one over resistance. A flight's `ease` is a blend of its three axes' eases, which doesn't
// change as it tumbles.
import ./axes { Axes }
import ./geometry { Vector }
import ./ranking { Resistances }

// If B is short of C by less than this share, the lean changes so slowly that the antenna drains it
// long before it's at its widest. So a nearer tie needs no longer to settle.
const nearest_gap = 1e-6

// How far from flat the momentum can come to lean, in degrees. That's widest toward B, since the
// part about A grows into a larger part about B. It's worked out from those parts, and not from
// the energy, in which rounding would hide a near tie's lean.
pub fn widest_lean(axes: Axes, own_momentum: Vector) -> F64 {
  about = axes.resistances
  if about.least == about.most { return 0.0 }
  heading = own_momentum.normalize_or_zero()
  (a, b) = (heading.dot(axes.least), heading.dot(axes.middle))
  if about.middle == about.most { return min(a.abs(), 1.0).asin().to_degrees() }
  gap = max(1.0 - about.middle / about.most, nearest_gap)
  growth = 1.0 + (about.middle / about.least - 1.0) / gap
  min(a * a * growth + b * b, 1.0).sqrt().asin().to_degrees()
}

// The wobble swells and shrinks, and is widest when there's no spin about the middle axis.
pub fn widest_wobble(about: Resistances, ease: F64) -> F64 {
  (easy, hard) = (1.0 / about.least, 1.0 / about.most)
  ((easy - ease) * (ease - hard)).abs().sqrt().atan2(ease).to_degrees()
}

// The best that the middle axis ever lines up with the momentum. It goes equally far each way, so
// it flips if it lines up at all.
pub fn best_alignment(about: Resistances, ease: F64) -> F64 {
  middle = 1.0 / about.middle
  outer = 1.0 / (if ease > middle { about.least } else { about.most })
  ((outer - ease) / (outer - middle)).abs().sqrt()
}
