// The ways to set a tool spinning.
import math { tau }
import extra/space
import ./axes { Axes }
import ./flight { Flight }
import ./geometry { Turn, Vector, vector }
import ./map_spot { MapSpot }
import ./ranking { Rank, Resistances }

pub const max_rpm = 150
pub const rpm_step = 5

pub type Rpm = Int where 10 <= it <= max_rpm

// How many degrees a throw misses its axis by, in spin or momentum. No real throw is perfect.
pub type Miss = Int where 1 <= it <= 30

pub data Throw { rank: Rank = :middle, rpm: Rpm = 70, miss: Miss = 2 }

// An aimed throw spins about a line across the cabin, so that a reversal is easy to see.
const line_of_throw = vector(0.94, 0.2, 0.28).normalize_or_zero()

pub fn aimed(axes: Axes, throw: Throw) -> Flight {
  claim identical(result.axes, axes) and result.flips.count == 0

  across_cabin(axes, heading_for(axes, throw), throw.rpm)
}

// Spins the tool exactly along a spot on the map.
pub fn from_spot(axes: Axes, spot: MapSpot, rpm: Rpm) -> Flight {
  claim identical(result.axes, axes) and result.flips.count == 0

  across_cabin(axes, axes.momentum_for(spot.direction(axes)).normalize_or_zero(), rpm)
}

// `heading` is the momentum's direction, in the tool's own frame.
fn across_cabin(axes: Axes, heading: Vector, rpm: Rpm) -> Flight {
  strength = radians_a_second(rpm) / axes.spin_for(heading).length()
  attitude = space.Quat.rotation_between(heading, line_of_throw) else panic("neither is zero")
  Flight(axes, attitude, line_of_throw.scale(strength))
}

// The momentum's direction, in the tool's own frame. The spin leans further than the momentum
// toward an easier axis, and less far toward a harder one. The miss is given to whichever leans
// further.
fn heading_for(axes: Axes, throw: Throw) -> Vector {
  stray = strays_toward(throw.rank, axes.resistances)
  angle = F64(throw.miss).to_radians()
  off_axis =
    axes.direction(throw.rank).scale(angle.cos()) + axes.direction(stray).scale(angle.sin())
  if axes.resistances.about(stray) >= axes.resistances.about(throw.rank) { return off_axis }
  axes.momentum_for(off_axis).normalize_or_zero()
}

// A throw strays toward an axis with another resistance, since a tied one would be no miss at all.
fn strays_toward(rank: Rank, resistances: Resistances) -> Rank {
  claim result != rank
  claim resistances.about(result) != resistances.about(rank)
    or resistances.least == resistances.most

  match rank {
    :least => if resistances.least < resistances.middle { :middle } else { :most }
    :middle => if resistances.middle < resistances.most { :most } else { :least }
    :most => if resistances.middle < resistances.most { :middle } else { :least }
  }
}

// Lets the tool go as it lies. `spin` is in the cabin's frame, and is held to the top speed.
pub fn flicked(axes: Axes, attitude: Turn, spin: Vector) -> Flight {
  claim identical(result.axes, axes) and identical(result.attitude, attitude)
  claim result.flips.count == 0

  speed = min(spin.length(), radians_a_second(max_rpm))
  own_spin = attitude.inverse().rotate(spin.normalize_or_zero().scale(speed))
  Flight(axes, attitude, attitude.rotate(axes.momentum_for(own_spin)))
}

pub fn at_rest(axes: Axes, attitude: Turn) -> Flight {
  claim identical(result.axes, axes) and identical(result.attitude, attitude)
  claim result.flips.count == 0 and result.momentum == geometry.zero

  Flight(axes, attitude, geometry.zero)
}

pub fn radians_a_second(rpm: Int) -> F64 { F64(rpm) * tau / 60.0 }
