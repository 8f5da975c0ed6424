// The ways to set a tool spinning.
import math { tau }
import extra/space
import ./axes { Axes }
import ./flight { Flight }
import ./geometry { Turn, Vector, vector }
import ./ranking { Rank, Resistances }

pub const max_rpm = 150

pub type Rpm = Int where 10 <= it <= max_rpm

// How many degrees a throw misses its axis by. No real throw is perfect.
pub type Miss = Int where 1 <= it <= 30

pub data Throw { rank: Rank = :middle, rpm: Rpm = 70, miss: Miss = 2 }

// An aimed throw spins about a line across the cabin, so that a reversal is easy to see.
const line_of_throw = vector(0.94, 0.2, 0.28).normalize_or_zero()

pub fn aimed(axes: Axes, throw: Throw) -> Flight {
  claim identical(result.axes, axes) and result.flips.count == 0

  stray = axes.direction(strays_toward(throw.rank, axes.resistances))
  angle = F64(throw.miss).to_radians()
  heading = axes.direction(throw.rank).scale(angle.cos()) + stray.scale(angle.sin())
  strength = radians_a_second(throw.rpm) / axes.spin_for(heading).length()
  attitude = space.Quat.rotation_between(heading, line_of_throw) else panic("neither is zero")
  Flight(axes, attitude, line_of_throw.scale(strength))
}

// A throw strays toward an axis with another resistance, since a tied one would be no miss at all.
fn strays_toward(rank: Rank, resistances: Resistances) -> Rank {
  match rank {
    :least => if resistances.least < resistances.middle { :middle } else { :most }
    :middle => if resistances.middle < resistances.most { :most } else { :least }
    :most => if resistances.middle < resistances.most { :middle } else { :least }
  }
}

// Lets the tool go as it lies. `spin` is in the cabin's frame, and is held to the top speed.
pub fn flicked(axes: Axes, attitude: Turn, spin: Vector) -> Flight {
  claim identical(result.axes, axes) and identical(result.attitude, attitude)
  claim result.flips.count == 0

  speed = min(spin.length(), radians_a_second(max_rpm))
  own_spin = attitude.inverse().rotate(spin.normalize_or_zero().scale(speed))
  Flight(axes, attitude, attitude.rotate(axes.momentum_for(own_spin)))
}

pub fn at_rest(axes: Axes, attitude: Turn) -> Flight {
  claim identical(result.axes, axes) and identical(result.attitude, attitude)
  claim result.flips.count == 0 and result.momentum == geometry.zero

  Flight(axes, attitude, geometry.zero)
}

fn radians_a_second(rpm: Int) -> F64 { F64(rpm) * tau / 60.0 }
