// A spot on the map is a direction for the spin, in whole degrees from the tool's own axes.
import ./axes { Axes }
import ./geometry { Vector, degrees_between }
import ./ranking { Rank }

// The angle from B's solid end. It's never B itself, where a bearing would mean nothing.
pub type Tilt = Int where 1 <= it <= 179, "Use a whole number from 1 to 179."

// The angle around B, which is 0 toward A's solid end and 90 toward C's.
pub type Bearing = Int where 0 <= it <= 359, "Use a whole number from 0 to 359."

pub data MapSpot { tilt: Tilt = 10, bearing: Bearing = 90 }

// The spot that's nearest to a direction in the tool's own frame.
pub fn MapSpot.nearest(axes: Axes, spin: Vector) -> MapSpot {
  bearing = spin.dot(axes.most).atan2(spin.dot(axes.least)).to_degrees()
  MapSpot {
    tilt: degrees_between(spin, axes.middle).round().to_int_clamped(1, 179),
    bearing: bearing.round().to_int_clamped(-180, 180).floor_mod(360),
  }
}

// A unit vector in the tool's own frame.
pub fn MapSpot.direction(self, axes: Axes) -> Vector { axes.blend(rank => @part_along(rank)) }

pub fn MapSpot.part_along(self, rank: Rank) -> F64 {
  match rank {
    :least => cosine(@tilt - 90) * cosine(@bearing)
    :middle => cosine(@tilt)
    :most => cosine(@tilt - 90) * cosine(@bearing - 90)
  }
}

// A right angle gives exactly zero, so a spot between two axes has no part along the third.
fn cosine(degrees: Int) -> F64 {
  if degrees.floor_mod(180) == 90 { 0.0 } else { F64(degrees).to_radians().cos() }
}

// The spots that are one degree more or less in one field.
pub fn MapSpot.neighbors(self) -> List<MapSpot> {
  [-1, 1].filter_map(step => MapSpot { ..self, tilt: try Tilt.of(@tilt + step) })
    + [-1, 1].map(step => MapSpot { ..self, bearing: (@bearing + step).floor_mod(360) })
}
