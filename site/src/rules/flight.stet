// A tool that's floating freely.
//
// The angular momentum is kept in the cabin's frame, where nothing changes it. The spin is never
// stored, but is worked out from the momentum, so rounding can't leak any momentum away.
import ./axes { Axes }
import ./extremes
import ./flips { Flips }
import ./geometry { Turn, Vector, turn_by }
import ./ranking { Rank }

pub const steps_a_second = 480
pub const step_seconds = 1.0 / F64(steps_a_second)

// The largest share of the momentum that a flailing antenna holds, which sets how fast it drains.
const antenna_share = 0.03

// A wobble of fewer degrees than this is hard to see.
const slight_wobble = 3.0

// A spin counts as flat once it leans by fewer degrees than this.
const slight_lean = 1.0

// `attitude` turns the tool's frame into the cabin's. `momentum` is in g·cm²/s. `was_settled` is
// whether it had settled before its last step, so that rounding can't take that back.
pub type Flight {
  pub readonly axes: Axes,
  pub readonly attitude: Turn,
  pub readonly momentum: Vector,
  pub readonly flips: Flips = Flips(),
  pub readonly seconds: F64 = 0.0,
  pub readonly has_antenna: Bool = false,
  was_settled: Bool = false,
}
  // A tool with a tie has no unstable axis to reverse.
  claim @axes.resistances.has_unstable_axis() or @flips.count == 0
  // Once it's in flight, nothing changes its momentum or takes back a flip.
  claim every method {
    identical(@momentum, old @momentum)
      and identical(@axes, old @axes)
      and @flips.count >= old @flips.count
  }
  // While the antenna stays on, "Settled" is never taken back.
  claim every pub method {
    if @has_antenna and old @is_settled() { @is_settled() }
  }

pub fn Flight.new(axes: Axes, attitude: Turn, momentum: Vector) -> Flight {
  claim result.flips.count == 0 and identical(result.momentum, momentum)
  claim identical(result.axes, axes) and identical(result.attitude, attitude)
  claim result.has_shown_counter([])

  var flight = Flight { axes, attitude, momentum }
  flight.watch_for_flip()
  flight
}

// The antenna is too light to change the axes, so it can go on or come off in flight.
pub fn Flight.set_antenna(edit self, is_on: Bool) {
  claim identical(self, Flight { ..old self, has_antenna: is_on })

  @has_antenna = is_on
}

// Lets a moment pass, with nothing touching the tool.
pub fn Flight.step(edit self) {
  claim @has_shown_counter(old @flips.seen)

  @was_settled = @is_settled()
  @tumble()
  if @has_antenna { @drain() }
  @seconds += step_seconds
  @watch_for_flip()
}

// Whether an antenna has brought it to a flat, steady twirl.
pub fn Flight.is_settled(self) -> Bool {
  if not @has_antenna or @momentum == geometry.zero { return false }
  @was_settled or (extremes.widest_lean(@axes, @own_momentum()) < slight_lean and @is_steady())
}

// Whether its wobble stays too slight to see.
pub fn Flight.is_steady(self) -> Bool {
  extremes.widest_wobble(@axes.resistances, @ease()) < slight_wobble
}

fn Flight.watch_for_flip(edit self) {
  if @axes.resistances.has_unstable_axis() { @flips.watch(@alignment()) }
}

// Whether all that the counter has seen since `earlier` is the unstable axis, as it points now.
pub spec fn Flight.has_shown_counter(self, earlier: [F64]) -> Bool {
  every rank: Rank {
    if @axes.resistances.role(rank) == :unstable {
      cosine = @own_momentum().normalize_or_zero().dot(@axes.direction(rank))
      identical(@flips.seen, earlier + [cosine])
    }
  }
}

// The motion is split into three turns that can each be made exactly. One is the turn of a ball
// with the middle resistance, and the others make up the difference about the outer axes. Taking
// those in a symmetric order keeps the energy from drifting, so the flips stay evenly spaced.
fn Flight.tumble(edit self) {
  @turn_extra(:most, step_seconds / 2.0)
  @turn_extra(:least, step_seconds)
  @turn_extra(:most, step_seconds / 2.0)
  as_ball = turn_by(@momentum.scale(step_seconds / @axes.resistances.middle))
  @attitude = as_ball.times(@attitude).normalize() else panic("turns have unit length")
}

fn Flight.turn_extra(edit self, rank: Rank, seconds: F64) {
  extra_ease = 1.0 / @axes.resistances.about(rank) - 1.0 / @axes.resistances.middle
  angle = @momentum_about(rank) * extra_ease * seconds
  @attitude = @attitude.times(turn_by(@axes.direction(rank).scale(angle)))
}

// A flexing antenna turns energy into heat, and can't change the momentum. So it eases the tool
// toward the spin that carries that momentum with the least energy.
fn Flight.drain(edit self) {
  // A perfect spin about another axis has no flat part yet, and could tip either way.
  flat = @flat_momentum().normalize() else @axes.most
  lean = flat.cross(@own_momentum().normalize_or_zero())

  // It works as hard as it can until the spin is within 30° of flat, and then eases off. A slender
  // tool's spin is still far from flat when its momentum is nearly there.
  effort = min(2.0 * flat.cross(@own_spin().normalize_or_zero()).length(), 1.0)
  speed = effort * antenna_share * @momentum.length() / @axes.resistances.most

  // A step that went past flat would add a wobble of its own.
  angle = min(speed * step_seconds, lean.length())
  way = @downhill().cross(@own_momentum()).normalize() else lean.normalize_or_zero()
  @attitude = @attitude.times(turn_by(way.scale(angle)))
}

// What the drain moves the momentum toward. The nearer B is to C, the more of its part is kept, so
// that the part about A goes first. If that stayed, it could hold the spin beside B.
fn Flight.downhill(self) -> Vector {
  about = @axes.resistances
  if about.middle == about.most { return @flat_momentum() }
  nearness = (1.0 / about.least - 1.0 / about.middle) / (1.0 / about.least - 1.0 / about.most)
  @flat_momentum() + @axes.middle.scale(@momentum_about(:middle) * nearness / 2.0)
}

// The part of the momentum that's about the axis of most resistance, or any that ties with it.
fn Flight.flat_momentum(self) -> Vector {
  resistances = @axes.resistances
  @axes.stretch(@own_momentum(), rank => if resistances.about(rank) == resistances.most {
    1.0
  } else {
    0.0
  })
}

// The angular momentum, in the tool's own frame.
pub fn Flight.own_momentum(self) -> Vector { @attitude.inverse().rotate(@momentum) }

fn Flight.momentum_about(self, rank: Rank) -> F64 { @own_momentum().dot(@axes.direction(rank)) }

// The angular velocity in radians a second, in the tool's own frame.
pub fn Flight.own_spin(self) -> Vector { @axes.spin_for(@own_momentum()) }

// The energy of the spin, in g·cm²/s².
pub fn Flight.energy(self) -> F64 { @own_spin().dot(@own_momentum()) / 2.0 }

// One over the resistance that would give this momentum this energy.
pub fn Flight.ease(self) -> F64 { 2.0 * @energy() / @momentum.length_squared() }

// The cosine of the angle between the middle axis and the momentum. It's 0 for a tool at rest.
pub fn Flight.alignment(self) -> F64 { @own_momentum().normalize_or_zero().dot(@axes.middle) }
