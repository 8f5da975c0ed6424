import math { pi, tau }
import ./geometry { degrees_between, no_turn, vector }
import ./presets { Preset }
import ./samples { Addition, axes_of, fly, lump, momentum_of_parts, thrown }
import ./throws { Throw }
import ./tool { Tool }

// Measures the momentum as a camera would, from how far each rod and bolt moves in one step. It
// uses neither the tensor, the axes nor the momentum that the flight keeps.
fn filmed_momentum(built: Tool, before: Turn, after: Turn) -> Vector {
  spin = before.inverse().times(after).to_rotation_vector().scale(1.0 / step_seconds)
  before.slerp(after, 0.5).rotate(momentum_of_parts(built, spin))
}

test "the parts of any tool keep the momentum and energy of the throw" (
  additions: List<Addition>,
  throw: Throw,
) {
  set_time_limit(120s)
  built = lump(additions)
  start = thrown(built, throw)
  var flight = copy start
  for _ in 0..3 {
    fly(edit flight, 1)
    before = flight.attitude
    flight.step()
    error = filmed_momentum(built, before, flight.attitude) - start.momentum
    expect error.length() < 0.001 * start.momentum.length()
    expect flight.energy().is_near(start.energy(), 0.001 * start.energy())
  }
}

// The exact time between reversals, from Landau and Lifshitz's Mechanics, section 37.
fn textbook_interval(flight: Flight) -> F64 {
  resistances = flight.axes.resistances
  (i1, i2, i3) = (resistances.least, resistances.middle, resistances.most)
  (e2, m2) = (2.0 * flight.energy(), flight.momentum.length_squared())
  k2 = (i2 - i1) * (e2 * i3 - m2) / ((i3 - i2) * (m2 - e2 * i1))
  var means = (1.0, (1.0 - k2).sqrt())
  for _ in 0..20 {
    means = ((means.0 + means.1) / 2.0, (means.0 * means.1).sqrt())
  }

  pi / means.0 * (i1 * i2 * i3 / ((i3 - i2) * (m2 - e2 * i1))).sqrt()
}

test "fifty flips come one at a time, when the textbook says" {
  preset = each(Preset.handle, Preset.wing_nut, Preset.frame, Preset.crank)
  var flight = thrown(preset.build(), each(Throw {}, Throw { rpm: 150, miss: 1 }))
  interval = textbook_interval(flight)
  for flips in 1..=50 {
    while flight.seconds < F64(flips) * interval { flight.step() }
    expect flight.flips.count == flips
    expect flight.alignment() * (if flips % 2 == 0 { 1.0 } else { -1.0 }) > 0.99
  }
}

// This watches the axis from the cabin, in degrees, and shares no code with the counter.
test "any flick of any tool keeps its momentum, and counts the reversals that a viewer sees" (
  additions: List<Addition>,
  x: i8,
  y: i8,
  z: i8,
) {
  set_time_limit(120s)
  built = lump(additions)
  axes = axes_of(built)
  start =
    throws.flicked(axes, turn_by(vector(0.3, 1.0, -0.5)), vector(F64(x), F64(y), F64(z) + 0.5))
  var flight = copy start, ends = List<Bool>()
  while flight.seconds < 5.0 {
    degrees = degrees_between(flight.attitude.rotate(axes.middle), start.momentum)
    is_lined_up = min(degrees, 180.0 - degrees) < 0.7071.acos().to_degrees()
    if is_lined_up and ends.last() != (degrees < 90.0) { ends.push(degrees < 90.0) }
    reversals = if axes.resistances.has_unstable_axis() { max(ends.size - 1, 0) } else { 0 }
    expect flight.flips.count == reversals
    flight.step()
  }

  before = flight.attitude
  flight.step()
  error = filmed_momentum(built, before, flight.attitude) - start.momentum
  expect error.length() < 0.001 * start.momentum.length()
  expect flight.energy().is_near(start.energy(), 0.001 * start.energy())
}

test "a spin about a stable axis never flips, even if it's badly aimed" {
  var flight = thrown(Preset.frame.build(), Throw { rank: each(Rank.least, Rank.most), miss: 30 })
  fly(edit flight, 30)
  expect flight.flips.count == 0
}

test "a tool at rest stays as it is" {
  var flight = throws.at_rest(axes_of(Preset.crank.build()), no_turn)
  fly(edit flight, 1)
  expect flight.attitude == no_turn and flight.energy() == 0.0
}

test "a flick gives the spin that was asked for, up to the top speed" {
  axes = axes_of(Preset.crank.build())
  attitude = turn_by(vector(0.3, 1.0, -0.5))
  (asked, given) = each((4.0, 4.0), (900.0, 2.5 * tau))
  flight = throws.flicked(axes, attitude, vector(0.0, asked, 0.0))
  expect (attitude.rotate(flight.own_spin()) - vector(0.0, given, 0.0)).length() < 1e-9
}

test "an antenna never adds energy, and borrows little momentum" (
  additions: List<Addition>,
  throw: Throw,
) {
  set_time_limit(120s)
  built = lump(additions)
  var flight = thrown(built, throw)
  flight.set_antenna(true)
  for _ in 0..3 {
    energy = flight.energy()
    fly(edit flight, 1)
    before = flight.attitude
    flight.step()
    borrowed = filmed_momentum(built, before, flight.attitude) - flight.momentum
    expect borrowed.length() < 0.031 * flight.momentum.length()
    expect flight.energy() <= energy * (1.0 + 1e-6)
  }
}
