import math { pi, tau }
import ./behavior { Behavior }
import ./forecast
import ./geometry { degrees_between, no_turn, vector }
import ./map_spot { MapSpot }
import ./presets { Preset }
import ./ranking { Resistances }
import ./samples { Addition, NearTie, axes_of, lump, momentum_of_parts, spelled }
import ./throws { Miss, Throw }
import ./tool { Tool }

fn thrown(built: Tool, throw: Throw) -> Flight { throws.aimed(axes_of(built), throw) }

fn fly(edit flight: Flight, seconds: Int) {
  for _ in 0..seconds * 480 { flight.step() }
}

// Measures the momentum as a camera would, from how far each rod and bolt moves in one step. It
// uses neither the tensor, the axes nor the momentum that the flight keeps.
fn filmed_momentum(built: Tool, before: Turn, after: Turn) -> Vector {
  spin = before.inverse().times(after).to_rotation_vector().scale(1.0 / step_seconds)
  before.slerp(after, 0.5).rotate(momentum_of_parts(built, spin))
}

test "the parts of any tool keep the momentum and energy of the throw" (
  additions: List<Addition>,
  throw: Throw,
) {
  set_time_limit(120s)
  built = lump(additions)
  start = thrown(built, throw)
  var flight = copy start
  for _ in 0..3 {
    fly(edit flight, 1)
    before = flight.attitude
    flight.step()
    error = filmed_momentum(built, before, flight.attitude) - start.momentum
    expect error.length() < 0.001 * start.momentum.length()
    expect flight.energy().is_near(start.energy(), 0.001 * start.energy())
  }
}

// The exact time between reversals, from Landau and Lifshitz's Mechanics, section 37.
fn textbook_interval(flight: Flight) -> F64 {
  resistances = flight.axes.resistances
  (i1, i2, i3) = (resistances.least, resistances.middle, resistances.most)
  (e2, m2) = (2.0 * flight.energy(), flight.momentum.length_squared())
  k2 = (i2 - i1) * (e2 * i3 - m2) / ((i3 - i2) * (m2 - e2 * i1))
  var means = (1.0, (1.0 - k2).sqrt())
  for _ in 0..20 {
    means = ((means.0 + means.1) / 2.0, (means.0 * means.1).sqrt())
  }

  pi / means.0 * (i1 * i2 * i3 / ((i3 - i2) * (m2 - e2 * i1))).sqrt()
}

test "fifty flips come one at a time, when the textbook says" {
  preset = each(Preset.handle, Preset.wing_nut, Preset.frame, Preset.crank)
  var flight = thrown(preset.build(), each(Throw {}, Throw { rpm: 150, miss: 1 }))
  interval = textbook_interval(flight)
  for flips in 1..=50 {
    while flight.seconds < F64(flips) * interval { flight.step() }
    expect flight.flips.count == flips
    expect flight.alignment() * (if flips % 2 == 0 { 1.0 } else { -1.0 }) > 0.99
  }
}

// This watches the axis from the cabin, in degrees, and shares no code with the counter.
test "any flick of any tool keeps its momentum, and counts the reversals that a viewer sees" (
  additions: List<Addition>,
  x: i8,
  y: i8,
  z: i8,
) {
  set_time_limit(120s)
  built = lump(additions)
  axes = axes_of(built)
  start =
    throws.flicked(axes, turn_by(vector(0.3, 1.0, -0.5)), vector(F64(x), F64(y), F64(z) + 0.5))
  var flight = copy start, ends = List<Bool>()
  while flight.seconds < 5.0 {
    degrees = degrees_between(flight.attitude.rotate(axes.middle), start.momentum)
    is_lined_up = min(degrees, 180.0 - degrees) < 0.7071.acos().to_degrees()
    if is_lined_up and ends.last() != (degrees < 90.0) { ends.push(degrees < 90.0) }
    reversals = if axes.resistances.has_unstable_axis() { max(ends.size - 1, 0) } else { 0 }
    expect flight.flips.count == reversals
    flight.step()
  }

  before = flight.attitude
  flight.step()
  error = filmed_momentum(built, before, flight.attitude) - start.momentum
  expect error.length() < 0.001 * start.momentum.length()
  expect flight.energy().is_near(start.energy(), 0.001 * start.energy())
}

test "a spin about a stable axis never flips, even if it's badly aimed" {
  var flight = thrown(Preset.frame.build(), Throw { rank: each(Rank.least, Rank.most), miss: 30 })
  fly(edit flight, 30)
  expect flight.flips.count == 0
}

test "a tool at rest stays as it is" {
  var flight = throws.at_rest(axes_of(Preset.crank.build()), no_turn)
  fly(edit flight, 1)
  expect flight.attitude == no_turn and flight.energy() == 0.0
}

test "a flick gives the spin that was asked for, up to the top speed" {
  axes = axes_of(Preset.crank.build())
  attitude = turn_by(vector(0.3, 1.0, -0.5))
  (asked, given) = each((4.0, 4.0), (900.0, 2.5 * tau))
  flight = throws.flicked(axes, attitude, vector(0.0, asked, 0.0))
  expect (attitude.rotate(flight.own_spin()) - vector(0.0, given, 0.0)).length() < 1e-9
}

test "an antenna never adds energy, and borrows little momentum" (
  additions: List<Addition>,
  throw: Throw,
) {
  set_time_limit(120s)
  built = lump(additions)
  var flight = thrown(built, throw)
  flight.set_antenna(true)
  for _ in 0..3 {
    energy = flight.energy()
    fly(edit flight, 1)
    before = flight.attitude
    flight.step()
    borrowed = filmed_momentum(built, before, flight.attitude) - flight.momentum
    expect borrowed.length() < 0.031 * flight.momentum.length()
    expect flight.energy() <= energy * (1.0 + 1e-6)
  }
}

test "an antenna brings every ready-made tool to a flat spin" {
  var flight = thrown(Preset.all[each(0..7)].build(), Throw { rank: Rank.all[each(0..3)] })
  flight.set_antenna(true)
  fly(edit flight, 400)
  flat_energy = flight.momentum.length_squared() / (2.0 * flight.axes.resistances.most)
  expect flight.energy().is_near(flat_energy, 1e-4 * flat_energy)
}

// The final speed in rpm and the longest wait in seconds, read back from the page's own words.
fn promised(flight: Flight) -> (F64, F64) {
  sentence = forecast.sentence(flight)
  [.., speed, "rpm.", "That", "takes", count, unit, "at", "most."] = sentence.words().list() else {
    panic("that's no forecast")
  }

  size = match unit {
    "seconds" => 1.0
    "minutes" => 60.0
    "hours" => 3600.0
    else => panic("that's no unit")
  }

  (
    speed.to_float() else panic("that's no speed"),
    (count.to_float() else panic("that's no time")) * size,
  )
}

// A tool can only tip over as fast as its momentum allows, so its own clock is the time that one
// turn of its final twirl takes.
fn expect_to_settle(start: Flight) {
  var flight = copy start
  flight.set_antenna(true)
  (momentum, most) = (flight.momentum.length(), flight.axes.resistances.most)
  (rpm, longest_wait) = promised(flight)
  while Behavior.of(flight) != :settled {
    for _ in 0..48 { flight.step() }
    expect flight.seconds < 30.0 * tau * most / momentum and flight.seconds < longest_wait
  }

  // Two digits are within 5% of any number.
  expect (flight.own_spin().length() * 60.0 / tau).is_near(rpm, 0.055 * rpm)

  // It's as flat and steady as the page says, and stays so. That's checked at each step for a
  // second, and then ten times a second for two more turns.
  (flips, since) = (flight.flips.count, flight.seconds)
  while flight.seconds < since + 1.0 + 2.0 * tau * most / momentum {
    for _ in 0..(if flight.seconds < since + 1.0 { 1 } else { 48 }) { flight.step() }
    expect Behavior.of(flight) == :settled
    expect degrees_between(flight.flat_momentum(), flight.own_momentum()) < 1.0
    expect degrees_between(flight.own_spin(), flight.own_momentum()) < 3.0
    expect flight.energy() < 1.003 * momentum * momentum / (2.0 * most)
  }

  expect flight.flips.count == flips
}

test "any throw of any tool settles within thirty turns of its final twirl" (
  additions: List<Addition>,
  rank: Rank,
  miss: Miss,
) {
  set_time_limit(120s)
  expect_to_settle(thrown(lump(additions), Throw { rank, rpm: 150, miss }))
}

test "so does any flick" (additions: List<Addition>, x: i8, y: i8, z: i8) {
  set_time_limit(120s)
  spin = vector(F64(x), F64(y), F64(z) + 0.5).scale(100.0)
  expect_to_settle(throws.flicked(axes_of(lump(additions)), no_turn, spin))
}

test "so does the slowest throw" {
  set_time_limit(120s)
  expect_to_settle(thrown(each(Preset.all).build(), Throw { rank: each(Rank.all), rpm: 10 }))
}

test "so does a slender tool that's spun about its length" {
  set_time_limit(5m)

  // The second is the slenderest tool. The third nearly ties.
  (spelling, rpm) = each(("uuu", 70), ("uuuuudddddddddd", 150), ("uuuuu3dddddddddd3uuuuurlf", 150))
  expect_to_settle(thrown(spelled(spelling), Throw { rank: :least, rpm }))
}

test "so does a tool whose B and C nearly tie, even if its spin passes close by B" {
  set_time_limit(120s)
  (spelling, miss) = each(("r3u3bfdl", 17), ("3d3f2d1uu3dbur2ll2r", 21))
  expect_to_settle(thrown(spelled(spelling), Throw { rank: :least, rpm: 150, miss }))
}

// Generated tools seldom nearly tie, so this draws the resistances. B is short of C by anything
// from a tenth to a float's last digit.
test "so does any spin, however nearly B and C tie" (least: u8, gap: u8, y: i8, z: i8) {
  set_time_limit(120s)
  axes = Axes {
    least: vector(1.0, 0.0, 0.0),
    middle: vector(0.0, 1.0, 0.0),
    most: vector(0.0, 0.0, 1.0),
    resistances: Resistances {
      least: 0.3 + F64(least) / 500.0,
      middle: 1.0 - 10.0.pow(F64(gap) / 17.0 - 16.0),
      most: 1.0,
    },
  }

  expect_to_settle(throws.flicked(axes, no_turn, vector(100.0, F64(y), F64(z))))
}

// The antenna could carry any of these beyond 1°, since a spin about A turns C toward B.
test "so does a spin that's nearly flat already, whatever is left of it about A" (
  tie: NearTie,
  lean: i8,
  smallness: u8,
) {
  set_time_limit(120s)
  axes = tie.axes(digits: 16.0)
  about_b = (F64(lean) / 120.0).to_radians()
  about_a = 0.1 * axes.resistances.least * 10.0.pow(-F64(smallness) / 40.0)
  heading = axes.most + axes.middle.scale(about_b) + axes.least.scale(about_a)
  expect_to_settle(Flight(axes, turn_by(vector(0.3, 1.0, -0.5)), heading.scale(10.0)))
}

test "so does a perfect spin about any axis" {
  axes = axes_of(Preset.handle.build())
  expect_to_settle(throws.flicked(axes, no_turn, axes.direction(each(Rank.all)).scale(9.0)))
}

test "so does a throw from any spot on the map" (additions: List<Addition>, spot: MapSpot) {
  set_time_limit(120s)
  expect_to_settle(throws.from_spot(axes_of(lump(additions)), spot, 150))
}

// Rounding alone decides which way these tip.
test "so does a throw from the very end of A, or from beside B, even with a tie" {
  set_time_limit(120s)
  (tilt, bearing) = each((90, 0), (90, 180), (1, 0), (179, 90), (45, 0))
  built = each(Preset.all.map(preset => preset.build()) + [spelled("b3r3d")])
  expect_to_settle(throws.from_spot(axes_of(built), MapSpot { tilt, bearing }, 150))
}

// This one's lean dips under 1° and swells again, before it's under for good.
test "a tool isn't called settled too soon" {
  expect_to_settle(thrown(spelled("l3rd1"), Throw { rank: :least, rpm: 150, miss: 1 }))
}

// Here a whole step's drain would carry the tool past flat, and further out on the other side.
test "the slenderest tool stays settled at the top speed" {
  var flight = thrown(spelled("uuuuudddddddddd"), Throw { rank: :most, rpm: 150, miss: 30 })
  flight.set_antenna(true)
  fly(edit flight, 1)
  expect degrees_between(flight.own_spin(), flight.own_momentum()) < 1e-6
}
