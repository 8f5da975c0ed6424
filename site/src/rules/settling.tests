// With the antenna on, any tool settles in time, and is then flat and steady.
import math { tau }
import ./axes { Axes }
import ./behavior { Behavior }
import ./flight { Flight }
import ./forecast
import ./geometry { degrees_between, no_turn, turn_by, vector }
import ./map_spot { MapSpot }
import ./presets { Preset }
import ./ranking { Rank }
import ./samples {
  Addition, NearTie, axes_of, fly, lump, near_tie_of_28, near_tie_of_36, spelled, thrown,
}
import ./throws { Miss, Throw }

test "an antenna brings every ready-made tool to a flat spin" {
  var flight = thrown(Preset.all[each(0..7)].build(), Throw { rank: Rank.all[each(0..3)] })
  flight.set_antenna(true)
  fly(edit flight, 400)
  flat_energy = flight.momentum.length_squared() / (2.0 * flight.axes.resistances.most)
  expect flight.energy().is_near(flat_energy, 1e-4 * flat_energy)
}

// The final speed in rpm and the longest wait in seconds, read back from the page's own words.
fn promised(flight: Flight) -> (F64, F64) {
  sentence = forecast.sentence(flight)
  [.., speed, "rpm.", "That", "takes", count, unit, "at", "most."] = sentence.words().list() else {
    panic("that's no forecast")
  }

  size = match unit {
    "seconds" => 1.0
    "minutes" => 60.0
    "hours" => 3600.0
    else => panic("that's no unit")
  }

  (
    speed.to_float() else panic("that's no speed"),
    (count.to_float() else panic("that's no time")) * size,
  )
}

// A tool can only tip over as fast as its momentum allows, so its own clock is the time that one
// turn of its final twirl takes.
fn turn_seconds(flight: Flight) -> F64 {
  tau * flight.axes.resistances.most / flight.momentum.length()
}

// Switches the antenna on and waits for "Settled", which has to come as the forecast says.
fn settle(start: Flight) -> Flight {
  var flight = copy start
  flight.set_antenna(true)
  (rpm, longest_wait) = promised(flight)
  while Behavior.of(flight) != :settled {
    for _ in 0..48 { flight.step() }
    expect flight.seconds < 30.0 * turn_seconds(flight) and flight.seconds < longest_wait
  }

  // Two digits are within 5% of any number.
  expect (flight.own_spin().length() * 60.0 / tau).is_near(rpm, 0.055 * rpm)
  flight
}

// A flat twirl is about the axis of most resistance, or any that ties with it.
fn expect_flat_and_steady(flight: Flight) {
  (about, momentum) = (flight.axes.resistances, flight.own_momentum())
  flat =
    flight.axes.stretch(momentum, rank => if about.about(rank) == about.most { 1.0 } else { 0.0 })
  expect Behavior.of(flight) == :settled
  expect degrees_between(flat, momentum) < 1.0
  expect degrees_between(flight.own_spin(), momentum) < 3.0
  expect flight.energy() < 1.003 * momentum.length_squared() / (2.0 * about.most)
}

// Once it's settled, it's checked at each step for a second, and then ten times a second for two
// more turns.
fn expect_to_settle(start: Flight) {
  var flight = settle(start)
  (flips, since) = (flight.flips.count, flight.seconds)
  while flight.seconds < since + 1.0 + 2.0 * turn_seconds(flight) {
    for _ in 0..(if flight.seconds < since + 1.0 { 1 } else { 48 }) { flight.step() }
    expect_flat_and_steady(flight)
  }

  expect flight.flips.count == flips
}

test "any throw of any tool settles within thirty turns of its final twirl" (
  additions: List<Addition>,
  rank: Rank,
  miss: Miss,
) {
  set_time_limit(120s)
  expect_to_settle(thrown(lump(additions), Throw { rank, rpm: 150, miss }))
}

test "so does any flick" (additions: List<Addition>, x: i8, y: i8, z: i8) {
  set_time_limit(120s)
  spin = vector(F64(x), F64(y), F64(z) + 0.5).scale(100.0)
  expect_to_settle(throws.flicked(axes_of(lump(additions)), no_turn, spin))
}

test "so does the slowest throw" {
  set_time_limit(120s)
  expect_to_settle(thrown(each(Preset.all).build(), Throw { rank: each(Rank.all), rpm: 10 }))
}

test "so does a slender tool that's spun about its length" {
  set_time_limit(5m)

  // The second is the slenderest tool. The third nearly ties.
  (spelling, rpm) = each(("uuu", 70), ("uuuuudddddddddd", 150), ("uuuuu3dddddddddd3uuuuurlf", 150))
  expect_to_settle(thrown(spelled(spelling), Throw { rank: :least, rpm }))
}

test "so does a tool whose B and C nearly tie, even if its spin passes close by B" {
  set_time_limit(120s)
  (spelling, miss) = each(("r3u3bfdl", 17), ("3d3f2d1uu3dbur2ll2r", 21))
  expect_to_settle(thrown(spelled(spelling), Throw { rank: :least, rpm: 150, miss }))
}

// A has from 0.85 of C's resistance down to 0.3. A slenderer tool takes too long to fly many times.
type Stout = u8 where it <= 29

// Generated numbers are often small, which here gives the nearest ties.
test "so does any spin, however nearly B and C tie" (slenderness: Stout, gap: u8, b: i8, c: i8) {
  set_time_limit(120s)
  axes = NearTie { is_near_least: false, slenderness, nearness: 255 - gap }.axes(digits: 16.0)
  spin = axes.least.scale(100.0) + axes.middle.scale(F64(b)) + axes.most.scale(F64(c))
  expect_to_settle(throws.flicked(axes, no_turn, spin))
}

// The antenna could carry any of these beyond 1°, since a spin about A turns C toward B.
test "so does a spin that's nearly flat already, whatever is left of it about A" (
  tie: NearTie,
  lean: i8,
  smallness: u8,
) {
  set_time_limit(120s)
  axes = tie.axes(digits: 16.0)
  about_b = (F64(lean) / 120.0).to_radians()
  about_a = 0.1 * axes.resistances.least * 10.0.pow(-F64(smallness) / 40.0)
  heading = axes.most + axes.middle.scale(about_b) + axes.least.scale(about_a)
  expect_to_settle(Flight(axes, turn_by(vector(0.3, 1.0, -0.5)), heading.scale(10.0)))
}

test "so does a perfect spin about any axis" {
  axes = axes_of(Preset.handle.build())
  expect_to_settle(throws.flicked(axes, no_turn, axes.direction(each(Rank.all)).scale(9.0)))
}

test "so does a throw from any spot on the map" (additions: List<Addition>, spot: MapSpot) {
  set_time_limit(120s)
  expect_to_settle(throws.from_spot(axes_of(lump(additions)), spot, 150))
}

// Rounding alone decides which way these tip.
test "so does a throw from the very end of A, or from beside B, even with a tie" {
  set_time_limit(120s)
  (tilt, bearing) = each((90, 0), (90, 180), (1, 0), (179, 90), (45, 0))
  built = each(Preset.all.map(preset => preset.build()) + [spelled("b3r3d")])
  expect_to_settle(throws.from_spot(axes_of(built), MapSpot { tilt, bearing }, 150))
}

// This one's lean dips under 1° and swells again, before it's under for good.
test "a tool isn't called settled too soon" {
  expect_to_settle(thrown(spelled("l3rd1"), Throw { rank: :least, rpm: 150, miss: 1 }))
}

// Here a whole step's drain would carry the tool past flat, and further out on the other side.
test "the slenderest tool stays settled at the top speed" {
  var flight = thrown(spelled("uuuuudddddddddd"), Throw { rank: :most, rpm: 150, miss: 30 })
  flight.set_antenna(true)
  fly(edit flight, 1)
  expect degrees_between(flight.own_spin(), flight.own_momentum()) < 1e-6
}

// Its final twirl is anything from 10 radians a second down to the slowest throw's 0.0004, which is
// too slow to watch for two more turns.
fn just_short_of_flat(axes: Axes, slowness: u8) -> Flight {
  speed = 10.0.pow(1.0 - F64(slowness) / 58.0)
  lean = (1.0 + 0.05 * speed).to_radians()
  Flight(axes, no_turn, (axes.most + axes.middle.scale(lean.tan())).scale(speed))
}

test "any near tie gets over the edge of flat, however slowly it turns" (
  tie: NearTie,
  slowness: u8,
) {
  set_time_limit(120s)
  expect_flat_and_steady(settle(just_short_of_flat(tie.axes(digits: 16.0), slowness)))
}

test "so does a slow one that ties to a hundred-millionth" {
  tie = NearTie { is_near_least: false, slenderness: 0, nearness: 220 }
  expect_flat_and_steady(settle(just_short_of_flat(tie.axes(), 228)))
}

// The last is the slowest throw to settle that's known, and 8,022 seconds is thirty of its turns.
test "by plain waiting, a very near tie settles in time and stays settled" {
  set_time_limit(5m)
  (spelling, rpm, longest_wait, watch) = each(
    (near_tie_of_36, 70, 240.0, 600.0),
    (near_tie_of_28, 10, 600.0, 60.0),
    ("dd1d2d3d3ufbuuuuuu1u2u3u3dlrdddd", 85, 8022.0, 60.0),
  )
  axes = axes_of(spelled(spelling))
  var motion = throws.from_spot(axes, MapSpot { tilt: 90, bearing: 0 }, rpm)
  motion.set_antenna(true)
  while Behavior.of(motion) != :settled {
    motion.step()
    expect motion.seconds < longest_wait
  }

  end = motion.seconds + watch
  while motion.seconds < end {
    motion.step()
    expect Behavior.of(motion) == :settled
  }
}

// With the antenna off, the little that's left about A swings this one's lean out to B.
test "a near tie that drifts off flat without its antenna has to settle again" {
  set_time_limit(120s)
  axes = NearTie { is_near_least: false, slenderness: 30, nearness: 255 }.axes()
  var motion = Flight(axes, no_turn, (axes.most + axes.least.scale(5e-6)).scale(10.0))
  motion.set_antenna(true)
  motion.step()
  expect Behavior.of(motion) == :settled
  motion.set_antenna(false)
  while degrees_between(motion.own_momentum(), axes.most) < 1.0 { motion.step() }
  motion.set_antenna(true)
  expect Behavior.of(motion) == :draining
}
