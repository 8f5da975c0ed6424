// The state of the tool that's floating in the cabin. Only this file can replace the flight, so
// each function here that changes it has a claim that says how.
import browser
import ./address
import ./rules/behavior { Behavior }
import ./rules/flight { Flight, steps_a_second }
import ./rules/geometry { Vector, turn_by, vector }
import ./rules/logbook { Logbook }
import ./rules/map_spot { MapSpot }
import ./rules/model { Model }
import ./rules/ranking { Rank }
import ./rules/throws { Rpm, Throw }
import ./rules/tool { Tool }
import ./rules/whip { Whip }

pub table Pace | label: Str | factor: F64 {
  slow         | "¼×"       | 0.25
  normal       | "1×"       | 1.0
  fast         | "4×"       | 4.0
}

pub table Mode | label: Str {
  spinning     | "Spin it"
  building     | "Build your own"
}

// What the viewer has set. `thrown_from` is the spot on the map that this flight came from, if any.
pub data Settings { pace: Pace, aim: Throw, thrown_from: MapSpot? }

// What the caption tells of. With nothing else going on, that's what the flight is doing.
pub type Status = building | paused | held | skipping | floating(Behavior)

// A tool is built upright, and seen a little from above and to one side.
pub const bench_attitude = turn_by(vector(0.4, 0.0, 0.0)).times(turn_by(vector(0.0, -0.55, 0.0)))

pub var mode = Mode.spinning
pub var shown = Model.of(address.opening_tool)

pub var settings = Settings {
  pace: :normal,
  aim: address.opening_throw.map(linked => Throw { rpm: linked.rpm }) else Throw {},
  thrown_from: address.opening_throw?.spot,
}

pub var motion = first_throw(@shown)
pub var book = Logbook()
pub var whip = Whip {}  // This is only the antenna's drawn shape.
pub var is_paused = window.match_media("(prefers-reduced-motion: reduce)").matches
pub var is_held = false
pub var is_skipping = false

pub live status: Status = if @mode == :building {
  :building
} else if @is_paused {
  :paused
} else if @is_held {
  :held
} else if @is_skipping {
  :skipping
} else {
  :floating(Behavior.of(@motion))
}

// The forecast and "Skip to the twirl" are there just while this is true.
pub live is_losing_energy = @status == :floating(:draining)

// What's flying is the tool that's shown, and the chart numbers the same flips as the counter.
tested claim @motion.axes == @shown.axes
tested claim (@book.flips.last()?.number else 0) == @motion.flips.count

// A tool that's held or on the bench is at rest.
tested claim if @is_held or @mode == :building { @motion.momentum == geometry.zero }

// Only a tool that's flying freely with its antenna is ever skipped ahead.
tested claim if @is_skipping {
  @mode == :spinning and @motion.has_antenna and not @is_paused and not @is_held
}

// The balls join each sample to the next, so a gap in time would be a streak.
tested claim every i in 1..@book.samples.size {
  @book.samples[i].seconds - @book.samples[i - 1].seconds < 0.025
}

fn first_throw(first: Model) -> Flight {
  linked = address.opening_throw else return throws.aimed(first.axes, Throw {})
  var thrown = throws.from_spot(first.axes, linked.spot, linked.rpm)
  thrown.set_antenna(linked.has_antenna)
  thrown
}

pub fn load(built: Tool) {
  claim identical(@shown.tool, built)
  claim snapshot().has_new_flight_from(none)

  @shown = Model.of(built)
  match @mode {
    :spinning => spin_about(:middle)
    :building => launch(throws.at_rest(@shown.axes, @motion.attitude))
  }
}

pub fn set_mode(new_mode: Mode) {
  claim if new_mode == old @mode {
    identical(@motion, old @motion)
  } else {
    snapshot().has_new_flight_from(none)
  }

  if new_mode == @mode { return }
  @mode = new_mode
  match new_mode {
    :spinning => spin_about(:middle)
    :building => launch(throws.at_rest(@shown.axes, bench_attitude))
  }
}

pub fn spin_about(rank: Rank) {
  claim @settings.aim.rank == rank and identical(@shown, old @shown)
  claim snapshot().has_new_flight_from(none)

  throw(Throw { ..@settings.aim, rank })
}

pub fn throw(new_aim: Throw) {
  claim @settings.aim == new_aim and identical(@shown, old @shown)
  claim snapshot().has_new_flight_from(none)

  @mode = :spinning
  @settings.aim = new_aim
  launch(throws.aimed(@shown.axes, new_aim))
}

pub fn throw_from(spot: MapSpot) {
  claim @settings.aim == old @settings.aim and identical(@shown, old @shown)
  claim snapshot().has_new_flight_from(spot) and not @is_paused
  claim @motion.has_antenna == old @motion.has_antenna

  launch(throws.from_spot(@shown.axes, spot, @settings.aim.rpm))
  @settings.thrown_from = spot
}

// Throws again, from this flight's spot if it has one.
pub fn set_speed(rpm: Rpm) {
  claim @settings.aim == Throw { ..old @settings.aim, rpm }
  claim snapshot().has_new_flight_from(old @settings.thrown_from)

  spot = @settings.thrown_from else return throw(Throw { ..@settings.aim, rpm })
  @settings.aim.rpm = rpm
  throw_from(spot)
}

// Stops the tool, and turns it about a line in the cabin.
pub fn turn_in_hand(turn: Vector) {
  claim snapshot().has_new_flight_from(none) and @motion.momentum == geometry.zero

  launch(throws.at_rest(@shown.axes, turn_by(turn).times(@motion.attitude)))
  @is_held = true
}

pub fn let_go(spin: Vector) {
  claim identical(@motion, old @motion) or (old @is_held and snapshot().has_new_flight_from(none))

  if @is_held and @mode == :spinning { launch(throws.flicked(@shown.axes, @motion.attitude, spin)) }
  @is_held = false
}

fn launch(new_motion: Flight) {
  claim identical(@motion.axes, new_motion.axes) and identical(@motion.flips, new_motion.flips)
  claim identical(@motion.momentum, new_motion.momentum)
  claim identical(@shown, old @shown) and @settings.aim == old @settings.aim
  claim @settings.thrown_from is none
    and not @is_paused
    and @motion.has_antenna == old @motion.has_antenna
  claim not @is_skipping

  has_antenna = @motion.has_antenna
  @motion = new_motion
  @motion.set_antenna(has_antenna)
  @settings.thrown_from = none
  @book = Logbook()
  @is_held = false
  @is_paused = false
  @is_skipping = false
}

pub fn set_antenna(is_on: Bool) {
  claim identical(@motion.momentum, old @motion.momentum)
  claim identical(@motion.flips, old @motion.flips) and @motion.has_antenna == is_on
  claim @is_skipping == (old @is_skipping and is_on)

  @motion.set_antenna(is_on)
  if not is_on { @is_skipping = false }
}

pub fn set_pace(new_pace: Pace) {
  claim identical(@motion, old @motion) and @is_skipping == old @is_skipping

  @settings.pace = new_pace
}

pub fn toggle_pause() {
  claim identical(@motion, old @motion) and not @is_skipping

  @is_paused = not @is_paused
  @is_skipping = false
}

pub fn step() {
  claim identical(@motion.momentum, old @motion.momentum)
  claim @motion.has_shown_counter(old @motion.flips.seen)
  claim identical(@motion, stepped(old @motion)) and @motion.has_antenna == old @motion.has_antenna

  @motion.step()
  @whip.step(@motion.own_spin())
  @book.note(@motion)
}

pub fn start_skip() {
  spec is_free = old (@mode == :spinning and not @is_paused and not @is_held)
  claim identical(@motion, old @motion) and @is_paused == old @is_paused
  claim @settings == old @settings
  claim @is_skipping == (old @is_skipping or (is_free and Behavior.of(@motion) == :draining))

  if @is_losing_energy { @is_skipping = true }
}

// A skip takes the same steps as waiting does, so it misses no flip and no part of the spin's path.
pub fn skip_a_second() {
  claim identical(@motion, waited(old @motion, if old @is_skipping { steps_a_second } else { 0 }))
  claim identical(@motion.momentum, old @motion.momentum)
  claim @motion.has_antenna == old @motion.has_antenna and @is_paused == old @is_paused
  claim @settings == old @settings

  // It never starts a skip, and never leaves one short of the twirl.
  claim if not old @is_skipping { not @is_skipping }
  claim if old @is_skipping and not @is_skipping { Behavior.of(@motion) == :settled }

  if not @is_skipping { return }
  for count in 0..steps_a_second {
    invariant identical(@motion, waited(old @motion, count))
    invariant identical(@motion.momentum, old @motion.momentum)
    invariant @motion.has_antenna == old @motion.has_antenna and @is_paused == old @is_paused
    invariant @settings == old @settings

    step()
  }

  if Behavior.of(@motion) == :settled { @is_skipping = false }
}

// The rest is only for the claims above. A spec function can't read a var, so this does it for one.
fn snapshot() -> Snapshot {
  Snapshot {
    shown: @shown,
    motion: @motion,
    thrown_from: @settings.thrown_from,
    is_skipping: @is_skipping,
  }
}

data Snapshot { shown: Model, motion: Flight, thrown_from: MapSpot?, is_skipping: Bool }

// A new flight is of the tool that's shown, has no flips yet and isn't being skipped.
spec fn Snapshot.has_new_flight_from(self, spot: MapSpot?) -> Bool {
  identical(@motion.axes, @shown.axes)
    and @motion.flips.count == 0
    and @thrown_from == spot
    and not @is_skipping
}

// This can't be a spec function, since a step isn't proved to return.
fn stepped(before: Flight) -> Flight {
  var after = copy before
  after.step()
  after
}

// Where waiting for this many steps leaves a flight.
spec fn waited(before: Flight, steps: Int) -> Flight {
  if steps <= 0 { before } else { stepped(waited(before, steps - 1)) }
}
