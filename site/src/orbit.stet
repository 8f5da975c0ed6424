// The state of the tool that's floating in the cabin.
import browser
import ./rules/flight { Flight, step_seconds }
import ./rules/geometry { Vector, turn_by, vector }
import ./rules/logbook { Logbook }
import ./rules/model { Model }
import ./rules/presets { Preset }
import ./rules/throws { Throw }
import ./rules/tool { Tool }
import ./rules/whip { Whip }
import ./rules/ranking { Rank }

pub table Pace | label: Str | factor: F64 {
  slow         | "¼×"       | 0.25
  normal       | "1×"       | 1.0
  fast         | "4×"       | 4.0
}

pub table Mode | label: Str {
  spinning     | "Spin it"
  building     | "Build your own"
}

// A tool is built upright, and seen a little from above and to one side.
const on_bench = turn_by(vector(0.4, 0.0, 0.0)).times(turn_by(vector(0.0, -0.55, 0.0)))

pub var mode = Mode.spinning
pub var shown = Model.of(Preset.handle.build())
pub var aim = Throw {}
pub var motion = throws.aimed(@shown.axes, @aim)
pub var book = Logbook()
pub var antenna = Whip {}
pub var pace = Pace.normal
pub var is_paused = window.match_media("(prefers-reduced-motion: reduce)").matches
pub var is_held = false

pub fn load(built: Tool) {
  @shown = Model.of(built)
  match @mode {
    :spinning => spin_about(:middle)
    :building => launch(throws.at_rest(@shown.axes, @motion.attitude))
  }
}

pub fn set_mode(new_mode: Mode) {
  if new_mode == @mode { return }
  @mode = new_mode
  match new_mode {
    :spinning => spin_about(:middle)
    :building => launch(throws.at_rest(@shown.axes, on_bench))
  }
}

pub fn spin_about(rank: Rank) { throw(Throw { ..@aim, rank }) }

pub fn throw(new_aim: Throw) {
  @mode = :spinning
  @aim = new_aim
  launch(throws.aimed(@shown.axes, new_aim))
}

// Stops the tool, and turns it about a line in the cabin.
pub fn turn_in_hand(turn: Vector) {
  launch(throws.at_rest(@shown.axes, turn_by(turn).times(@motion.attitude)))
  @is_held = true
}

pub fn let_go(spin: Vector) {
  if @is_held and @mode == :spinning { launch(throws.flicked(@shown.axes, @motion.attitude, spin)) }
  @is_held = false
}

fn launch(new_motion: Flight) {
  has_antenna = @motion.has_antenna
  @motion = new_motion
  @motion.set_antenna(has_antenna)
  @book = Logbook()
  @is_held = false
  @is_paused = false
}

pub fn set_antenna(is_on: Bool) { @motion.set_antenna(is_on) }

pub fn set_pace(new_pace: Pace) { @pace = new_pace }

pub fn toggle_pause() { @is_paused = not @is_paused }

// Every step is the same length, so the motion doesn't depend on the screen's frame rate.
task pass_time {
  run while @mode == :spinning and not @is_paused

  var last_frame = await Window.next_frame()
  var owed_seconds = 0.0
  loop {
    now = await Window.next_frame()

    // A hidden tab gets no frames, so a long gap counts as a short one.
    owed_seconds += min(now - last_frame, 250.0) / 1000.0 * @pace.factor
    last_frame = now
    while owed_seconds >= step_seconds {
      @motion.step()
      @antenna.step(@motion.own_spin())
      @book.note(@motion)
      owed_seconds -= step_seconds
    }
  }
}
