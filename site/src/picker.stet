// The spot that's picked on the map, and how the map is turned. Neither touches the flight.
import extra/gestures
import ./address
import ./draw/camera { Camera, Frame, Spot }
import ./draw/map
import ./orbit
import ./rules/geometry { turn_by, vector }
import ./rules/map_spot { MapSpot }

const key_degrees = 10.0

pub var picked = address.opening_throw?.spot else MapSpot {}
var turn = map.first_turn

pub fn camera_for(frame: Frame) -> Camera { map.camera_for(frame, orbit.shown, @turn) }

pub fn pick(event: PointerEvent) {
  claim identical(orbit.motion, old orbit.motion)

  spin = camera_under(event).direction_at(Spot { x: event.x, y: event.y }) else return
  @picked = MapSpot.nearest(orbit.shown.axes, spin)
}

pub fn drag(event: PointerEvent, motion: gestures.Motion) {
  claim identical(orbit.motion, old orbit.motion) and @picked == old @picked

  pixels = camera_under(event).pixels
  roll(motion.dx / pixels, motion.dy / pixels)
}

// An arrow turns the map as a drag that way does. Returns false for any other key.
pub fn press(event: KeyEvent) -> Bool {
  claim identical(orbit.motion, old orbit.motion) and @picked == old @picked

  if event.alt or event.ctrl or event.meta { return false }
  step = key_degrees.to_radians()
  match event.key {
    "ArrowLeft" => roll(-step, 0.0)
    "ArrowRight" => roll(step, 0.0)
    "ArrowUp" => roll(0.0, -step)
    "ArrowDown" => roll(0.0, step)
    else => return false
  }

  true
}

// Carries the front of the ball by this many radians.
fn roll(across: F64, down: F64) { @turn = turn_by(vector(down, across, 0.0)).times(@turn) }

fn camera_under(event: PointerEvent) -> Camera {
  camera_for(Frame { width: event.width, height: event.height })
}

// Only this file can tie a field to the spot. A tied field goes back to what it held if the text
// turns out to be refused, so typing 180 doesn't leave 18.
pub view SpotFields() {
  <div class="pair">
    <label>
      <span>"Tilt " <small>"1° to 179°"</small></span>
      <input type="number" aria-label="Tilt" min="1" max="179" value={edit @picked.tilt}/>
    </label>
    <label>
      <span>"Bearing " <small>"0° to 359°"</small></span>
      <input type="number" aria-label="Bearing" min="0" max="359" value={edit @picked.bearing}/>
    </label>
  </div>
}
