// What the pointer does in the cabin. A drag catches the tool and turns it, and a flick spins it.
import extra/gestures
import ./draw/bench
import ./draw/camera { Camera, Frame, Spot }
import ./draw/scene
import ./orbit
import ./rules/geometry { Vector, vector }
import ./workshop

var pointers = gestures.Pointers.new()
var flick = gestures.Flick.new()

pub fn press(event: PointerEvent) {
  if event.button != 0 { return }
  @pointers.press(event)
  @flick = gestures.Flick.new()
}

pub fn move(event: PointerEvent) {
  claim orbit.is_held or identical(orbit.motion, old orbit.motion)

  motion = @pointers.move(event) else return
  @flick.add(motion, event.time_stamp)
  orbit.turn_in_hand(rolled(event, motion.dx, motion.dy))
}

pub fn lift(event: PointerEvent) {
  claim if old orbit.mode == :spinning and not old orbit.is_held {
    identical(orbit.motion, old orbit.motion)
  }

  is_click = @pointers.lift(event)
  if is_click and orbit.mode == :building { choose(event) }
  if @pointers.count() > 0 { return }

  // The speed is in pixels a millisecond.
  (across, down) = @flick.speed(event.time_stamp) else (0.0, 0.0)
  orbit.let_go(rolled(event, across, down).scale(1000.0))
}

pub fn cancel(event: PointerEvent) {
  claim if not old orbit.is_held { identical(orbit.motion, old orbit.motion) }

  @pointers.cancel(event)
  if @pointers.count() == 0 { orbit.let_go(geometry.zero) }
}

fn choose(event: PointerEvent) {
  click = Spot { x: event.x, y: event.y }
  choice = bench.choice_at(click, camera_for(event), orbit.shown, workshop.selected) else return
  match choice {
    :joint(cell) => workshop.select(cell)
    :new_rod(to) => workshop.add_rod(to)
  }
}

// The turn that carries the front of the glass ball this many pixels.
fn rolled(event: PointerEvent, across: F64, down: F64) -> Vector {
  vector(down, across, 0.0).scale(1.0 / camera_for(event).pixels)
}

fn camera_for(event: PointerEvent) -> Camera {
  frame = Frame { width: event.width, height: event.height }
  scene.cabin_camera(frame, orbit.shown, orbit.motion.attitude)
}
