// Puts together the picture of a tool in its glass ball.
import browser
import page { Rect }
import ../rules/flight { Flight }
import ../rules/geometry { Turn, Vector }
import ../rules/logbook { Sample }
import ../rules/model { Model }
import ../rules/whip { Whip }
import ./ball
import ./camera { Camera, Frame, Spot }
import ./hardware
import ./ink { Pen }
import ./marks

// Half the width and half the height of the momentum's label, in pixels.
const label_reach = 46.0
const label_rise = 8.0

// The ball leaves some room around the tool, and doesn't shrink to fit a very small one.
pub fn ball_radius(shown: Model) -> F64 { max(shown.radius * 1.15, 10.0) }

pub fn cabin_camera(frame: Frame, shown: Model, attitude: Turn) -> Camera {
  Camera(frame, 0.74, ball_radius(shown), attitude)
}

// The tool as it floats in the cabin. `button` is where one lies over the picture.
pub fn draw(
  pen: Pen,
  frame: Frame,
  shown: Model,
  motion: Flight,
  whip: Whip,
  path: [Sample],
  button: Rect?,
) {
  eye = cabin_camera(frame, shown, motion.attitude)
  var solids = hardware.solids(shown) + marks.wires(shown.axes, eye.radius)
  if motion.has_antenna { solids.append(hardware.antenna(whip.curve(shown))) }

  ball.draw_far_half(pen, eye, shown.axes, path)
  hardware.draw(pen, eye, solids)
  ball.draw_near_half(pen, eye, shown.axes, path)
  if motion.own_momentum().normalize() is some(heading) { draw_momentum(pen, eye, heading, button) }
}

// An arrow that's run through the ball, like a skewer.
fn draw_momentum(pen: Pen, eye: Camera, heading: Vector, button: Rect?) {
  // The head's end comes last, so that the head is dimmed with it when it's behind the ball.
  for end in [-heading, heading] {
    pen.global_alpha = if eye.on_ball(end).depth < -0.4 { 0.4 } else { 1.0 }
    ink.line(pen, [eye.on_ball(end.scale(1.07)), eye.on_ball(end.scale(1.2))], ink.chalk, 3.0)
  }

  (neck, tip) = (eye.on_ball(heading.scale(1.2)), eye.on_ball(heading.scale(1.28)))
  (x, y) = ((tip.y - neck.y) * 0.4, (neck.x - tip.x) * 0.4)
  ink.shape(pen, [tip, neck.shifted(x, y), neck.shifted(-x, -y)], ink.chalk)
  beside = Spot { x: neck.x, y: if tip.y > neck.y { tip.y + 18.0 } else { tip.y - 18.0 } }
  foot = eye.on_ball(heading.scale(1.07))
  ink.label(pen, "momentum", kept_clear(kept_in_frame(beside, eye), button, foot), ink.chalk)
  pen.global_alpha = 1
}

// Moves a label far enough from the frame's edges that it isn't cut off.
fn kept_in_frame(at: Spot, eye: Camera) -> Spot {
  (width, height) = (2.0 * eye.center.x, 2.0 * eye.center.y)
  Spot {
    x: max(min(at.x, width - label_reach), label_reach),
    y: max(min(at.y, height - label_rise), label_rise),
  }
}

// Lifts a label that the button would cover, until it's above both that and the arrow's foot.
fn kept_clear(at: Spot, button: Rect?, foot: Spot) -> Spot {
  cover = button else return at
  words = Rect {
    x: at.x - label_reach,
    y: at.y - label_rise,
    width: 2.0 * label_reach,
    height: 2.0 * label_rise,
  }

  if words.overlaps(cover) { Spot { x: at.x, y: min(cover.y, foot.y) - label_rise } } else { at }
}
