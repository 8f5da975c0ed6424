// Puts together the pictures of a tool in its glass ball.
import browser
import extra/space
import ../rules/axes { Axes }
import ../rules/flight { Flight }
import ../rules/geometry { Turn, Vector, turn_by, vector }
import ../rules/logbook { Sample }
import ../rules/model { Model }
import ../rules/whip { Whip }
import ./ball
import ./camera { Camera, Frame }
import ./hardware
import ./ink { Pen }
import ./marks

// The ball leaves some room around the tool, and doesn't shrink to fit a very small one.
fn ball_radius(shown: Model) -> F64 { max(shown.radius * 1.15, 10.0) }

pub fn cabin_camera(frame: Frame, shown: Model, attitude: Turn) -> Camera {
  Camera(frame, 0.74, ball_radius(shown), attitude)
}

// The tool as it floats in the cabin.
pub fn draw(pen: Pen, frame: Frame, shown: Model, motion: Flight, antenna: Whip, path: [Sample]) {
  eye = cabin_camera(frame, shown, motion.attitude)
  var solids = hardware.solids(shown) + marks.wires(shown.axes, eye.radius)
  if motion.has_antenna { solids.append(hardware.antenna(antenna.curve(shown))) }

  ball.draw_far_half(pen, eye, shown.axes, path)
  hardware.draw(pen, eye, solids)
  ball.draw_near_half(pen, eye, shown.axes, path)
  if motion.own_momentum().normalize() is some(heading) { draw_momentum(pen, eye, heading) }
}

// An arrow that's run through the ball, like a skewer.
fn draw_momentum(pen: Pen, eye: Camera, heading: Vector) {
  for end in [heading, -heading] {
    ink.line(pen, [eye.on_ball(end.scale(1.07)), eye.on_ball(end.scale(1.2))], ink.chalk, 3.0)
  }

  (neck, tip) = (eye.on_ball(heading.scale(1.2)), eye.on_ball(heading.scale(1.28)))
  (x, y) = ((tip.y - neck.y) * 0.4, (neck.x - tip.x) * 0.4)
  ink.shape(pen, [tip, neck.shifted(x, y), neck.shifted(-x, -y)], ink.chalk)
  ink.label(pen, "momentum", neck.shifted(-12.0, -24.0), ink.chalk)
}

// The same ball, as it looks to someone who tumbles along with it.
pub fn draw_held_still(pen: Pen, frame: Frame, shown: Model, path: [Sample]) {
  eye = Camera(frame, 0.88, ball_radius(shown), facing_middle_axis(shown.axes))
  ball.draw_far_half(pen, eye, shown.axes, path)
  hardware.draw(pen, eye, hardware.solids(shown))
  ball.draw_near_half(pen, eye, shown.axes, path)
}

// The middle axis points nearly at the viewer, with a tilt that shows the ends of the others too.
fn facing_middle_axis(axes: Axes) -> Turn {
  square_on = space.Quat.from_mat3(space.Mat3 { x: axes.most, y: axes.least, z: axes.middle })
  tilt = turn_by(vector(0.4, -0.5, 0.0))
  tilt.times((square_on else panic("the axes are square to each other")).inverse())
}
