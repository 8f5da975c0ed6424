// Draws the glass ball as it looks to someone who tumbles along with it, with the map on it.
import browser
import extra/space
import ../rules/atlas { Atlas }
import ../rules/axes { Axes }
import ../rules/geometry { Turn, Vector, turn_by, vector }
import ../rules/logbook { Sample }
import ../rules/loops { Loop }
import ../rules/map_spot { MapSpot }
import ../rules/model { Model }
import ./ball
import ./camera { Camera, Frame, Spot }
import ./hardware
import ./ink { Pen }
import ./marks
import ./scene

pub const shading_color = "#ff6b8138"

// B points nearly at the viewer, with a tilt that shows the ends of the others too.
pub const first_turn = turn_by(vector(0.4, -0.5, 0.0))

// `turn` is from the view that has B pointing at the viewer, A up and C to the right.
pub fn camera_for(frame: Frame, shown: Model, turn: Turn) -> Camera {
  axes = shown.axes
  square_on = space.Quat.from_mat3(space.Mat3 { x: axes.most, y: axes.least, z: axes.middle })
  attitude = turn.times((square_on else panic("the axes are square to each other")).inverse())
  Camera(frame, 0.88, scene.ball_radius(shown), attitude)
}

// All that stays the same as time passes. The far side's paths would tangle with the near side's,
// so only the picked one shows through.
pub fn draw_ground(pen: Pen, eye: Camera, shown: Model, picked: MapSpot) {
  ball.draw_glass(pen, eye)
  hardware.draw(pen, eye, hardware.solids(shown))

  // The tool is dimmed, so that its brass can't be taken for the light.
  ink.disc(pen, eye.center, eye.pixels, "#0a1426a8")
  ink.stroke(pen, "#a9d0ff70", 1.2)

  map = Atlas.of(shown.axes)
  if not map.shading_edges.is_empty() { shade_outside(pen, eye, map.shading_edges) }

  // This goes first, since in a near tie it could hide both the dividing lines.
  draw_picked_path(pen, loops.path_from(shown.axes, picked).map(spin => eye.on_ball(spin)))
  for path in map.loops {
    draw_loop(pen, eye, path, marks.color(shown.axes, path.around), 1.0)
  }

  for path in map.dividers {
    draw_loop(pen, eye, path, marks.color(shown.axes, :middle), 1.75)
  }
}

// What goes over the ground: the yellow light and its path, the axes' ends and the picked spot.
pub fn draw_flight(pen: Pen, eye: Camera, axes: Axes, picked: MapSpot, path: [Sample]) {
  for is_near_side in [false, true] {
    ball.draw_path(pen, eye, path, is_near_side, faintest: 0.6)
    marks.draw_ends(pen, eye, axes, is_near_side)
  }

  draw_picked_spot(pen, eye.on_ball(picked.direction(axes)))
}

fn draw_loop(pen: Pen, eye: Camera, path: Loop, color: Str, width: F64) {
  ball.trace_side(pen, path.points().map(spin => eye.on_ball(spin)), true)
  ink.stroke(pen, color, width)
}

// Shades the near side, and leaves a hole for each edge.
fn shade_outside(pen: Pen, eye: Camera, edges: [Loop]) {
  pen.save()
  ink.trace_circle(pen, eye.center, eye.pixels)
  pen.clip()
  for edge in edges {
    corners = edge.points().filter_map(spin => hole_corner(eye, eye.on_ball(spin)))
    first = corners.first() else continue
    pen.move_to(first.x, first.y)
    for corner in corners { pen.line_to(corner.x, corner.y) }
  }

  pen.fill_style = shading_color
  pen.fill(:evenodd)
  pen.restore()
}

// Where an edge goes over the ball's rim, its hole runs out past the rim and closes there. No hole
// is 140° wide, so at three radii the line that closes it misses the ball.
fn hole_corner(eye: Camera, spot: Spot) -> Spot? {
  if spot.is_near_side() { return spot }
  if spot.depth < 0.0 { return none }
  eye.center.shifted(3.0 * (spot.x - eye.center.x), 3.0 * (spot.y - eye.center.y))
}

// It's a track with two rails, so that it still shows when the yellow path runs along it.
fn draw_picked_path(pen: Pen, spots: [Spot]) {
  for is_near_side in [false, true] {
    ball.trace_side(pen, spots, is_near_side)
    ink.stroke(pen, if is_near_side { ink.chalk } else { "#eef3fb48" }, 6.5)
    ink.stroke(pen, if is_near_side { ink.night } else { "#070b1480" }, 4.0)
  }
}

// The ring is wide enough to go around an axis's letter.
fn draw_picked_spot(pen: Pen, at: Spot) {
  pen.global_alpha = if at.is_near_side() { 1.0 } else { 0.45 }
  ink.trace_circle(pen, at, 11.0)
  ink.stroke(pen, ink.night, 5.0)
  ink.stroke(pen, ink.chalk, 2.5)
  pen.global_alpha = 1
}
