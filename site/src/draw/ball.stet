// Draws the glass ball, which is fixed to the tool, and the path of the spin across it.
import browser
import math { tau }
import ../rules/axes { Axes }
import ../rules/geometry { Vector }
import ../rules/logbook { Sample }
import ./camera { Camera, Spot }
import ./ink { Pen }
import ./marks

pub const trace_color = "#ffe680"

// The trace fades with age, in stretches of this many samples.
const stretch = 25

// The far half goes behind whatever is in the ball.
pub fn draw_far_half(pen: Pen, eye: Camera, axes: Axes, path: [Sample]) {
  draw_glass(pen, eye)
  draw_markings(pen, eye, axes, path, is_near_side: false)
}

pub fn draw_glass(pen: Pen, eye: Camera) {
  ink.glow(pen, eye.center, eye.pixels, [
    (0.0, "#0a1426c0"), (0.8, "#10244890"), (1.0, "#5c9be060"),
  ])
}

pub fn draw_near_half(pen: Pen, eye: Camera, axes: Axes, path: [Sample]) {
  sheen: [(F64, Str); 3] = [(0.0, "#ffffff50"), (0.1, "#cfe4ff20"), (0.5, "#cfe4ff00")]
  ink.glow(pen, eye.center, eye.pixels, sheen, offset: 0.5)
  ink.stroke(pen, "#a9d0ff70", 1.2)
  draw_markings(pen, eye, axes, path, is_near_side: true)
}

fn draw_markings(pen: Pen, eye: Camera, axes: Axes, path: [Sample], is_near_side: Bool) {
  for (u, v) in [(axes.least, axes.middle), (axes.middle, axes.most), (axes.most, axes.least)] {
    trace_side(pen, great_circle(eye, u, v), is_near_side)
    ink.stroke(pen, if is_near_side { "#a9d0ff38" } else { "#a9d0ff14" }, 1.0)
  }

  draw_path(pen, eye, path, is_near_side)
  marks.draw_ends(pen, eye, axes, is_near_side)
}

fn great_circle(eye: Camera, u: Vector, v: Vector) -> List<Spot> {
  List.filled_by(73, step => {
    angle = F64(step) * tau / 72.0
    eye.on_ball(u.scale(angle.cos()) + v.scale(angle.sin()))
  })
}

// Makes a path of those parts of a line that are on one side of the ball.
pub fn trace_side(pen: Pen, spots: [Spot], is_near_side: Bool) {
  pen.begin_path()
  var was_drawing = false
  for i in 1..spots.size {
    is_drawing = spots[i].is_near_side() == is_near_side
    if is_drawing and not was_drawing { pen.move_to(spots[i - 1].x, spots[i - 1].y) }
    if is_drawing { pen.line_to(spots[i].x, spots[i].y) }
    was_drawing = is_drawing
  }
}

// `faintest` is how fresh the oldest stretch looks, from 0 to 1.
pub fn draw_path(pen: Pen, eye: Camera, path: [Sample], is_near_side: Bool, faintest: F64 = 0.0) {
  spots = path.map(sample => eye.on_ball(sample.spin))
  for start in 0..spots.size by stretch {
    freshness = max((-F64(spots.size - start) / 120.0).exp(), faintest)
    pen.global_alpha = (0.55 + 0.45 * freshness) * (if is_near_side { 1.0 } else { 0.35 })
    trace_side(pen, spots[start..min(start + stretch + 1, spots.size)], is_near_side)
    ink.stroke(pen, trace_color, 1.3 + 2.2 * freshness)
  }

  pen.global_alpha = 1
  if spots.last() is some(tip) and tip.is_near_side() == is_near_side {
    ink.glow(pen, tip, 24.0, [(0.1, "#fff"), (0.25, trace_color), (1.0, "{trace_color}00")])
  }
}
