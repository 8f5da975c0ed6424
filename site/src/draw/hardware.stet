// Draws rods and bolts as solid metal, from the back to the front.
import browser
import math { tau }
import ../rules/geometry { Vector, across, vector }
import ../rules/model { Model }
import ../rules/tool { Bolt, Joint }
import ./camera { Camera, Spot }
import ./ink { Pen }

const rod_radius = 0.4
const lamp = vector(-0.45, 0.65, 0.6).normalize_or_zero()

// Half of a bolt's height, for each cm of its radius.
const half_height = 0.79

// Points and directions are in the tool's own frame.
pub type Solid =
  | rod(from: Vector, to: Vector)
  | knob(at: Vector, radius: F64)
  | bolt(at: Vector, along: Vector, radius: F64)
  | wire(from: Vector, to: Vector, color: Text, pixels: F64)

pub fn solids(shown: Model) -> List<Solid> {
  joints = shown.tool.joints()
  joints.map(joint => head(shown, joint)) + joints.filter_map(joint => shaft(shown, joint))
}

pub fn antenna(curve: [Vector]) -> List<Solid> {
  last = curve.size - 1
  List.filled_by(last, i => Solid.wire(curve[i], curve[i + 1], "#ff9d42", 4.0))
    + [Solid.knob(curve[last], 0.45)]
}

fn head(shown: Model, joint: Joint) -> Solid {
  at = shown.inertia.place(joint.cell)
  if joint.bolt == :bare { return :knob(at, joint.bolt.radius) }
  along = joint.from.map(from => at - shown.inertia.place(from)) else vector(0.0, 1.0, 0.0)
  :bolt(at, along.normalize_or_zero(), joint.bolt.radius)
}

// The part of a rod that shows between the joints at its ends.
fn shaft(shown: Model, joint: Joint) -> Solid? {
  holder = try shown.tool.joint_at(try joint.from)
  (from, to) = (shown.inertia.place(holder.cell), shown.inertia.place(joint.cell))
  inset = (to - from).normalize_or_zero().scale(half_height)
  Solid.rod(from + inset.scale(holder.bolt.radius), to - inset.scale(joint.bolt.radius))
}

fn Solid.center(self) -> Vector {
  match self {
    :rod(from, to) | :wire(from, to, _, _) => from.mix(to, 0.5)
    :knob(at, _) | :bolt(at, _, _) => at
  }
}

pub fn draw(pen: Pen, eye: Camera, all: [Solid]) {
  for solid in all.sorted_by(solid => eye.spot(solid.center()).depth) {
    match solid {
      :rod(from, to) => draw_rod(pen, eye.spot(from), eye.spot(to))
      :knob(at, radius) => draw_knob(pen, eye.spot(at), radius)
      :bolt(at, along, radius) => draw_bolt(pen, eye, at, along, radius)
      :wire(from, to, color, pixels) => ink.line(pen, [eye.spot(from), eye.spot(to)], color, pixels)
    }
  }
}

fn draw_rod(pen: Pen, from: Spot, to: Spot) {
  radius = rod_radius * (from.scale + to.scale) / 2.0
  angle = (to.y - from.y).atan2(to.x - from.x)
  (x, y) = (-angle.sin() * radius, angle.cos() * radius)
  shine = 0.5 - 0.35 * (angle.sin() * lamp.x + angle.cos() * lamp.y)
  steel = pen.create_linear_gradient(from.x - x, from.y - y, from.x + x, from.y + y)
  steel.add_color_stop(0, "#465267")
  steel.add_color_stop(shine, "#eef4fc")
  steel.add_color_stop(1, "#465267")
  ink.trace_path(pen, [from, to])
  pen.stroke_style = steel
  pen.line_width = 2.0 * radius
  pen.stroke()
}

fn draw_knob(pen: Pen, at: Spot, radius: F64) {
  ink.glow(
    pen,
    at,
    radius * at.scale,
    [(0.0, "#fff"), (0.5, "#a9b6c9"), (1.0, "#465267")],
    offset: 0.35,
  )
}

fn draw_bolt(pen: Pen, eye: Camera, at: Vector, along: Vector, radius: F64) {
  rise = along.scale(radius * half_height)
  rings = [
    hexagon(at - rise, along, radius * 0.8),
    hexagon(at - rise.scale(0.8), along, radius),
    hexagon(at + rise.scale(0.8), along, radius),
    hexagon(at + rise, along, radius * 0.8),
  ]

  draw_face(pen, eye, rings[0].reversed())
  draw_face(pen, eye, rings[3])
  for band in 0..3 {
    (low, high) = (rings[band], rings[band + 1])
    for i in 0..6 {
      draw_face(pen, eye, [low[i], low[(i + 1) % 6], high[(i + 1) % 6], high[i]])
    }
  }
}

fn hexagon(center: Vector, axis: Vector, radius: F64) -> List<Vector> {
  (u, v) = across(axis)
  List.filled_by(6, corner => {
    angle = F64(corner) * tau / 6.0
    center + u.scale(radius * angle.cos()) + v.scale(radius * angle.sin())
  })
}

// A face's corners go counterclockwise, seen from outside. If they don't on the screen, it's
// hidden.
fn draw_face(pen: Pen, eye: Camera, corners: [Vector]) {
  spots = corners.map(corner => eye.spot(corner))
  (a, b, c) = (spots[0], spots[1], spots[2])
  if (b.x - a.x) * (c.y - a.y) >= (b.y - a.y) * (c.x - a.x) { return }

  outward = (corners[1] - corners[0]).cross(corners[2] - corners[0]).normalize_or_zero()
  light = (eye.attitude.rotate(outward).dot(lamp) + 1.0) / 2.0
  brass = "hsl({(30.0 + 14.0 * light).round()} 72% {(20.0 + 54.0 * light * light).round()}%)"
  ink.shape(pen, spots, brass)
  ink.stroke(pen, brass, 0.6)
}
