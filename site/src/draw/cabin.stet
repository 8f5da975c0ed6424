// Draws the cabin: an eight-sided module seen from one end, with the Earth outside its windows.
import browser
import math { tau }
import random
import ./camera { Frame, Spot }
import ./ink { Pen }

// Distances down the module. At a distance of 1, its walls are at the edges of the frame.
const ribs = [0.6, 1.04, 1.75, 2.25, 2.8]
const far_end = 2.8

// The corners of a cross section, clockwise from the top left.
const corners = [
  (-0.55, -1.0), (0.55, -1.0), (1.0, -0.52), (1.0, 0.52),
  (0.55, 1.0), (-0.55, 1.0), (-1.0, 0.52), (-1.0, -0.52),
]

table Fitting | lightness: F64 {
  vents       | 18.0
  lamps       | 24.0
  porthole    | 27.0
  lockers     | 21.0
}

const fittings: [Fitting; 8] = [
  :lamps, :vents, :porthole, :lockers, :vents, :lockers, :porthole, :vents,
]

data Wall { frame: Frame, index: Int }

// `along` goes from 0 to 1 across the wall.
fn Wall.spot(self, along: F64, distance: F64) -> Spot {
  (from, to) = (corners[@index], corners[(@index + 1) % 8])
  (x, y) = (from.0 + (to.0 - from.0) * along, from.1 + (to.1 - from.1) * along)
  Spot {
    x: @frame.width / 2.0 * (1.0 + x / distance),
    y: @frame.height / 2.0 * (1.0 + y / distance),
  }
}

fn Wall.patch(self, from: F64, to: F64, near: F64, far: F64) -> [Spot; 4] {
  [@spot(from, near), @spot(to, near), @spot(to, far), @spot(from, far)]
}

fn paint(lightness: F64, distance: F64) -> Text { "hsl(218 32% {lightness / distance.pow(0.7)}%)" }

pub fn draw(pen: Pen, frame: Frame) {
  walls = List.filled_by(8, index => Wall { frame, index })
  ink.shape(pen, walls.map(wall => wall.spot(0.0, far_end)), paint(16.0, far_end))
  for wall in walls {
    for bay in 1..ribs.size { draw_bay(pen, wall, ribs[bay - 1], ribs[bay]) }
    if fittings[wall.index] == :porthole { draw_porthole(pen, wall) }
  }

  center = Spot { x: frame.width / 2.0, y: frame.height / 2.0 }
  ink.glow(pen, center, center.x.hypot(center.y), [(0.6, "#070b1400"), (1.0, "#070b14cc")])
}

fn draw_bay(pen: Pen, wall: Wall, near: F64, far: F64) {
  fitting = fittings[wall.index]
  ink.shape(pen, wall.patch(0.0, 1.0, near, far), paint(fitting.lightness, far))
  ink.stroke(pen, "#090d17", 4.0 / far)
  (start, end) = (near + 0.06, far - 0.08)
  match fitting {
    :vents => draw_vents(pen, wall, start, end)
    :lamps => draw_lamp(pen, wall, start, end)
    :lockers => draw_lockers(pen, wall, start, end)
    :porthole => draw_handrail(pen, wall, 0.93, start, end)
  }
}

fn draw_vents(pen: Pen, wall: Wall, near: F64, far: F64) {
  for slot in 0..9 {
    along = 0.27 + F64(slot) * 0.055
    ink.shape(pen, wall.patch(along, along + 0.02, near + 0.08, far - 0.08), "#00000030")
  }
}

fn draw_lamp(pen: Pen, wall: Wall, near: F64, far: F64) {
  pen.save()
  pen.shadow_color = "#a8ccff"
  pen.shadow_blur = 36
  ink.shape(pen, wall.patch(0.46, 0.54, near, far), "rgb(220 235 255 / {1.0 / far})")
  pen.restore()
}

fn draw_lockers(pen: Pen, wall: Wall, near: F64, far: F64) {
  for from in [0.08, 0.53] {
    ink.shape(pen, wall.patch(from, from + 0.39, near, far), paint(28.0, far))
    ink.stroke(pen, "#0b101c", 1.5)
    ink.shape(pen, wall.patch(from + 0.12, from + 0.27, near + 0.05, near + 0.08), "#0b101c")
    ink.disc(pen, wall.spot(from + 0.33, near + 0.06), 3.0 / far, "#6fd3a0")
  }
}

fn draw_handrail(pen: Pen, wall: Wall, along: F64, near: F64, far: F64) {
  ends = [wall.spot(along, near), wall.spot(along, far)]
  ink.line(pen, ends, "#0a0f1a", 14.0 / far)
  ink.line(pen, ends, "#2c5590", 8.0 / far)
}

fn draw_porthole(pen: Pen, wall: Wall) {
  // The wall stretches with the frame, and this keeps the window round.
  half_height = min(0.19 * wall.frame.width / wall.frame.height, 0.36)
  rim = List.filled_by(64, step => {
    angle = F64(step) * tau / 64.0
    wall.spot(0.5 + half_height * angle.sin(), 1.38 + 0.25 * angle.cos())
  })

  thickness = wall.frame.width / 60.0
  ink.shape(pen, rim, "#02040a")
  ink.stroke(pen, "#0b101c", thickness + 4.0)
  ink.stroke(pen, "#46536b", thickness)
  pen.save()
  pen.clip()
  draw_outside(pen, wall.frame)
  pen.restore()
}

// The Earth is so far off that both windows show parts of the one picture.
fn draw_outside(pen: Pen, frame: Frame) {
  var chance = random.new(1985)
  pen.fill_rect(0, 0, frame.width, frame.height)
  for _ in 0..700 {
    star = Spot { x: chance.float() * frame.width, y: chance.float() * frame.height }
    ink.disc(pen, star, 0.3 + 0.7 * chance.float(), "#dfe8ffcc")
  }

  radius = frame.width * 1.6
  earth = Spot { x: frame.width * 0.62, y: frame.height * 0.5 + frame.width * 1.53 }
  ink.glow(pen, earth, radius, [
    (0.88, "#0c3470"), (0.975, "#2f7fd0"), (0.988, "#b5e2ff"), (1.0, "#3f8cff00"),
  ])
  pen.fill_style = "#ffffff30"
  for _ in 0..900 {
    (angle, drop) = ((chance.float() - 0.5) * 0.9, 0.018 + 0.1 * chance.float())
    (height, size) = (radius * (1.0 - drop), radius * drop * (0.05 + 0.3 * chance.float()))
    pen.begin_path()
    pen.ellipse(
      earth.x + height * angle.sin(),
      earth.y - height * angle.cos(),
      size,
      size * 0.16,
      angle,
      0,
      tau,
    )
    pen.fill()
  }
}
