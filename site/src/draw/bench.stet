// Draws a tool that's being built, and finds what a click on that picture means.
import browser
import ../rules/geometry { Turn }
import ../rules/grid { Cell, Direction }
import ../rules/model { Model }
import ./camera { Camera, Frame, Spot }
import ./hardware
import ./ink { Pen }
import ./marks
import ./scene

// How near a click has to be, in pixels.
const reach = 24.0

pub type Choice = joint(Cell) | new_rod(to: Cell)

data Target { choice: Choice, spot: Spot, radius: F64 }

pub fn draw(pen: Pen, frame: Frame, shown: Model, attitude: Turn, selected: Cell) {
  eye = scene.cabin_camera(frame, shown, attitude)
  ink.glow(pen, eye.center, eye.pixels * 1.4, [(0.6, "#070b14c0"), (1.0, "#070b1400")])
  pen.global_alpha = 0.5
  hardware.draw(pen, eye, marks.wires(shown.axes, eye.radius))
  marks.draw_ends(pen, eye, shown.axes, is_near_side: false)
  marks.draw_ends(pen, eye, shown.axes, is_near_side: true)
  hardware.draw(pen, eye, hardware.solids(shown))

  chosen = joints(eye, shown).first_where(joint => joint.choice == :joint(selected)) else return
  ink.trace_circle(pen, chosen.spot, chosen.radius + 4.0)
  ink.stroke(pen, ink.chalk, 2.5)
  handles = new_rods(eye, shown, selected)
  for handle in handles { ink.line(pen, [chosen.spot, handle.spot], "#eef3fb60", 1.5) }
  for handle in handles.sorted_by(handle => handle.spot.depth) {
    ink.disc(pen, handle.spot, handle.radius, ink.chalk)
    ink.stroke(pen, ink.night, 1.5)
    ink.label(pen, "+", handle.spot, ink.night, size: 16)
  }
}

pub fn choice_at(click: Spot, eye: Camera, shown: Model, selected: Cell) -> Choice? {
  targets = new_rods(eye, shown, selected) + joints(eye, shown)
  hit = targets.filter(target => target.spot.distance_to(click) <= max(target.radius, reach))
  hit.min_by(target => target.spot.distance_to(click))?.choice
}

fn joints(eye: Camera, shown: Model) -> List<Target> {
  shown.tool.joints().map(joint => {
    spot = eye.spot(shown.inertia.place(joint.cell))
    Target { choice: :joint(joint.cell), spot, radius: 1.3 * joint.bolt.radius * spot.scale }
  })
}

// A handle sits partway along each rod that could be added.
fn new_rods(eye: Camera, shown: Model, from: Cell) -> List<Target> {
  ends = Direction.all.filter_map(way => shown.tool.room_for_rod(from, way))
  ends.map(to => {
    spot = eye.spot(shown.inertia.place(from).mix(shown.inertia.place(to), 0.7))
    Target { choice: :new_rod(to), spot, radius: 11.0 }
  })
}
