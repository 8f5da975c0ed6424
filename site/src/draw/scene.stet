// Draws the tool as it floats in the cabin.
import browser
import ../rules/flight { Flight }
import ../rules/model { Model }
import ./camera { Camera, Frame }
import ./hardware
import ./ink { Pen }
import ./marks

pub fn draw(pen: Pen, frame: Frame, shown: Model, motion: Flight) {
  eye = Camera(frame, 0.78, shown.radius * 1.15, motion.attitude)
  marks.draw_ends(pen, eye, shown.axes, is_near_side: false)
  hardware.draw(pen, eye, hardware.solids(shown) + marks.wires(shown.axes, eye.radius))
  marks.draw_ends(pen, eye, shown.axes, is_near_side: true)
}
