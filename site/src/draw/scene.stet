// Draws the tool as it floats in the cabin.
import browser
import ../rules/flight { Flight }
import ../rules/model { Model }
import ./camera { Camera, Frame }
import ./hardware
import ./ink { Pen }

pub fn draw(pen: Pen, frame: Frame, shown: Model, motion: Flight) {
  eye = Camera(frame, 0.78, shown.radius * 1.15, motion.attitude)
  hardware.draw(pen, eye, hardware.solids(shown))
}
