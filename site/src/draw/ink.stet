// Small helpers for drawing on a canvas.
import browser
import math { tau }
import ./camera { Frame, Spot }

pub type Pen = CanvasRenderingContext2D

pub const night = "#070b14"
pub const chalk = "#eef3fb"

pub fn frame_of(canvas: HTMLCanvasElement) -> Frame {
  Frame { width: F64(canvas.client_width), height: F64(canvas.client_height) }
}

// Wipes a canvas, gives it the screen's own sharpness, and returns a pen that works in CSS pixels.
pub fn fresh_pen(canvas: HTMLCanvasElement, frame: Frame) -> Pen? {
  sharpness = min(window.device_pixel_ratio, 2.0)
  width = (frame.width * sharpness).to_int_clamped(1, 8192)
  height = (frame.height * sharpness).to_int_clamped(1, 8192)
  if canvas.width != width { canvas.width = width }
  if canvas.height != height { canvas.height = height }

  pen = try canvas.get_context("2d")
  pen.reset_transform()
  pen.clear_rect(0, 0, width, height)
  pen.scale(sharpness, sharpness)
  pen.line_cap = :round
  pen.line_join = :round
  pen
}

pub fn trace_path(pen: Pen, spots: [Spot]) {
  pen.begin_path()
  for spot in spots { pen.line_to(spot.x, spot.y) }
}

pub fn stroke(pen: Pen, color: Str, width: F64) {
  pen.stroke_style = color
  pen.line_width = width
  pen.stroke()
}

pub fn line(pen: Pen, spots: [Spot], color: Str, width: F64) {
  trace_path(pen, spots)
  stroke(pen, color, width)
}

// This leaves the shape as the pen's path, so that `stroke` can outline it. So does `disc`.
pub fn shape(pen: Pen, corners: [Spot], color: Str) {
  trace_path(pen, corners)
  pen.close_path()
  pen.fill_style = color
  pen.fill()
}

pub fn trace_circle(pen: Pen, center: Spot, radius: F64) {
  pen.begin_path()
  pen.arc(center.x, center.y, radius, 0, tau)
}

pub fn disc(pen: Pen, center: Spot, radius: F64, color: Str) {
  trace_circle(pen, center, radius)
  pen.fill_style = color
  pen.fill()
}

// A disc whose color runs through `stops` toward its rim. `offset` moves their start up and left.
pub fn glow(pen: Pen, center: Spot, radius: F64, stops: [(F64, Str)], offset: F64 = 0.0) {
  (x, y, shift) = (center.x, center.y, radius * offset)
  gradient = pen.create_radial_gradient(x - shift, y - shift, 0, x, y, radius)
  for (at, color) in stops { gradient.add_color_stop(at, color) }
  trace_circle(pen, center, radius)
  pen.fill_style = gradient
  pen.fill()
}

pub fn label(pen: Pen, words: Str, at: Spot, color: Str, size: Int = 12) {
  pen.font = "600 {size}px system-ui, sans-serif"
  pen.text_align = :center
  pen.text_baseline = :middle
  pen.fill_style = color
  pen.fill_text(words, at.x, at.y)
}
