import browser
import ../draw/camera { Frame }
import ../draw/ink { Pen }

// Repaints a canvas at every frame, for as long as it's on the page.
pub fn keep_painted(canvas: HTMLCanvasElement, paint: fn(Pen, Frame)) {
  loop {
    frame = ink.frame_of(canvas)
    pen = ink.fresh_pen(canvas, frame) else return
    paint(pen, frame)
    _ = await Window.next_frame()
  }
}
