// The cabin, and the tool in it.
import browser
import page { Rect }
import ../draw/bench
import ../draw/cabin
import ../draw/camera { Frame }
import ../draw/ink { Pen }
import ../draw/scene
import ../hand
import ../orbit
import ../workshop
import ./painting { keep_painted }

pub view Stage() {
  <canvas class="cabin" aria-hidden="true" on.mount={await paint_cabin(element)}></canvas>
  <canvas
    class="scene"
    role="img"
    aria-label="The tool, floating in a cabin"
    on.mount={await keep_painted(element, paint_scene)}
    on.pointerdown={hand.press(event)}
    on.pointermove={hand.move(event)}
    on.pointerup={hand.lift(event)}
    on.pointercancel={hand.cancel(event)}
  ></canvas>
}

// The cabin never moves, so it has its own canvas, which is painted only when its size changes.
fn paint_cabin(canvas: HTMLCanvasElement) {
  var painted = Frame { width: 0.0, height: 0.0 }
  loop {
    frame = ink.frame_of(canvas)
    if frame != painted and ink.fresh_pen(canvas, frame) is some(pen) { cabin.draw(pen, frame) }
    painted = frame
    _ = await Window.next_frame()
  }
}

fn paint_scene(pen: Pen, frame: Frame) {
  (shown, motion) = (orbit.shown, orbit.motion)
  match orbit.mode {
    :spinning =>
      scene.draw(pen, frame, shown, motion, orbit.whip, orbit.book.samples, skip_button())
    :building => bench.draw(pen, frame, shown, motion.attitude, workshop.selected)
  }
}

// Where "Skip to the twirl" is on the canvas, if it's there.
fn skip_button() -> Rect? {
  (button, canvas) = (try page.rect(".skip"), try page.rect(".scene"))
  Rect { ..button, x: button.x - canvas.x, y: button.y - canvas.y }
}
