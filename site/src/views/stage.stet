// The cabin, and the tool in it.
import browser
import ../draw/cabin
import ../draw/camera { Frame }
import ../draw/ink
import ../draw/scene
import ../orbit

pub view Stage() {
  <canvas class="cabin" aria-hidden="true" on.mount={await paint_cabin(element)}></canvas>
  <canvas
    class="scene"
    role="img"
    aria-label="The tool, floating in a cabin"
    on.mount={await paint_scene(element)}
  ></canvas>
}

// The cabin never moves, so it has its own canvas, which is painted only when its size changes.
fn paint_cabin(canvas: HTMLCanvasElement) {
  var painted = Frame { width: 0.0, height: 0.0 }
  loop {
    frame = ink.frame_of(canvas)
    if frame != painted and ink.fresh_pen(canvas, frame) is some(pen) { cabin.draw(pen, frame) }
    painted = frame
    _ = await Window.next_frame()
  }
}

fn paint_scene(canvas: HTMLCanvasElement) {
  loop {
    frame = ink.frame_of(canvas)
    pen = ink.fresh_pen(canvas, frame) else return
    scene.draw(pen, frame, orbit.shown, orbit.motion)
    _ = await Window.next_frame()
  }
}
