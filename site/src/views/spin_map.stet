// The ball, held still, which is a map of the ways to throw the tool.
import browser
import ../draw/camera { Frame }
import ../draw/ink { Pen }
import ../draw/scene
import ../orbit
import ./painting { keep_painted }

pub view SpinMap() {
  <section class="map">
    <h2>"The ball, held still" <small class="trace-key">"path of the spin"</small></h2>
    <canvas
      class="still"
      role="img"
      aria-label="The path of the spin on the glass ball"
      on.mount={await keep_painted(element, paint_ball)}
    ></canvas>
  </section>
}

fn paint_ball(pen: Pen, frame: Frame) {
  scene.draw_held_still(pen, frame, orbit.shown, orbit.book.samples)
}
