// The ball, held still, which is a map of the ways to throw the tool.
import browser
import ../draw/camera { Frame }
import ../draw/ink { Pen }
import ../draw/scene
import ../orbit
import ../picker { SpotFields }
import ../rules/outlook { Outlook }
import ./painting { keep_painted }

pub view SpinMap() {
  live expected = Outlook.of(orbit.shown.axes, picker.picked, orbit.aim.rpm)

  <section class="map">
    <h2>"The ball, held still" <small class="trace-key">"path of the spin"</small></h2>
    <canvas
      class="still"
      role="img"
      aria-label="The path of the spin on the glass ball"
      on.mount={await keep_painted(element, paint_ball)}
    ></canvas>
    <p class="outlook" role="status">{@expected.sentence(orbit.motion.has_antenna)}</p>
    <SpotFields/>
    <button class="primary" on.click={throw_from_here()}>"Throw from here"</button>
  </section>
}

pub fn throw_from_here() {
  orbit.throw_from(picker.picked)
  Window.scroll_into_view("cabin")
}

fn paint_ball(pen: Pen, frame: Frame) {
  scene.draw_held_still(pen, frame, orbit.shown, orbit.book.samples)
}
