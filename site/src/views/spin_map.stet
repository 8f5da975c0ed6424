// The ball, held still, which is a map of the ways to throw the tool.
import browser
import icons { Icon }
import extra/gestures
import ../draw/ball
import ../draw/camera { Camera, Frame }
import ../draw/ink { Pen }
import ../draw/map
import ../draw/marks
import ../orbit
import ../picker { SpotFields }
import ../rules/map_spot { MapSpot }
import ../rules/outlook { Outlook }
import ../rules/ranking { Rank }
import ../rules/tool { Tool }
import ../sharing
import ./painting { keep_painted }

pub view SpinMap() {
  live expected = Outlook.of(orbit.shown.axes, picker.picked, orbit.settings.aim.rpm)

  <section class="map">
    <h2>"The ball, held still" <small>"drag it, or pick a spot"</small></h2>
    <Globe/>
    <p class="outlook" role="status">{@expected.sentence(orbit.motion.has_antenna)}</p>
    <SpotFields/>
    <button class="primary" on.click={throw_from_here()}>"Throw from here"</button>
    <button class="ghost" on.click={sharing.copy_throw_link()}>
      <Icon name={icons.link}/>"Copy a link to this throw"
    </button>
    <MapKey/>
  </section>
}

pub fn throw_from_here() {
  orbit.throw_from(picker.picked)
  Window.scroll_into_view("cabin")
}

view Globe() {
  var pointers = gestures.Pointers.new()

  <div class="globe">
    <canvas class="ground" aria-hidden="true" on.mount={await paint_ground(element)}></canvas>
    <canvas
      class="still"
      role="img"
      tabindex="0"
      aria-label="A map of the paths that the spin can follow. The arrow keys turn it."
      on.mount={await keep_painted(element, paint_flight)}
      on.pointerdown={if event.button == 0 { @pointers.press(event) }}
      on.pointermove={if @pointers.move(event) is some(motion) { picker.drag(event, motion) }}
      on.pointerup={if @pointers.lift(event) { picker.pick(event) }}
      on.pointercancel={@pointers.cancel(event)}
      on.keydown={if picker.press(event) { event.prevent_default() }}
    ></canvas>
  </div>
}

view MapKey() {
  live axes = orbit.shown.axes
  live untied = [Rank.least, Rank.most].filter(rank => @axes.resistances.role(rank) != :tied)

  <ul class="key" aria-label="Key to the map">
    for rank in @untied {
      <li><i style.color={marks.color(@axes, rank)}></i>"Paths that circle {rank.letter}"</li>
    }
    if @axes.resistances.has_unstable_axis() {
      <li><i class="bold" style.color={marks.unstable_color}></i>"Dividing lines between them"</li>
      <li>
        <i class="shaded" style.background-color={map.shading_color}></i>"Spots whose throws flip"
      </li>
    }
    if @untied.is_empty() {
      <li>"No paths, since the spin stays wherever it's thrown"</li>
    }
    <li><i class="track"></i>"The path from the picked spot, which is ringed"</li>
    <li><i class="bold" style.color={ball.trace_color}></i>"The spin's path in this flight"</li>
  </ul>
}

// The map has its own canvas, which is painted only when it changes.
fn paint_ground(canvas: HTMLCanvasElement) {
  var painted: (Camera, Tool, MapSpot, F64)? = none
  loop {
    frame = ink.frame_of(canvas)
    wanted = (picker.camera_for(frame), orbit.shown.tool, picker.picked, window.device_pixel_ratio)
    if painted != wanted and ink.fresh_pen(canvas, frame) is some(pen) {
      map.draw_ground(pen, wanted.0, orbit.shown, picker.picked)
      painted = wanted
    }

    _ = await Window.next_frame()
  }
}

fn paint_flight(pen: Pen, frame: Frame) {
  map.draw_flight(
    pen,
    picker.camera_for(frame),
    orbit.shown.axes,
    picker.picked,
    orbit.book.samples,
  )
}
