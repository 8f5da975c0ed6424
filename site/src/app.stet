import widgets/toasts
import ./keys
import ./orbit
import ./views/controls { Playback }
import ./views/instruments { FlipChart, StillBall }
import ./views/panel { Panel }
import ./views/readouts { Caption, Counter }
import ./views/stage { Stage }

view Page() {
  <main class="dark" on.keydown={keys.press(event)}>
    <section class="stage">
      <Stage/>
      <hgroup>
        <h1>"Tumbling Tools in Orbit"</h1>
        <p>"Nothing touches it, and still it turns around."</p>
      </hgroup>
      <Caption/>
      if orbit.mode == :spinning {
        <Counter/>
        <Playback/>
      }
    </section>
    <Panel/>
    if orbit.mode == :spinning {
      <div class="instruments"><StillBall/><FlipChart/></div>
    }
    <toasts.ToastList/>
  </main>
}
