import ./views/axis_list { AxisList }
import ./views/controls { AntennaSwitch, Playback, ThrowSettings, Toolbox }
import ./views/instruments { FlipChart, StillBall }
import ./views/readouts { Caption, Counter, Gauges }
import ./views/stage { Stage }

view Page() {
  <main class="dark">
    <section class="stage">
      <Stage/>
      <hgroup>
        <h1>"Tumbling Tools in Orbit"</h1>
        <p>"Nothing touches it, and still it turns around."</p>
      </hgroup>
      <Counter/>
      <Caption/>
      <Playback/>
    </section>
    <div class="instruments"><StillBall/><FlipChart/></div>
    <aside class="panel">
      <Toolbox/>
      <AxisList/>
      <ThrowSettings/>
      <AntennaSwitch/>
      <Gauges/>
    </aside>
  </main>
}
