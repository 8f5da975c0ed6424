import widgets/toasts
import ./filing
import ./hand
import ./kept
import ./keys
import ./orbit
import ./rules/flight { Flight }
import ./sharing { BrowserCopier, Copier }
import ./timekeeper  // Its tasks start with the page.
import ./views/axis_list { AxisList }
import ./views/builder { Builder }
import ./views/controls { Playback, ThrowSettings, Toolbox }
import ./views/flip_chart { FlipChart }
import ./views/panel { Panel }
import ./views/readouts { Caption, Counter }
import ./views/spin_map { SpinMap }
import ./views/stage { Stage }
import ./workshop

with Copier = BrowserCopier {}

// A flight keeps its momentum and its flips, so it takes a new one to change them. These are all
// the ways to touch the tool. No other control, task or picture may start a flight.
claim never uses Flight.new except [
  orbit.first_throw,
  orbit.set_mode,
  keys.obey,
  hand.move,
  hand.lift,
  hand.cancel,
  spin_map.throw_from_here,
  AxisList,
  ThrowSettings,
  Toolbox,
  Builder,
]

// A skip never starts by itself.
claim never uses orbit.start_skip except [keys.obey, Playback]

// The tool is replaced only where the address is made to follow it.
claim never uses orbit.load except [workshop.show]

// Apart from Delete, only this replaces or removes a kept tool, and it names the one changed last.
claim never uses kept.keep except [filing.update_list]
claim never uses kept.forget except [filing.update_list]

view Page() {
  <main class="dark" on.keydown={keys.press(event)}>
    <div class="deck">
      <section id="cabin" class="stage">
        <Stage/>
        <hgroup>
          <h1>"Tumbling Tools in Orbit"</h1>
          <p>"Nothing touches it, and still it turns around."</p>
        </hgroup>
        <Caption/>
        if orbit.mode == :spinning {
          <Counter/>
          <Playback/>
        }
      </section>
      <Panel/>
    </div>
    if orbit.mode == :spinning {
      <SpinMap/>
      <FlipChart/>
    }
    <toasts.ToastList id="toast-list"/>
  </main>
}
