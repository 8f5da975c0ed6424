// The panel beside the cabin, with a tab for spinning and one for building.
import icons { Icon }
import widgets/shortcuts
import widgets/tabs
import ../keys
import ../orbit { Mode }
import ../sharing
import ./axis_list { AxisList }
import ./builder { Builder }
import ./controls { AntennaSwitch, ThrowSettings, Toolbox }
import ./readouts { Gauges }

pub view Panel() {
  <aside class="panel">
    <tabs.Tabs
      id="mode"
      aria-label="Mode"
      items={Mode.all}
      selected={orbit.mode}
      on.select={orbit.set_mode(value)}
    >
      view label(mode) { {mode.label} }
    </tabs.Tabs>
    <tabs.Panel id="mode">
      <Toolbox/>
      if orbit.mode == :building { <Builder/> }
      <AxisList/>
      if orbit.mode == :spinning {
        <ThrowSettings/>
        <AntennaSwitch/>
        <Gauges/>
      }
      <button class="ghost" on.click={sharing.copy_link()}>
        <Icon name={icons.link}/>"Copy a link to this tool"
      </button>
      <details class="muted">
        <summary>"Keys"</summary><shortcuts.Sheet commands={keys.commands}/>
      </details>
    </tabs.Panel>
  </aside>
}
