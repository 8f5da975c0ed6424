// The controls for choosing a tool, throwing it, and slowing, stopping or skipping time.
import icons { Icon }
import ../kept
import ../orbit { Pace }
import ../rules/presets { Preset }
import ../rules/throws { Throw, max_rpm, rpm_step }
import ../workshop
import ./kept_tools { KeptTools }

pub view Toolbox() {
  <div class="toolbox" role="group" aria-label="Tools">
    for preset in Preset.all {
      <button
        class="small"
        aria-pressed={orbit.shown.tool == preset.build()}
        on.click={workshop.load(preset.build())}
      >
        {preset.label}
      </button>
    }
    <button
      class="small"
      aria-pressed={kept.tools.first()?.tool == orbit.shown.tool}
      disabled={kept.tools.is_empty()}
      on.click={if kept.tools.first() is some(mine) { workshop.load_mine(mine) }}
    >
      "My tool"
    </button>
    <KeptTools/>
  </div>
}

pub view ThrowSettings() {
  <div class="pair">
    <label>
      <span>"Speed " <b>"{orbit.settings.aim.rpm} rpm"</b></span>
      <input
        type="range"
        aria-label="Speed"
        min="10"
        max={max_rpm}
        step={rpm_step}
        value={orbit.settings.aim.rpm}
        on.input={orbit.set_speed(value)}
      />
    </label>
    <label>
      <span>"Aim off by " <b>"{orbit.settings.aim.miss}°"</b></span>
      <input
        type="range"
        aria-label="Aim off by"
        min="1"
        max="30"
        value={orbit.settings.aim.miss}
        on.input={orbit.throw(Throw { ..orbit.settings.aim, miss: value })}
      />
    </label>
  </div>
}

pub view AntennaSwitch() {
  <div class="antenna">
    <label>
      <input
        type="checkbox"
        role="switch"
        checked={orbit.motion.has_antenna}
        on.change={orbit.set_antenna(checked)}
      />
      "Floppy antenna"
    </label>
    <p class="muted">
      "It drains energy but not momentum, so only a spin with the most resistance can last. "
      "That's what sent Explorer 1 tumbling in 1958. Try the satellite about A."
    </p>
  </div>
}

pub view Playback() {
  <div class="playback row">
    if orbit.is_losing_energy {
      <button class="skip primary small" on.click={orbit.start_skip()}>"Skip to the twirl"</button>
    }
    <button
      class="icon"
      aria-label={if orbit.is_paused { "Play" } else { "Pause" }}
      on.click={orbit.toggle_pause()}
    >
      <Icon name={if orbit.is_paused { icons.play } else { icons.pause }}/>
    </button>
    <div class="segmented" role="group" aria-label="Pace">
      for pace in Pace.all {
        <button aria-pressed={orbit.settings.pace == pace} on.click={orbit.set_pace(pace)}>
          {pace.label}
        </button>
      }
    </div>
  </div>
}
