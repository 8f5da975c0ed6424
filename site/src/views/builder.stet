// The controls for building a tool.
import icons { Icon }
import ../orbit
import ../rules/grid { Cell, Direction }
import ../rules/tool { Bolt, Tool, max_rods }
import ../workshop

pub view Builder() {
  <RodButtons/>
  <BoltButtons/>
  <div class="toolbox">
    <button class="small" on.click={workshop.select_next()}>"Next joint"</button>
    <button
      class="small"
      disabled={workshop.selected == Cell {}}
      on.click={workshop.remove_selected()}
    >
      "Cut off"
    </button>
    <button class="small" on.click={workshop.load(Tool())}>"Start over"</button>
    <button
      class="small icon"
      aria-label="Undo"
      disabled={not workshop.history.can_undo()}
      on.click={workshop.step_back()}
    >
      <Icon name={icons.undo_2}/>
    </button>
    <button
      class="small icon"
      aria-label="Redo"
      disabled={not workshop.history.can_redo()}
      on.click={workshop.step_forward()}
    >
      <Icon name={icons.redo_2}/>
    </button>
  </div>
}

view RodButtons() {
  <section class="stack">
    <h2>
      "Add a rod" <small class="rods">"{orbit.shown.tool.rod_count()} of {max_rods} used"</small>
    </h2>
    <div class="choices">
      for way in Direction.all {
        <button
          class="small"
          disabled={workshop.room_toward(way) is none}
          on.click={if workshop.room_toward(way) is some(to) { workshop.add_rod(to) }}
        >
          {way.label}
        </button>
      }
    </div>
  </section>
}

view BoltButtons() {
  live fitted = orbit.shown.tool.joint_at(workshop.selected)?.bolt

  <section class="stack">
    <h2>
      "Bolt on this joint"
      <small class="mass">"{orbit.shown.inertia.grams.with_commas()} g in all"</small>
    </h2>
    <div class="choices">
      for bolt in Bolt.all {
        <button class="small" aria-pressed={@fitted == bolt} on.click={workshop.set_bolt(bolt)}>
          {bolt.label}
        </button>
      }
    </div>
  </section>
}
