// The list of the tools that a viewer has worked on.
import widgets/menus
import ../kept
import ../rules/inertia { Inertia }
import ../rules/tool { Tool }
import ../workshop
import ./thumbnail { Thumbnail }

pub view KeptTools() {
  <menus.Popover class="small" popup_label="Kept tools" disabled={kept.tools.is_empty()}>
    view label() { "Kept tools" }
    <ul class="kept">
      for mine in kept.tools key mine.entry.id {
        <li>
          <button
            class="ghost choose"
            on.click={
              menus.close_popover()
              workshop.load_mine(mine)
            }
          >
            <Thumbnail built={mine.tool}/>{summary(mine.tool)}
          </button>
        </li>
      }
    </ul>
  </menus.Popover>
}

fn summary(built: Tool) -> Text {
  "{built.rod_count().with_noun("rod", "rods")}, {Inertia.of(built).grams.with_commas()} g"
}
