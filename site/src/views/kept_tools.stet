// The list of the tools that a viewer has worked on.
import widgets/menus
import ../rules/inertia { Inertia }
import ../rules/tool { Tool }
import ../workshop
import ./thumbnail { Thumbnail }

pub view KeptTools() {
  <menus.Popover class="small" popup_label="Kept tools" disabled={workshop.mine.is_empty()}>
    view label() { "Kept tools" }
    <ul class="kept">
      for i, built in workshop.mine key i {
        <li>
          <button class="ghost choose" on.click={menus.close_popover(); workshop.load_mine(built)}>
            <Thumbnail built={built}/>{summary(built)}
          </button>
        </li>
      }
    </ul>
  </menus.Popover>
}

fn summary(built: Tool) -> Text {
  "{built.rod_count().with_noun("rod", "rods")}, {Inertia.of(built).grams.with_commas()} g"
}
