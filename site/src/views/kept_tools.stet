// The list of the tools that a viewer has worked on.
import icons { Icon }
import widgets/dialog
import ../kept { Kept }
import ../rules/flight { Flight }
import ../workshop
import ./thumbnail { Thumbnail }

pub view KeptTools() {
  // Only choosing a tool touches the one in the cabin. Opening, deleting and putting back don't.
  claim never uses Flight.new except [choose]

  var is_open = false

  fn choose(mine: Kept) {
    @is_open = false
    workshop.load_mine(mine)
  }

  <button
    class="small"
    aria-haspopup="dialog"
    disabled={kept.tools.is_empty()}
    on.click={@is_open = true}
  >
    "Kept tools"
  </button>
  if @is_open {
    <dialog.Dialog class="kept" aria-labelledby="kept-title" on.close={@is_open = false}>
      <header>
        <h2 id="kept-title">"Your kept tools"</h2>
        <button id="kept-close" class="ghost icon" aria-label="Close" on.click={@is_open = false}>
          <Icon name={icons.x}/>
        </button>
      </header>
      if kept.tools.is_empty() {
        <p class="muted">"None are left. Any tool that you change is kept here."</p>
      }
      <ul>
        for place, mine in kept.tools key mine.entry.id {
          <li id="kept-{mine.entry.id}" tabindex="-1">
            <button class="ghost choose" on.click={choose(mine)}>
              <Thumbnail built={mine.tool}/>{mine.summary()}
            </button>
            <button
              class="small delete"
              aria-label="Delete {mine.summary()}"
              on.click={delete(mine, place)}
            >
              "Delete"
            </button>
          </li>
        }
      </ul>
    </dialog.Dialog>
  }
}

// The focus goes to the row that moves up, and not to its buttons, so a held key does nothing more.
fn delete(unwanted: Kept, place: Int) {
  kept.delete(unwanted)
  next = kept.tools.get(place) else kept.tools.last()
  Window.focus(if next is some(mine) { "kept-{mine.entry.id}" } else { "kept-close" })
}
