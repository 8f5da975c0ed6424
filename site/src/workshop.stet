// The changes that a viewer makes to the tool, and their history.
import extra/undo
import ./kept { Kept }
import ./orbit
import ./rules/bearings
import ./rules/grid { Cell, Direction }
import ./rules/rack { Entry }
import ./rules/recipe
import ./rules/tool { Bolt, Tool }

// How a version came to the bench. All but `changed` are ways of choosing a tool.
type Origin =
  | fresh         // It's ready-made, linked or bare, so it isn't kept.
  | other(Entry)  // It's a kept tool, but not the one that was changed last.
  | resumed       // It's the one that was changed last, chosen from the list.
  | changed

data Version { tool: Tool, selected: Cell, origin: Origin }

pub var selected = Cell {}
pub var history = undo.History<Version>.new()
var origin = Origin.fresh

// What the tool that was changed last has on the rack. The history holds no copy of this, since
// Undo and Redo may keep the tool anew.
var last_changed: Entry? = none

tested claim orbit.shown.tool.has(@selected)

live current = Version { tool: orbit.shown.tool, selected: @selected, origin: @origin }

pub fn select(cell: Cell) { @selected = cell }

pub fn select_next() {
  joints = @current.tool.joints()
  index = joints.find_where(joint => joint.cell == @selected) else panic("a joint is selected")
  @selected = joints[(index + 1) % joints.size].cell
}

// Where a rod would end that goes this way on the screen, or none if there's no room for it.
pub fn room_toward(seen: Direction) -> Cell? {
  @current.tool.room_for_rod(@selected, bearings.on_grid(seen, orbit.motion.attitude))
}

pub fn add_rod(to: Cell) {
  var changed = copy @current.tool
  if changed.add_rod(@selected, to) { rework(changed, to) }
}

pub fn set_bolt(bolt: Bolt) {
  var changed = copy @current.tool
  changed.set_bolt(@selected, bolt)
  rework(changed, @selected)
}

pub fn remove_selected() {
  holder = @current.tool.joint_at(@selected)?.from else return
  rework(@current.tool.without(@selected), holder)
}

pub fn load(built: Tool) { choose(built, :fresh) }

pub fn load_mine(mine: Kept) {
  choose(mine.tool, if mine.entry.matches(@last_changed) { :resumed } else { :other(mine.entry) })
}

pub fn step_back() {
  var version = copy @current
  if not @history.undo(edit version) { return }
  if @origin == :changed { keep_stage(version) }
  show(version)
}

pub fn step_forward() {
  var version = copy @current
  if not @history.redo(edit version) { return }
  if version.origin == :changed { keep_stage(version) }
  show(version)
}

fn choose(built: Tool, origin: Origin) {
  // A kept tool may look just like the one that's shown, and still be another.
  is_another = entry_of(origin) is some(chosen) and not chosen.matches(entry_of(@origin))
  if built == @current.tool and not is_another {
    return show(Version { ..@current, selected: Cell {} })
  }

  change_to(Version { tool: built, selected: Cell {}, origin })
}

fn rework(built: Tool, joint: Cell) {
  if built == @current.tool { return }

  // A first change makes this the tool that was changed last. Undo stops where it was chosen, so
  // that it can't reach those that were finished before.
  if @origin != :changed {
    @history.clear()
    @last_changed = entry_of(@origin)
    if @origin != :fresh { @origin = :resumed }
  }

  version = Version { tool: built, selected: joint, origin: :changed }
  keep_stage(version)
  change_to(version)
}

fn change_to(version: Version) {
  @history.record(@current)
  show(version)
}

fn entry_of(origin: Origin) -> Entry? {
  match origin {
    :fresh => none
    :other(entry) => entry
    :resumed | :changed => @last_changed
  }
}

// Keeps another stage of the tool that was changed last. It's fresh if a first change is undone.
fn keep_stage(stage: Version) {
  if stage.origin == :fresh {
    kept.forget(@last_changed)
    @last_changed = none
  } else {
    @last_changed = kept.keep(recipe.spell(stage.tool), @last_changed)
  }
}

fn show(version: Version) {
  @origin = version.origin
  @selected = version.selected
  orbit.load(version.tool)
}
