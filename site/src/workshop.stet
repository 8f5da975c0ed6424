// The changes that a viewer makes to the tool, and their history.
import storage
import extra/undo
import ./orbit
import ./rules/bearings
import ./rules/grid { Cell, Direction }
import ./rules/recipe
import ./rules/tool { Bolt, Tool }

// `mine` is the recipe of the last tool that the viewer worked on.
data Version { tool: Tool, selected: Cell, mine: Text }

pub var selected = Cell {}
pub var history = undo.History<Version>.new()

tested claim orbit.shown.tool.has(@selected)

// Undo mustn't erase what another tab has saved.
live saved = storage.slot("my-tool", Text(), on.outside_change: @history.clear())
live current = Version { tool: orbit.shown.tool, selected: @selected, mine: @saved.value }

pub live mine = if @saved.value.is_empty() { none } else { recipe.build(@saved.value) }
pub live is_showing_mine = @mine == @current.tool

pub fn select(cell: Cell) { @selected = cell }

pub fn select_next() {
  joints = @current.tool.joints()
  index = joints.find_where(joint => joint.cell == @selected) else panic("a joint is selected")
  @selected = joints[(index + 1) % joints.size].cell
}

// Where a rod would end that goes this way on the screen, or none if there's no room for it.
pub fn room_toward(seen: Direction) -> Cell? {
  @current.tool.room_for_rod(@selected, bearings.on_grid(seen, orbit.motion.attitude))
}

pub fn add_rod(to: Cell) {
  var changed = copy @current.tool
  if changed.add_rod(@selected, to) { rework(changed, to) }
}

pub fn set_bolt(bolt: Bolt) {
  var changed = copy @current.tool
  changed.set_bolt(@selected, bolt)
  rework(changed, @selected)
}

pub fn remove_selected() {
  holder = @current.tool.joint_at(@selected)?.from else return
  rework(@current.tool.without(@selected), holder)
}

pub fn load(built: Tool) {
  change_to(Version { ..@current, tool: built, selected: Cell {} })
}

pub fn step_back() {
  var version = copy @current
  if @history.undo(edit version) { show(version) }
}

pub fn step_forward() {
  var version = copy @current
  if @history.redo(edit version) { show(version) }
}

fn rework(built: Tool, joint: Cell) {
  if built == @current.tool { return }
  change_to(Version { tool: built, selected: joint, mine: recipe.spell(built) })
}

fn change_to(version: Version) {
  if version.tool != @current.tool { @history.record(@current) }
  show(version)
}

fn show(version: Version) {
  @selected = version.selected
  if version.mine != @saved.value { @saved.set(version.mine) }
  orbit.load(version.tool)
}
