// The changes that a viewer makes to the tool, and their history.
import extra/undo
import ./orbit
import ./rules/bearings
import ./rules/grid { Cell, Direction }
import ./rules/tool { Bolt, Tool }

data Version { tool: Tool, selected: Cell }

// This is always one of the tool's joints.
pub var selected = Cell {}
pub var history = undo.History<Version>.new()

live current = Version { tool: orbit.shown.tool, selected: @selected }

pub fn select(cell: Cell) { @selected = cell }

pub fn select_next() {
  joints = @current.tool.joints
  index = joints.find_where(joint => joint.cell == @selected) else panic("a joint is selected")
  @selected = joints[(index + 1) % joints.size].cell
}

// Where a rod would end that goes this way on the screen, or none if there's no room for it.
pub fn room_toward(seen: Direction) -> Cell? {
  @current.tool.room_for_rod(@selected, bearings.on_grid(seen, orbit.motion.attitude))
}

pub fn add_rod(to: Cell) {
  var changed = copy @current.tool
  if changed.add_rod(@selected, to) { change_to(changed, to) }
}

pub fn set_bolt(bolt: Bolt) {
  var changed = copy @current.tool
  changed.set_bolt(@selected, bolt)
  change_to(changed, @selected)
}

pub fn remove_selected() {
  holder = @current.tool.joint_at(@selected)?.from else return
  change_to(@current.tool.without(@selected), holder)
}

pub fn load(built: Tool) { change_to(built, Cell {}) }

pub fn step_back() {
  var version = copy @current
  if @history.undo(edit version) { show(version) }
}

pub fn step_forward() {
  var version = copy @current
  if @history.redo(edit version) { show(version) }
}

fn change_to(built: Tool, joint: Cell) {
  if built != @current.tool { @history.record(@current) }
  show(Version { tool: built, selected: joint })
}

fn show(version: Version) {
  @selected = version.selected
  orbit.load(version.tool)
}
