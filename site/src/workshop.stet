// The changes that a viewer makes to the tool, and their history.
import extra/undo
import ./address_keeper
import ./filing { Home }
import ./kept { Kept }
import ./orbit
import ./rules/bearings
import ./rules/grid { Cell, Direction }
import ./rules/tool { Bolt, Tool }

// `is_change` is whether a change led to this version. If not, it was chosen.
data Version { tool: Tool, selected: Cell, home: Home, is_change: Bool }

pub var selected = Cell {}
pub var history = undo.History<Version>.new()
var home = Home.unkept
var is_change = false

tested claim orbit.shown.tool.has(@selected)

live current = Version {
  tool: orbit.shown.tool,
  selected: @selected,
  home: @home,
  is_change: @is_change,
}

pub fn select(cell: Cell) { @selected = cell }

pub fn select_next() {
  joints = @current.tool.joints()
  index = joints.find_where(joint => joint.cell == @selected) else panic("a joint is selected")
  @selected = joints[(index + 1) % joints.size].cell
}

// Where a rod would end that goes this way on the screen, or none if there's no room for it.
pub fn room_toward(seen: Direction) -> Cell? {
  @current.tool.room_for_rod(@selected, bearings.on_grid(seen, orbit.motion.attitude))
}

pub fn add_rod(to: Cell) {
  var changed = copy @current.tool
  if changed.add_rod(@selected, to) { rework(changed, to) }
}

pub fn set_bolt(bolt: Bolt) {
  var changed = copy @current.tool
  changed.set_bolt(@selected, bolt)
  rework(changed, @selected)
}

pub fn remove_selected() {
  holder = @current.tool.joint_at(@selected)?.from else return
  rework(@current.tool.without(@selected), holder)
}

pub fn load(built: Tool) { choose(built, :unkept) }

pub fn load_mine(mine: Kept) { choose(mine.tool, filing.home_of(mine.entry)) }

pub fn step_back() {
  var earlier = copy @current
  if @history.undo(edit earlier) { cross_to(earlier, @is_change) }
}

pub fn step_forward() {
  var later = copy @current
  if @history.redo(edit later) { cross_to(later, later.is_change) }
}

// Crossing a change alters the list of kept tools, and crossing a choice doesn't. It's the later
// version that knows which the step is, so Undo asks the one it leaves, and Redo the one it
// reaches.
fn cross_to(version: Version, crosses_a_change: Bool) {
  if crosses_a_change { filing.update_list(version.tool, version.home) }
  show(version)
}

fn choose(built: Tool, home: Home) {
  if built == @current.tool and not filing.is_another(home, @home) {
    return show(Version { ..@current, selected: Cell {} })
  }

  add_step(Version { tool: built, selected: Cell {}, home, is_change: false })
}

fn rework(built: Tool, joint: Cell) {
  if built == @current.tool { return }
  if not @is_change { begin_history() }
  add_step(Version { tool: built, selected: joint, home: :changed_last, is_change: true })
}

// A chosen tool is about to get its first change. Undo will stop here, so that it can't reach the
// tools that were finished before.
fn begin_history() {
  @history.clear()
  @home = filing.start_changing(@home)
}

fn add_step(version: Version) {
  @history.record(@current)
  cross_to(version, version.is_change)
}

fn show(version: Version) {
  @selected = version.selected
  @home = version.home
  @is_change = version.is_change
  address_keeper.name_tool_but_spare_its_throw(version.tool)
  orbit.load(version.tool)
}
