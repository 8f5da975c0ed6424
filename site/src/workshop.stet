// The changes that a viewer makes to the tool, and their history.
import extra/undo
import ./kept { Kept }
import ./orbit
import ./rules/bearings
import ./rules/grid { Cell, Direction }
import ./rules/rack { Entry }
import ./rules/recipe
import ./rules/tool { Bolt, Tool }

// `choice` counts the tools that have been chosen, so it's the same for each stage of one tool.
// `entry` is what this stage had on the rack. A tool that's never been changed has
// none. `is_changed` is false for the stage at which the tool was chosen.
data Origin { choice: Int = 0, entry: Entry? = none, is_changed: Bool = false }

data Version { tool: Tool, selected: Cell, origin: Origin }

pub var selected = Cell {}
pub var history = undo.History<Version>.new()
var origin = Origin {}

tested claim orbit.shown.tool.has(@selected)

live current = Version { tool: orbit.shown.tool, selected: @selected, origin: @origin }

pub fn select(cell: Cell) { @selected = cell }

pub fn select_next() {
  joints = @current.tool.joints()
  index = joints.find_where(joint => joint.cell == @selected) else panic("a joint is selected")
  @selected = joints[(index + 1) % joints.size].cell
}

// Where a rod would end that goes this way on the screen, or none if there's no room for it.
pub fn room_toward(seen: Direction) -> Cell? {
  @current.tool.room_for_rod(@selected, bearings.on_grid(seen, orbit.motion.attitude))
}

pub fn add_rod(to: Cell) {
  var changed = copy @current.tool
  if changed.add_rod(@selected, to) { rework(changed, to) }
}

pub fn set_bolt(bolt: Bolt) {
  var changed = copy @current.tool
  changed.set_bolt(@selected, bolt)
  rework(changed, @selected)
}

pub fn remove_selected() {
  holder = @current.tool.joint_at(@selected)?.from else return
  rework(@current.tool.without(@selected), holder)
}

pub fn load(built: Tool) { choose(built, none) }

pub fn load_mine(mine: Kept) { choose(mine.tool, mine.entry) }

pub fn step_back() {
  var version = copy @current
  if @history.undo(edit version) { revisit(version) }
}

pub fn step_forward() {
  var version = copy @current
  if @history.redo(edit version) { revisit(version) }
}

fn choose(built: Tool, entry: Entry?) {
  // A kept tool may look just like the one that's shown, and still be another.
  is_another = entry is some(chosen) and not chosen.matches(@origin.entry)
  if built == @current.tool and not is_another {
    return show(Version { ..@current, selected: Cell {} })
  }

  change_to(built, Cell {}, Origin { choice: @origin.choice + 1, entry })
}

fn rework(built: Tool, joint: Cell) {
  if built == @current.tool { return }

  // Undo stops where this tool was chosen, so that it can't reach those that were finished before.
  if not @origin.is_changed { @history.clear() }
  change_to(built, joint, Origin { ..keep_stage(recipe.spell(built)), is_changed: true })
}

fn change_to(built: Tool, joint: Cell, new_origin: Origin) {
  @history.record(@current)
  show(Version { tool: built, selected: joint, origin: new_origin })
}

// Going to another stage of the same tool is a change to it, but going to another tool isn't.
fn revisit(version: Version) {
  if version.origin.choice != @origin.choice { return show(version) }
  entry = keep_stage(version.origin.entry?.recipe).entry
  show(Version { ..version, origin: Origin { ..version.origin, entry } })
}

// Keeps a new stage of the tool in place of this one. It's none if a first change is being undone.
fn keep_stage(spelling: Text?) -> Origin {
  if spelling is some(stage) {
    return Origin { ..@origin, entry: kept.keep(stage, @origin.entry) }
  }

  kept.forget(@origin.entry)
  Origin { ..@origin, entry: none }
}

fn show(version: Version) {
  @origin = version.origin
  @selected = version.selected
  orbit.load(version.tool)
}
