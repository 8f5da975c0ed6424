// The changes that a viewer makes to the tool, and their history.
import storage
import extra/undo
import ./orbit
import ./rules/bearings
import ./rules/grid { Cell, Direction }
import ./rules/recipe
import ./rules/shelf { Shelf }
import ./rules/tool { Bolt, Tool }

// `choice` counts the tools that have been chosen, so it's the same for each stage of one tool.
// `shelved` is the recipe that this stage has on the shelf.
data Origin { choice: Int = 0, shelved: Text? = none }

data Version { tool: Tool, selected: Cell, origin: Origin }

pub var selected = Cell {}
pub var history = undo.History<Version>.new()
var origin = Origin {}

tested claim orbit.shown.tool.has(@selected)

// The page once kept just one tool, which becomes the first on the shelf.
live only_tool = storage.slot("my-tool", Text())
live first_shelf = Shelf([@only_tool.value].filter(spelling => not spelling.is_empty()))
live saved = storage.slot("my-tools", @first_shelf, area: :unsent)
live current = Version { tool: orbit.shown.tool, selected: @selected, origin: @origin }

// The viewer's own tools, with the latest first.
pub live mine = @saved.value.recipes.reversed().filter_map(recipe.build)

pub fn select(cell: Cell) { @selected = cell }

pub fn select_next() {
  joints = @current.tool.joints()
  index = joints.find_where(joint => joint.cell == @selected) else panic("a joint is selected")
  @selected = joints[(index + 1) % joints.size].cell
}

// Where a rod would end that goes this way on the screen, or none if there's no room for it.
pub fn room_toward(seen: Direction) -> Cell? {
  @current.tool.room_for_rod(@selected, bearings.on_grid(seen, orbit.motion.attitude))
}

pub fn add_rod(to: Cell) {
  var changed = copy @current.tool
  if changed.add_rod(@selected, to) { rework(changed, to) }
}

pub fn set_bolt(bolt: Bolt) {
  var changed = copy @current.tool
  changed.set_bolt(@selected, bolt)
  rework(changed, @selected)
}

pub fn remove_selected() {
  holder = @current.tool.joint_at(@selected)?.from else return
  rework(@current.tool.without(@selected), holder)
}

pub fn load(built: Tool) { choose(built, none) }

pub fn load_mine(built: Tool) {
  choose(built, @saved.value.recipes.last_where(spelling => recipe.build(spelling) == built))
}

pub fn step_back() {
  var version = copy @current
  if @history.undo(edit version) { show(version) }
}

pub fn step_forward() {
  var version = copy @current
  if @history.redo(edit version) { show(version) }
}

fn choose(built: Tool, shelved: Text?) {
  if built == @current.tool { return show(Version { ..@current, selected: Cell {} }) }
  change_to(built, Cell {}, Origin { choice: @origin.choice + 1, shelved })
}

fn rework(built: Tool, joint: Cell) {
  if built == @current.tool { return }
  change_to(built, joint, Origin { ..@origin, shelved: recipe.spell(built) })
}

fn change_to(built: Tool, joint: Cell, new_origin: Origin) {
  @history.record(@current)
  show(Version { tool: built, selected: joint, origin: new_origin })
}

fn show(version: Version) {
  (from, to) = (copy @origin, version.origin)
  if from.choice == to.choice and from.shelved != to.shelved {
    @saved.change(it => it.replace(from.shelved, to.shelved))
  }

  @origin = to
  @selected = version.selected
  orbit.load(version.tool)
}
