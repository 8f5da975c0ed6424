// A recipe spells a tool as a walk from its first joint. The letters l, r, u, d, f and b each take
// a step, and lay a rod if they reach a new cell. The digits 1 to 3 put a bolt where the walk is.
import ./grid { Cell, Direction }
import ./tool { Bolt, Tool }

table letter_for(direction: Direction) -> Char {
  :left  => 'l'
  :right => 'r'
  :up    => 'u'
  :down  => 'd'
  :front => 'f'
  :back  => 'b'
}

table bolt_for(digit: Char) -> Bolt? {
  '1'  => Bolt.small
  '2'  => Bolt.medium
  '3'  => Bolt.large
  else => none
}

// Returns none if the recipe has a stray character, leaves the grid or needs too many rods.
pub fn build(recipe: Str) -> Tool? {
  var built = Tool(), here = Cell {}
  for letter in recipe.chars {
    if bolt_for(letter) is some(bolt) {
      built.set_bolt(here, bolt)
      continue
    }

    direction = try Direction.all.first_where(way => letter_for(way) == letter)
    next = try here.toward(direction)
    if not built.has(next) and not built.add_rod(here, next) { return none }
    here = next
  }

  built
}

pub fn spell(built: Tool) -> Text { spell_branch(built, Cell {}) }

// Walks all that hangs from a joint, and comes back to it.
fn spell_branch(built: Tool, here: Cell) -> Text {
  var recipe = ""
  if built.joint_at(here) is some(joint) and joint.bolt != :bare { recipe.add("{Int(joint.bolt)}") }
  for next in built.joints().filter(joint => joint.from == here) {
    recipe.add("{step(here, next.cell)}{spell_branch(built, next.cell)}{step(next.cell, here)}")
  }

  recipe
}

fn step(from: Cell, to: Cell) -> Char {
  direction = Direction.all.first_where(way => from.toward(way) == to)
  letter_for(direction else panic("a rod joins neighboring cells"))
}
