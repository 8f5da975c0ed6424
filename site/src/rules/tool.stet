// A tool is a tree of rods. Any of its joints may carry a bolt.
import ./grid { Cell, Direction, are_neighbors }

pub const max_rods = 40

// A bolt is a six-sided brass head, just tall enough to resist turning equally every way. So one
// number, in g·cm², gives its resistance about its own center. Its radius is in cm.
pub table Bolt | label: Str | grams: Int | resistance: Int | radius: F64 {
  bare         | "None"     | 5          | 1               | 0.7
  small        | "50 g"     | 50         | 25              | 1.1
  medium       | "100 g"    | 100        | 82              | 1.4
  large        | "200 g"    | 200        | 270             | 1.8
}

// `from` is the other end of the rod that holds this joint. Only the first joint has none.
pub data Joint { cell: Cell, from: Cell? = none, bolt: Bolt = :bare }

pub type Tool { joints: List<Joint> }
  claim 1 <= @joints.size <= max_rods + 1
  // A recipe starts from the first joint, which is in the middle of the grid and hangs from
  // nothing.
  claim @joints[0].cell == Cell {} and @joints[0].from is none
  // No two joints are in the same place.
  claim every later in 0..@joints.size {
    every earlier in 0..later { @joints[earlier].cell != @joints[later].cell }
  }
  // The tool is in one piece, since a rod ties each joint to an earlier one.
  claim every later in 1..@joints.size {
    any earlier in 0..later { is_held_by(@joints[later], @joints[earlier].cell) }
  }

// The order in which the rods went on makes no difference to a tool.
Tool is Equal {
  fn equals(self, other: Tool) -> Bool {
    @joints.size == other.joints.size and @joints.all(joint => other.joints.has(joint))
  }
}

spec fn is_held_by(joint: Joint, cell: Cell) -> Bool {
  joint.from == cell and are_neighbors(cell, joint.cell)
}

pub fn Tool.new() -> Tool { Tool { joints: [Joint { cell: Cell {} }] } }

// Each joint comes after the one that holds it.
pub fn Tool.joints(self) -> [Joint] { @joints }

pub fn Tool.rod_count(self) -> Int { @joints.size - 1 }

pub fn Tool.has(self, cell: Cell) -> Bool { @joints.any(joint => joint.cell == cell) }

pub fn Tool.joint_at(self, cell: Cell) -> Joint? {
  @joints.first_where(joint => joint.cell == cell)
}

// Where a new rod would end, or none if it can't go there.
pub fn Tool.room_for_rod(self, from: Cell, direction: Direction) -> Cell? {
  cell = try from.toward(direction)
  if @can_join(from, cell) { cell } else { none }
}

fn Tool.can_join(self, from: Cell, to: Cell) -> Bool {
  @rod_count() < max_rods and are_neighbors(from, to) and @has(from) and not @has(to)
}

// Returns false, and changes nothing, if the rod can't go there.
pub fn Tool.add_rod(edit self, from: Cell, to: Cell) -> ignorable Bool {
  spec cells = old @joints.map(joint => joint.cell)
  claim result
    == (cells.size <= 40 and are_neighbors(from, to) and cells.has(from) and not cells.has(to))
  claim if result { @joints == old @joints + [Joint { cell: to, from }] }
  claim if not result { identical(self, old self) }

  if not @can_join(from, to) { return false }
  @joints.push(Joint { cell: to, from })
  true
}

pub fn Tool.set_bolt(edit self, cell: Cell, bolt: Bolt) {
  claim @joints.size == old @joints.size
  claim every i, was in old @joints {
    @joints[i] == if was.cell == cell { Joint { ..was, bolt } } else { was }
  }

  index = @joints.find_where(joint => joint.cell == cell) else return
  @joints[index].bolt = bolt
}

// The tool without a joint and all that hangs from it. The first joint always stays.
pub fn Tool.without(self, cell: Cell) -> Tool {
  var rest = Tool()
  for joint in @joints {
    // A rod is refused if the joint that it starts from has been left out.
    if joint.from is some(from) and joint.cell != cell { rest.add_rod(from, joint.cell) }
    rest.set_bolt(joint.cell, joint.bolt)
  }

  rest
}
