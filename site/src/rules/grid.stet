// The grid that tools are built on. Neighboring cells are one rod apart.

// How many rods a tool may reach from its first joint, in each direction, and still fit the cabin.
pub const max_reach = 5

pub type Coordinate = Int where -max_reach <= it <= max_reach

pub data Cell { x: Coordinate = 0, y: Coordinate = 0, z: Coordinate = 0 }

pub table Direction | label: Str | x: Int | y: Int | z: Int {
  left              | "Left"     | -1     | 0      | 0
  right             | "Right"    | 1      | 0      | 0
  up                | "Up"       | 0      | 1      | 0
  down              | "Down"     | 0      | -1     | 0
  front             | "Front"    | 0      | 0      | 1
  back              | "Back"     | 0      | 0      | -1
}

pub fn are_neighbors(a: Cell, b: Cell) -> Bool {
  claim result == any way: Direction {
    b.x - a.x == way.x and b.y - a.y == way.y and b.z - a.z == way.z
  }

  (a.x - b.x).abs() + (a.y - b.y).abs() + (a.z - b.z).abs() == 1
}

// The next cell, or none at the edge of the grid.
pub fn Cell.toward(self, direction: Direction) -> Cell? {
  claim if result is some(next) { are_neighbors(self, next) }
  spec x = @x + direction.x
  spec y = @y + direction.y
  spec z = @z + direction.z
  claim (result is none) == (x.abs() > 5 or y.abs() > 5 or z.abs() > 5)
  claim if result is some(next) { next.x == x and next.y == y and next.z == z }

  Cell {
    x: try Coordinate.of(@x + direction.x),
    y: try Coordinate.of(@y + direction.y),
    z: try Coordinate.of(@z + direction.z),
  }
}
