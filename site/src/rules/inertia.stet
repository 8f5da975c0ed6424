// How a tool's mass is spread out, added up exactly in whole grams and centimeters.
import ./geometry { Vector, vector }
import ./grid { Cell }
import ./tensor { Tensor }
import ./tool { Joint, Tool }

pub const rod_cm = 6
const rod_grams = 10

// A rod's resistance about its own center, in g·cm².
const rod_lengthwise = 1
const rod_crosswise = 30

// A rod or a bolt. `own` is its resistance about its own center, along x, y and z.
data Piece { grams: Int, at: [Int; 3], own: [Int; 3] }

// `tensor` is the inertia tensor about the center of mass, times `grams` so that it stays whole.
pub data Inertia { grams: Int, center: Vector, tensor: Tensor }

pub fn Inertia.of(built: Tool) -> Inertia {
  pieces = built.joints.map(bolt_at) + built.joints.filter_map(rod_to)
  grams = pieces.sum(piece => piece.grams)
  moment = vector(F64(leverage(pieces, 0)), F64(leverage(pieces, 1)), F64(leverage(pieces, 2)))
  tensor = Tensor {
    xx: entry(pieces, 0, 0),
    yy: entry(pieces, 1, 1),
    zz: entry(pieces, 2, 2),
    xy: entry(pieces, 0, 1),
    xz: entry(pieces, 0, 2),
    yz: entry(pieces, 1, 2),
  }

  Inertia { grams, center: moment.scale(1.0 / F64(grams)), tensor }
}

// Where a cell is, in cm from the center of mass.
pub fn Inertia.place(self, cell: Cell) -> Vector {
  vector(F64(cell.x), F64(cell.y), F64(cell.z)).scale(F64(rod_cm)) - @center
}

fn bolt_at(joint: Joint) -> Piece {
  Piece {
    grams: joint.bolt.grams,
    at: midpoint(joint.cell, joint.cell),
    own: [joint.bolt.resistance; 3],
  }
}

fn rod_to(joint: Joint) -> Piece? {
  (from, to) = (try joint.from, joint.cell)
  own = [rod_about(from.x != to.x), rod_about(from.y != to.y), rod_about(from.z != to.z)]
  Piece { grams: rod_grams, at: midpoint(from, to), own }
}

fn rod_about(is_along: Bool) -> Int {
  if is_along { rod_lengthwise } else { rod_crosswise }
}

fn midpoint(a: Cell, b: Cell) -> [Int; 3] {
  half = rod_cm / 2
  [(a.x + b.x) * half, (a.y + b.y) * half, (a.z + b.z) * half]
}

fn leverage(pieces: [Piece], axis: Int) -> Int { pieces.sum(piece => piece.grams * piece.at[axis]) }

// The sum of mass times two coordinates, measured from the center of mass, times the total mass.
fn spread(pieces: [Piece], a: Int, b: Int) -> Int {
  about_origin = pieces.sum(piece => piece.grams * piece.at[a] * piece.at[b])
  pieces.sum(piece => piece.grams) * about_origin - leverage(pieces, a) * leverage(pieces, b)
}

fn entry(pieces: [Piece], row: Int, column: Int) -> Int {
  if row != column { return -spread(pieces, row, column) }
  (a, b) = ((row + 1) % 3, (row + 2) % 3)
  own = pieces.sum(piece => piece.grams) * pieces.sum(piece => piece.own[row])
  spread(pieces, a, a) + spread(pieces, b, b) + own
}
