// How a tool's mass is spread out, added up exactly in whole grams and centimeters.
part proofs/parallel_axis

import ./geometry { Vector, vector }
import ./grid { Cell }
import ./tensor { Tensor }
import ./tool { Joint, Tool }

pub const rod_cm = 6
const rod_grams = 10

// A rod's resistance about its own center, in g·cm².
const rod_lengthwise = 1
const rod_crosswise = 30

// A rod or a bolt. `own` is its resistance about its own center, along x, y and z.
data Piece { grams: Int, at: [Int; 3], own: [Int; 3] }

// `tensor` is the inertia tensor about the center of mass, times `grams` so that it stays whole.
pub data Inertia { grams: Int, center: Vector, tensor: Tensor }

pub fn Inertia.of(built: Tool) -> Inertia {
  claim result.is_exact_for(built)

  pieces = built.joints().map(bolt_at) + built.joints().filter_map(rod_to)
  grams = pieces.sum(piece => piece.grams)
  moment = vector(F64(leverage(pieces, 0)), F64(leverage(pieces, 1)), F64(leverage(pieces, 2)))
  tensor = Tensor {
    xx: entry(pieces, 0, 0),
    yy: entry(pieces, 1, 1),
    zz: entry(pieces, 2, 2),
    xy: entry(pieces, 0, 1),
    xz: entry(pieces, 0, 2),
    yz: entry(pieces, 1, 2),
  }

  Inertia { grams, center: moment.scale(1.0 / F64(grams)), tensor }
}

// Where a cell is, in cm from the center of mass.
pub fn Inertia.place(self, cell: Cell) -> Vector {
  vector(F64(cell.x), F64(cell.y), F64(cell.z)).scale(F64(rod_cm)) - @center
}

fn bolt_at(joint: Joint) -> Piece {
  Piece {
    grams: joint.bolt.grams,
    at: midpoint(joint.cell, joint.cell),
    own: [joint.bolt.resistance; 3],
  }
}

fn rod_to(joint: Joint) -> Piece? {
  (from, to) = (try joint.from, joint.cell)
  own = [rod_about(from.x != to.x), rod_about(from.y != to.y), rod_about(from.z != to.z)]
  Piece { grams: rod_grams, at: midpoint(from, to), own }
}

fn rod_about(is_along: Bool) -> Int {
  if is_along { rod_lengthwise } else { rod_crosswise }
}

fn midpoint(a: Cell, b: Cell) -> [Int; 3] {
  half = rod_cm / 2
  [(a.x + b.x) * half, (a.y + b.y) * half, (a.z + b.z) * half]
}

fn leverage(pieces: [Piece], axis: Int) -> Int {
  require 0 <= axis < 3
  claim result == moment_of(pieces, axis)

  pieces.sum(piece => piece.grams * piece.at[axis])
}

// The sum of mass times two coordinates, measured from the center of mass, times the total mass.
fn spread(pieces: [Piece], a: Int, b: Int) -> Int {
  require 0 <= a < 3, 0 <= b < 3
  claim mass(pieces) * result == about_center(pieces, a, b)

  proof shifts_to_center(pieces, a, b)
  about_origin = pieces.sum(piece => piece.grams * piece.at[a] * piece.at[b])
  pieces.sum(piece => piece.grams) * about_origin - leverage(pieces, a) * leverage(pieces, b)
}

fn entry(pieces: [Piece], row: Int, column: Int) -> Int {
  require 0 <= row < 3, 0 <= column < 3
  claim mass(pieces) * result == textbook_entry(pieces, row, column)

  if row != column { return -spread(pieces, row, column) }
  (a, b) = ((row + 1) % 3, (row + 2) % 3)
  own = pieces.sum(piece => piece.grams) * pieces.sum(piece => piece.own[row])
  spread(pieces, a, a) + spread(pieces, b, b) + own
}

// Whether this is what the textbook's definition gives for a tool's bolts and rods.
pub spec fn Inertia.is_exact_for(self, built: Tool) -> Bool {
  pieces = built.joints().map(bolt_at) + built.joints().filter_map(rod_to)
  0 < @grams
    and @grams == mass(pieces)
    and @grams * @tensor.xx == textbook_entry(pieces, 0, 0)
    and @grams * @tensor.yy == textbook_entry(pieces, 1, 1)
    and @grams * @tensor.zz == textbook_entry(pieces, 2, 2)
    and @grams * @tensor.xy == textbook_entry(pieces, 0, 1)
    and @grams * @tensor.xz == textbook_entry(pieces, 0, 2)
    and @grams * @tensor.yz == textbook_entry(pieces, 1, 2)
}

// An entry of the inertia tensor, times the square of the mass.
spec fn textbook_entry(pieces: [Piece], row: Int, column: Int) -> Int {
  require 0 <= row < 3, 0 <= column < 3

  if row != column { return -about_center(pieces, row, column) }
  radial = about_center(pieces, 0, 0) + about_center(pieces, 1, 1) + about_center(pieces, 2, 2)
  own = mass(pieces) * mass(pieces) * pieces.sum(piece => piece.own[row])
  radial - about_center(pieces, row, row) + own
}

// Adds up each mass times its offsets from the center of mass. Offsets are scaled by the total
// mass.
spec fn about_center(pieces: [Piece], a: Int, b: Int) -> Int {
  require 0 <= a < 3, 0 <= b < 3

  (scale, u, v) = (mass(pieces), moment_of(pieces, a), moment_of(pieces, b))
  pieces.sum(piece => piece.grams * (scale * piece.at[a] - u) * (scale * piece.at[b] - v))
}

spec fn mass(pieces: [Piece]) -> Int { pieces.sum(piece => piece.grams) }

spec fn moment_of(pieces: [Piece], axis: Int) -> Int {
  require 0 <= axis < 3

  pieces.sum(piece => piece.grams * piece.at[axis])
}
