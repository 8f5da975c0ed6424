// Finds a tool's three natural axes, which are the eigenvectors of its inertia tensor.
import extra/space
import ./geometry { Vector, vector }
import ./inertia { Inertia }
import ./ranking { Rank, Resistances }
import ./tensor { Tensor, Tie }

type Matrix = space.Mat3<F64>

// Each sweep roughly doubles the number of correct digits, so this is more than a float can use.
const sweeps = 10

// Three unit vectors in the tool's own frame, which make a right-handed set.
pub data Axes { least: Vector, middle: Vector, most: Vector, resistances: Resistances }

pub fn Axes.of(spread: Inertia) -> Axes {
  claim result.shows_ties_of(spread.tensor)

  matrix = as_matrix(spread)
  found = eigenvectors(matrix).sorted_by(axis => resistance(matrix, axis))
  values = found.map(axis => resistance(matrix, axis))
  Axes {
    least: found[0],
    middle: found[1],
    most: found[0].cross(found[1]),
    resistances: with_tie(values[0], values[1], values[2], spread.tensor.tie()),
  }
}

// Whether the axes' roles are the right ones for a tensor's exact eigenvalues.
pub spec fn Axes.shows_ties_of(self, exact: Tensor) -> Bool {
  roles = (@resistances.role(:least), @resistances.role(:middle), @resistances.role(:most))
  match exact.polynomial().tie() {
    :no_tie => roles is (:stable, :unstable, :stable)
    :lower_two => roles is (:tied, :tied, :stable)
    :upper_two => roles is (:stable, :tied, :tied)
    :three_way => roles is (:tied, :tied, :tied)
  }
}

pub fn Axes.direction(self, rank: Rank) -> Vector {
  match rank {
    :least => @least
    :middle => @middle
    :most => @most
  }
}

// The angular velocity that goes with an angular momentum, both in the tool's own frame.
pub fn Axes.spin_for(self, momentum: Vector) -> Vector {
  @stretch(momentum, rank => 1.0 / @resistances.about(rank))
}

pub fn Axes.momentum_for(self, spin: Vector) -> Vector {
  @stretch(spin, rank => @resistances.about(rank))
}

// Scales the part of a vector that lies along each axis.
pub fn Axes.stretch(self, original: Vector, factor: fn(Rank) -> F64) -> Vector {
  @blend(rank => @direction(rank).dot(original) * factor(rank))
}

// The vector that has these parts along the axes.
pub fn Axes.blend(self, part: fn(Rank) -> F64) -> Vector {
  var total = geometry.zero
  for rank in Rank.all { total += @direction(rank).scale(part(rank)) }
  total
}

fn as_matrix(spread: Inertia) -> Matrix {
  (whole, scale) = (spread.tensor, 1.0 / F64(spread.grams))
  space.Mat3 {
    x: vector(F64(whole.xx), F64(whole.xy), F64(whole.xz)).scale(scale),
    y: vector(F64(whole.xy), F64(whole.yy), F64(whole.yz)).scale(scale),
    z: vector(F64(whole.xz), F64(whole.yz), F64(whole.zz)).scale(scale),
  }
}

fn resistance(matrix: Matrix, axis: Vector) -> F64 { axis.dot(matrix.apply(axis)) }

// This is Jacobi's method. It turns two axes at a time, until neither pulls on the other.
fn eigenvectors(matrix: Matrix) -> [Vector; 3] {
  var found = [vector(1.0, 0.0, 0.0), vector(0.0, 1.0, 0.0), vector(0.0, 0.0, 1.0)]
  for round in 0..3 * sweeps {
    (i, j) = (round % 3, (round + 1) % 3)
    (a, b) = (found[i], found[j])
    pull = a.dot(matrix.apply(b))
    if pull == 0.0 { continue }
    angle = (2.0 * pull / (resistance(matrix, a) - resistance(matrix, b))).atan() / 2.0
    found[i] = a.scale(angle.cos()) + b.scale(angle.sin())
    found[j] = b.scale(angle.cos()) - a.scale(angle.sin())
  }

  found
}

// Rounding could split a tie or make one up, so the exact test has the last word.
fn with_tie(least: F64, middle: F64, most: F64, tie: Tie) -> Resistances {
  require 0.5 <= least <= middle <= most <= 1e9
  claim (result.least == result.middle) == (tie is :lower_two | :three_way)
  claim (result.middle == result.most) == (tie is :upper_two | :three_way)
  claim if tie == :no_tie and least < middle < most {
    result == Resistances { least, middle, most }
  }

  match tie {
    :three_way => Resistances { least: middle, middle, most: middle }
    :lower_two => Resistances { least, middle: least, most: kept_above(most, least) }
    :upper_two => {
      top = kept_above(most, least)
      Resistances { least, middle: top, most: top }
    }
    :no_tie => {
      second = kept_above(middle, least)
      Resistances { least, middle: second, most: kept_above(most, second) }
    }
  }
}

fn kept_above(value: F64, below: F64) -> F64 {
  if value > below { value } else { below + 1e-6 }
}
