// The parallel axis theorem, which lets the code add up about the first joint and then shift.
part of inertia

proof fn shifts_to_center(pieces: [Piece], a: Int, b: Int) {
  require 0 <= a < 3, 0 <= b < 3

  spec shift = moment_of(pieces, a) * moment_of(pieces, b)
  claim about_center(pieces, a, b)
    == mass(pieces) * (mass(pieces) * about_first_joint(pieces, a, b) - shift)

  multiplies_out(pieces, a, b, mass(pieces), moment_of(pieces, a), moment_of(pieces, b))
}

spec fn about_first_joint(pieces: [Piece], a: Int, b: Int) -> Int {
  require 0 <= a < 3, 0 <= b < 3

  pieces.sum(piece => piece.grams * piece.at[a] * piece.at[b])
}

proof fn multiplies_out(pieces: [Piece], a: Int, b: Int, scale: Int, u: Int, v: Int) {
  require 0 <= a < 3, 0 <= b < 3

  spec mixed = v * moment_of(pieces, a) + u * moment_of(pieces, b)
  claim about_point(pieces, a, b, scale, u, v)
    == scale * scale * about_first_joint(pieces, a, b) - scale * mixed + u * v * mass(pieces)

  if pieces.size > 0 { multiplies_out(pieces[..pieces.size - 1], a, b, scale, u, v) }
}

spec fn about_point(pieces: [Piece], a: Int, b: Int, scale: Int, u: Int, v: Int) -> Int {
  require 0 <= a < 3, 0 <= b < 3

  pieces.sum(piece => piece.grams * (scale * piece.at[a] - u) * (scale * piece.at[b] - v))
}
