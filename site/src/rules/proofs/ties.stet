// Why Tensor.tie agrees with the textbook's test for equal roots.
part of tensor

// This checks the textbook's test itself. Given whole roots, it names just those that are equal.
pub proof fn names_the_equal_roots(a: Int, b: Int, c: Int) {
  require a <= b <= c

  spec cubic = Polynomial { sum: a + b + c, pairs: a * b + b * c + c * a, product: a * b * c }
  claim (a == b) == (cubic.tie() is :lower_two | :three_way)
  claim (b == c) == (cubic.tie() is :upper_two | :three_way)

  (low, high) = (b - a, c - b)
  gaps = low * high * (low + high)
  prove cubic.discriminant() == size(gaps, 0)
  prove (gaps == 0) == (low == 0 or high == 0)

  // Once one gap has closed, the sign of the skew says which. The other case needs no help.
  prove if low == 0 { cubic.skew() == 2 * high * high * high }
  cube_is_positive(high)
}

proof fn cube_is_positive(n: Int) {
  claim if n > 0 { n * n * n > 0 }
}

// A measure of two numbers, which is zero only if both are.
spec fn size(a: Int, b: Int) -> Int {
  claim result >= 0 and (result == 0) == (a == 0 and b == 0)

  prove 2 * (a * a - a * b + b * b) == a * a + b * b + (a - b) * (a - b)

  a * a - a * b + b * b
}

proof fn spread_is_zero(t: Tensor) {
  claim (t.polynomial().spread() == 0) == every part in own_parts(t) { part == 0 }
}

// The discriminant measures the area between a matrix's lopsidedness and that of its square.
proof fn discriminant_is_zero(t: Tensor) {
  spec a = own_parts(t)
  spec b = square_parts(t)
  claim (t.polynomial().discriminant() == 0) == every i in 0..5 {
    every j in 0..i { a[i] * b[j] == a[j] * b[i] }
  }

  area_is_discriminant(t.polynomial(), dot(a, a), dot(a, b), dot(b, b))
  area_is_zero(a, b)
}

spec fn are_dots(cubic: Polynomial, aa: Int, ab: Int, bb: Int) -> Bool {
  (s, p, d) = (cubic.sum, cubic.pairs, cubic.product)
  aa == 2 * s * s - 6 * p
    and ab == 2 * s * s * s - 7 * s * p + 9 * d
    and bb == 2 * s * s * s * s - 8 * s * s * p + 2 * p * p + 12 * s * d
}

proof fn area_is_discriminant(cubic: Polynomial, aa: Int, ab: Int, bb: Int) {
  require are_dots(cubic, aa, ab, bb)
  claim aa * bb - ab * ab == 3 * cubic.discriminant()
}

// By Lagrange's identity the area is a sum of squares, so it's zero only if they all are.
proof fn area_is_zero(a: [Int], b: [Int]) {
  require a.size == 5, b.size == 5
  claim (dot(a, a) * dot(b, b) - dot(a, b) * dot(a, b) == 0) == every i in 0..5 {
    every j in 0..i { a[i] * b[j] == a[j] * b[i] }
  }

  (m10, m20, m21) = (minor(a, b, 1, 0), minor(a, b, 2, 0), minor(a, b, 2, 1))
  (m30, m31, m32) = (minor(a, b, 3, 0), minor(a, b, 3, 1), minor(a, b, 3, 2))
  (m40, m41) = (minor(a, b, 4, 0), minor(a, b, 4, 1))
  (m42, m43) = (minor(a, b, 4, 2), minor(a, b, 4, 3))
  mixed = size(m20, m21) + size(m30, m31) + size(m40, m41)
  off_diagonal = size(m32, 0) + size(m42, 0) + size(m43, 0)
  prove dot(a, a) * dot(b, b) - dot(a, b) * dot(a, b)
    == 3 * size(m10, 0) + 12 * mixed + 36 * off_diagonal
}

// A dot product of two lopsidednesses, weighted so that it doesn't depend on how the tool is
// turned.
spec fn dot(a: [Int], b: [Int]) -> Int {
  require a.size == 5, b.size == 5

  diagonal = 2 * a[0] * b[0] + 2 * a[1] * b[1] - a[0] * b[1] - a[1] * b[0]
  diagonal + 6 * (a[2] * b[2] + a[3] * b[3] + a[4] * b[4])
}

spec fn minor(a: [Int], b: [Int], i: Int, j: Int) -> Int {
  require 0 <= j < i < a.size, a.size == b.size

  a[i] * b[j] - a[j] * b[i]
}

// The lopsidedness of a matrix and of its square, in numbers that can't overflow.
spec fn own_parts(t: Tensor) -> [Int] { [t.xx - t.zz, t.yy - t.zz, t.xy, t.xz, t.yz] }

spec fn square_parts(t: Tensor) -> [Int] {
  [
    t.xx * t.xx + t.xy * t.xy - t.yz * t.yz - t.zz * t.zz,
    t.xy * t.xy + t.yy * t.yy - t.xz * t.xz - t.zz * t.zz,
    t.xx * t.xy + t.xy * t.yy + t.xz * t.yz,
    t.xx * t.xz + t.xy * t.yz + t.xz * t.zz,
    t.xy * t.xz + t.yy * t.yz + t.yz * t.zz,
  ]
}
