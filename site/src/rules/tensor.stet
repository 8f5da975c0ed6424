// A symmetric matrix of whole numbers. Nothing here is rounded, so a tie is never a near miss.
part proofs/ties

pub data Tensor { xx: i128, yy: i128, zz: i128, xy: i128, xz: i128, yz: i128 }

// Which of the three eigenvalues are equal.
pub type Tie = no_tie | lower_two | upper_two | three_way

// A matrix with just two different eigenvalues solves a quadratic equation. So its square is a
// multiple of itself plus a multiple of the identity, and that is so for no other symmetric matrix.
pub fn Tensor.tie(self) -> Tie {
  claim result == @polynomial().tie()

  proof discriminant_is_zero(self)
  proof spread_is_zero(self)
  own = @lopsidedness()
  if own.all(part => part == 0) { return :three_way }
  if not are_parallel(own, @squared().lopsidedness()) { return :no_tie }

  // The pair is on one side of the mean, so the odd one out gives its sign to the product.
  if @about_mean().determinant() > 0 { :lower_two } else { :upper_two }
}

// What sets the matrix apart from a multiple of the identity.
fn Tensor.lopsidedness(self) -> [i128; 5] { [@xx - @zz, @yy - @zz, @xy, @xz, @yz] }

fn Tensor.squared(self) -> Tensor {
  Tensor {
    xx: @xx * @xx + @xy * @xy + @xz * @xz,
    yy: @xy * @xy + @yy * @yy + @yz * @yz,
    zz: @xz * @xz + @yz * @yz + @zz * @zz,
    xy: @xx * @xy + @xy * @yy + @xz * @yz,
    xz: @xx * @xz + @xy * @yz + @xz * @zz,
    yz: @xy * @xz + @yy * @yz + @yz * @zz,
  }
}

// Its eigenvalues are three times how far each of this one's is from their mean.
fn Tensor.about_mean(self) -> Tensor {
  sum = @xx + @yy + @zz
  Tensor {
    xx: 3 * @xx - sum,
    yy: 3 * @yy - sum,
    zz: 3 * @zz - sum,
    xy: 3 * @xy,
    xz: 3 * @xz,
    yz: 3 * @yz,
  }
}

fn Tensor.determinant(self) -> i128 {
  @xx * (@yy * @zz - @yz * @yz) - @xy * (@xy * @zz - @yz * @xz) + @xz * (@xy * @yz - @yy * @xz)
}

fn are_parallel(a: [i128; 5], b: [i128; 5]) -> Bool {
  claim result == every i in 0..5 {
    every j in 0..i { a[i] * b[j] == a[j] * b[i] }
  }

  for i in 0..5 {
    for j in 0..i {
      if a[i] * b[j] != a[j] * b[i] { return false }
    }
  }

  true
}

// The eigenvalues are the roots of x³ - sum·x² + pairs·x - product. Most aren't whole numbers, but
// these three are.
pub spec data Polynomial { sum: Int, pairs: Int, product: Int }

pub spec fn Tensor.polynomial(self) -> Polynomial {
  Polynomial {
    sum: @xx + @yy + @zz,
    pairs: @xx * @yy + @yy * @zz + @zz * @xx - @xy * @xy - @xz * @xz - @yz * @yz,
    product: @xx * @yy * @zz
      + 2 * @xy * @yz * @xz
      - @xx * @yz * @yz
      - @yy * @xz * @xz
      - @zz * @xy * @xy,
  }
}

// The textbook's test for equal roots.
pub spec fn Polynomial.tie(self) -> Tie {
  if @spread() == 0 { return :three_way }
  if @discriminant() != 0 { return :no_tie }
  if @skew() > 0 { :lower_two } else { :upper_two }
}

// For roots a, b and c, this is half of (a - b)² + (b - c)² + (c - a)².
spec fn Polynomial.spread(self) -> Int { @sum * @sum - 3 * @pairs }

// This is (a - b)² (b - c)² (c - a)².
spec fn Polynomial.discriminant(self) -> Int {
  (s, p, d) = (@sum, @pairs, @product)
  s * s * p * p - 4 * p * p * p - 4 * s * s * s * d + 18 * s * p * d - 27 * d * d
}

// This is (2a - b - c) (2b - c - a) (2c - a - b).
spec fn Polynomial.skew(self) -> Int { 2 * @sum * @sum * @sum - 9 * @sum * @pairs + 27 * @product }
