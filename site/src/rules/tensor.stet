// A symmetric matrix of whole numbers. Nothing here is rounded, so a tie is never a near miss.

pub data Tensor { xx: i128, yy: i128, zz: i128, xy: i128, xz: i128, yz: i128 }

// How many of the three eigenvalues are equal.
pub type Tie = no_tie | two_way | three_way

// A matrix with just two different eigenvalues solves a quadratic equation. So its square is a
// multiple of itself plus a multiple of the identity, and that is so for no other symmetric matrix.
pub fn Tensor.tie(self) -> Tie {
  own = @lopsidedness()
  if own.all(part => part == 0) { return :three_way }
  if are_parallel(own, @squared().lopsidedness()) { :two_way } else { :no_tie }
}

// What sets the matrix apart from a multiple of the identity.
fn Tensor.lopsidedness(self) -> [i128; 5] { [@xx - @zz, @yy - @zz, @xy, @xz, @yz] }

fn Tensor.squared(self) -> Tensor {
  Tensor {
    xx: @xx * @xx + @xy * @xy + @xz * @xz,
    yy: @xy * @xy + @yy * @yy + @yz * @yz,
    zz: @xz * @xz + @yz * @yz + @zz * @zz,
    xy: @xx * @xy + @xy * @yy + @xz * @yz,
    xz: @xx * @xz + @xy * @yz + @xz * @zz,
    yz: @xy * @xz + @yy * @yz + @yz * @zz,
  }
}

fn are_parallel(a: [i128; 5], b: [i128; 5]) -> Bool {
  for i in 0..5 {
    for j in 0..i {
      if a[i] * b[j] != a[j] * b[i] { return false }
    }
  }

  true
}
