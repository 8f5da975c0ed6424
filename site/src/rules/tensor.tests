// The matrix with these eigenvalues, turned by a quaternion and scaled so that it stays whole.
fn turned(values: [Int; 3], w: Int, x: Int, y: Int, z: Int) -> Tensor {
  rows = [
    [w * w + x * x - y * y - z * z, 2 * (x * y - w * z), 2 * (x * z + w * y)],
    [2 * (x * y + w * z), w * w - x * x + y * y - z * z, 2 * (y * z - w * x)],
    [2 * (x * z - w * y), 2 * (y * z + w * x), w * w - x * x - y * y + z * z],
  ]
  Tensor {
    xx: weighted(values, rows[0], rows[0]),
    yy: weighted(values, rows[1], rows[1]),
    zz: weighted(values, rows[2], rows[2]),
    xy: weighted(values, rows[0], rows[1]),
    xz: weighted(values, rows[0], rows[2]),
    yz: weighted(values, rows[1], rows[2]),
  }
}

fn weighted(values: [Int; 3], a: [Int; 3], b: [Int; 3]) -> Int {
  values[0] * a[0] * b[0] + values[1] * a[1] * b[1] + values[2] * a[2] * b[2]
}

test "ties are told from near misses, however the axes lie" (x: i8, y: i8, z: i8) {
  for pattern in 0..27 {
    values = [500 + pattern % 3, 500 + pattern / 3 % 3, 500 + pattern / 9]
    sorted = values.sorted()
    expected: Tie = match (sorted[0] == sorted[1], sorted[1] == sorted[2]) {
      (true, true) => :three_way
      (true, false) => :lower_two
      (false, true) => :upper_two
      (false, false) => :no_tie
    }

    expect turned(values, 7, x / 4, y / 4, z / 4).tie() == expected
  }
}
