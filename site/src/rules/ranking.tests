fn figures(least: F64, middle: F64, most: F64) -> List<Text> {
  Rank.all.map(rank => Resistances { least, middle, most }.figure(rank))
}

expect figures(999.6, 2000.2, 2000.2) == ["1,000", "2,000", "2,000"]
expect figures(999.6, 2000.21, 2000.24) == ["999.60", "2,000.21", "2,000.24"]
expect figures(5.1, 5.2, 9.0) == ["5.1", "5.2", "9.0"]

test "two figures look the same only if they tie" (
  base: u16,
  low_gap: u8,
  high_gap: u8,
  scale: u8,
) {
  unit = 10.0.pow(-F64(scale % 7))
  least = 1.0 + F64(base) / 7.0
  middle = least + F64(low_gap % 4) * unit
  most = middle + F64(high_gap % 4) * unit
  shown = figures(least, middle, most)
  expect (shown[0] == shown[1]) == (least == middle)
  expect (shown[1] == shown[2]) == (middle == most)
}
