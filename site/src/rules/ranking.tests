fn figures(least: F64, middle: F64, most: F64) -> List<Text> {
  Rank.all.map(rank => Resistances { least, middle, most }.figure(rank))
}

expect figures(999.6, 2000.2, 2000.2) == ["1,000", "2,000", "2,000"]
expect figures(999.6, 2000.21, 2000.24) == ["999.60", "2,000.21", "2,000.24"]
expect figures(5.1, 5.2, 9.0) == ["5.1", "5.2", "9.0"]
