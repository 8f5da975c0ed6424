fn count(alignments: [F64]) -> Int {
  var flips = Flips()
  for alignment in alignments { flips.watch(alignment) }
  flips.count
}

expect count([]) == 0
expect count([1.0, 0.0, -1.0, -1.0, 0.0, 1.0]) == 2

// Dithering halfway, or at the edge of an end, adds nothing.
expect count([1.0, 0.1, -0.1, 0.1, -0.7, 1.0]) == 0
expect count([1.0, -0.71, -0.7, -0.71, -0.7, -0.71]) == 1

// An axis that starts sideways has to line up before it can reverse.
expect count([0.0, -1.0]) == 0
expect count([0.0, -1.0, F64.nan(), 1.0]) == 1
