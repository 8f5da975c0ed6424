test "the ends of each control's range are read" {
  (tilt, bearing, rpm) = each((1, 0, 10), (179, 359, 150))
  expect LinkedThrow.read("{tilt}", "{bearing}", "{rpm}", true)?.spell()
    == "&tilt={tilt}&bearing={bearing}&rpm={rpm}&antenna=on"
}

test "a figure that its control couldn't give is refused" {
  odd = each("", "x", "-5", "25.5", "25 ", "1e1", "99999999999999999999")
  for tilt in [odd, "0", "180"] { expect LinkedThrow.read(tilt, "90", "70", false) is none }
  for bearing in [odd, "360"] { expect LinkedThrow.read("10", bearing, "70", false) is none }
  for rpm in [odd, "5", "72", "155"] { expect LinkedThrow.read("10", "90", rpm, false) is none }
}
