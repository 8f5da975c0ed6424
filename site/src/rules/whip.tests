test "the antenna swings, and then holds a curve away from a steady spin" {
  var whip = Whip {}
  for _ in 0..100 { whip.step(vector(0.0, 0.0, 6.0)) }
  expect whip.speed.length() > 1.0
  for _ in 0..10_000 { whip.step(vector(0.0, 0.0, 6.0)) }
  expect whip.speed.length() < 1e-6
  expect whip.bend.x > 0.1 and whip.bend.z < -0.1
}
