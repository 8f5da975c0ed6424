test "the antenna swings, and then holds a curve away from a steady spin" {
  var antenna = Whip {}
  for _ in 0..100 { antenna.step(vector(0.0, 0.0, 6.0)) }
  expect antenna.speed.length() > 1.0
  for _ in 0..10_000 { antenna.step(vector(0.0, 0.0, 6.0)) }
  expect antenna.speed.length() < 1e-6
  expect antenna.bend.x > 0.1 and antenna.bend.z < -0.1
}
