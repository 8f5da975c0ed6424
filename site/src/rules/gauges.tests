import ./geometry { no_turn, vector }
import ./samples { Addition, axes_of, lump }
import ./throws

// What a reading says, in kilograms, meters and seconds. A g·cm² is 1e-7 kg·m².
fn in_si(reading: Reading) -> F64 {
  size = match reading.unit {
    "kg·m²/s" | "J" => 1.0
    "g·m²/s" | "mJ" => 1e-3
    "µJ" => 1e-6
    "g·cm²/s" => 1e-7
    "nJ" => 1e-9
    "pJ" => 1e-12
    else => panic("that's no unit")
  }

  (reading.figure.to_float() else panic("that's no number")) * size
}

// The speeds run from the fastest flick to one that's a thousand times slower.
test "any tool's gauges are true and short, at any speed" (
  additions: List<Addition>,
  slowness: u8,
) {
  speed = 16.0 / 10.0.pow(F64(slowness) / 85.0)
  motion = throws.flicked(axes_of(lump(additions)), no_turn, vector(0.0, speed, 0.0))
  expect (in_si(momentum(motion)) / motion.momentum.length()).is_near(1e-7, 0.0005e-7)
  expect (in_si(energy(motion)) / motion.energy()).is_near(1e-7, 0.005e-7)
  expect momentum(motion).figure.size <= 7 and energy(motion).figure.size <= 5
}
