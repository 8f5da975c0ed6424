import ./geometry { no_turn, vector }
import ./model { Model }
import ./presets { Preset }
import ./throws

test "the word for a flick foretells what it does" (x: i8, y: i8, z: i8) {
  set_time_limit(120s)
  spin = vector(F64(x), F64(y), F64(z) + 0.5).normalize_or_zero().scale(15.0)
  var motion = throws.flicked(Model.of(Preset.crank.build()).axes, no_turn, spin)
  word = Behavior.of(motion)
  var widest = 0.0, best = 0.0
  while motion.seconds < 10.0 {
    motion.step()
    widest = max(widest, wobble(motion))
    best = max(best, motion.alignment())
  }

  if word == :teetering {
    expect best.is_near(0.7071, 0.0021)
  } else {
    expect (word == :flipping) == (motion.flips.count > 0)
  }

  expect widest_wobble(motion).is_near(widest, 0.05)
}

test "a swing that only grazes 45° is said to be on the brink throughout" {
  spin = vector(-16.0, 82.0, -22.5).normalize_or_zero().scale(15.0)
  var motion = throws.flicked(Model.of(Preset.crank.build()).axes, no_turn, spin)
  while motion.seconds < 10.0 {
    expect Behavior.of(motion) == :teetering
    motion.step()
  }
}
