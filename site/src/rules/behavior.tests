import ./geometry { no_turn, vector }
import ./model { Model }
import ./presets { Preset }
import ./throws

test "the word for a flick foretells what it does" (x: i8, y: i8, z: i8) {
  set_time_limit(120s)
  spin = vector(F64(x), F64(y), F64(z) + 0.5).normalize_or_zero().scale(15.0)
  var motion = throws.flicked(Model.of(Preset.crank.build()).axes, no_turn, spin)
  word = Behavior.of(motion)
  var widest = 0.0
  while motion.seconds < 10.0 {
    motion.step()
    widest = max(widest, wobble(motion))
  }

  expect (word == :flipping) == (motion.flips.count > 0)
  expect widest_wobble(motion).is_near(widest, 0.05)
}
