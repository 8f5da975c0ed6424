import ./geometry { Vector, no_turn, vector }
import ./presets { Preset }
import ./ranking { Rank }
import ./samples { Addition, axes_of, lump }
import ./throws
import ./tool { Tool }

const crank = axes_of(Preset.crank.build())

fn expect_word_to_hold(spin: Vector) {
  var motion = throws.flicked(crank, no_turn, spin.normalize_or_zero().scale(15.0))
  word = Behavior.of(motion)
  var widest = 0.0, best = 0.0
  while motion.seconds < 10.0 {
    motion.step()
    widest = max(widest, wobble(motion))
    best = max(best, motion.alignment())
  }

  if word == :teetering {
    expect best.is_near(0.7071, 0.0021)
  } else {
    expect (word == :flipping) == (motion.flips.count > 0)
  }

  expect extremes.widest_wobble(crank.resistances, motion.ease()).is_near(widest, 0.05)
}

test "the word for a flick foretells what it does" (x: i8, y: i8, z: i8) {
  set_time_limit(120s)
  expect_word_to_hold(vector(F64(x), F64(y), F64(z) + 0.5))
}

// A flick at random is almost never on the brink. This one starts at the top of its swing, where
// B's alignment is within 0.005 of lining up, so it's about as often on the brink as not.
test "so does the word for a swing that nearly lines up, or only just does" (
  nudge: i8,
  is_around_least: Bool,
) {
  set_time_limit(120s)
  best = 0.7071 + F64(nudge) / 128.0 * 0.005
  outer = if is_around_least { crank.least } else { crank.most }
  spin = crank.spin_for(crank.middle.scale(best) + outer.scale((1.0 - best * best).sqrt()))
  is_on_brink = Behavior.of(throws.flicked(crank, no_turn, spin)) == :teetering
  expect is_on_brink == (-51 <= nudge <= 51)
  expect_word_to_hold(spin)
}

test "a swing that only grazes 45° is said to be on the brink throughout" {
  spin = vector(-16.0, 82.0, -22.5).normalize_or_zero().scale(15.0)
  var motion = throws.flicked(crank, no_turn, spin)
  while motion.seconds < 10.0 {
    expect Behavior.of(motion) == :teetering
    motion.step()
  }
}

// The word for a flick, and whether any axis goes from one end to the other.
fn watch_every_axis(built: Tool, spin: Vector) -> (Behavior, Bool) {
  var motion = throws.flicked(axes_of(built), no_turn, spin.scale(100.0))
  word = Behavior.of(motion)
  var ends = Set<(Rank, Bool)>()
  while motion.seconds < 10.0 {
    for rank in Rank.all {
      degrees = degrees_between(motion.own_momentum(), motion.axes.direction(rank))
      if min(degrees, 180.0 - degrees) < 45.0 { ends.add((rank, degrees < 90.0)) }
    }

    motion.step()
  }

  (word, Rank.all.any(rank => ends.has((rank, true)) and ends.has((rank, false))))
}

test "no axis of any tool reverses while it's said only to wobble" (
  additions: List<Addition>,
  x: i8,
  y: i8,
  z: i8,
) {
  set_time_limit(120s)

  // Generated tools seldom tie, and these two do, one each way.
  for built in [lump(additions), Preset.wheel.build(), Preset.satellite.build()] {
    (word, has_reversed) = watch_every_axis(built, vector(F64(x), F64(y), F64(z) + 0.5))
    expect not (word == :wobbling and has_reversed)
  }
}
