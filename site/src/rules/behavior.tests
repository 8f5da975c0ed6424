import ./geometry { Vector, no_turn, vector }
import ./map_spot { MapSpot }
import ./presets { Preset }
import ./ranking { Rank }
import ./samples { Addition, NearTie, axes_of, lump, near_tie_of_28, near_tie_of_36, spelled }
import ./throws
import ./tool { Tool }

const crank = axes_of(Preset.crank.build())

fn expect_word_to_hold(spin: Vector) {
  var motion = throws.flicked(crank, no_turn, spin.normalize_or_zero().scale(15.0))
  word = Behavior.of(motion)
  var widest = 0.0, best = 0.0
  while motion.seconds < 10.0 {
    motion.step()
    widest = max(widest, wobble(motion))
    best = max(best, motion.alignment())
  }

  if word == :teetering {
    expect best.is_near(0.7071, 0.0021)
  } else {
    expect (word == :flipping) == (motion.flips.count > 0)
  }

  expect extremes.widest_wobble(crank.resistances, motion.ease()).is_near(widest, 0.05)
}

test "the word for a flick foretells what it does" (x: i8, y: i8, z: i8) {
  set_time_limit(120s)
  expect_word_to_hold(vector(F64(x), F64(y), F64(z) + 0.5))
}

// A flick at random is almost never on the brink. This one starts at the top of its swing, where
// B's alignment is within 0.005 of lining up, so it's about as often on the brink as not.
test "so does the word for a swing that nearly lines up, or only just does" (
  nudge: i8,
  is_around_least: Bool,
) {
  set_time_limit(120s)
  best = 0.7071 + F64(nudge) / 128.0 * 0.005
  outer = if is_around_least { crank.least } else { crank.most }
  spin = crank.spin_for(crank.middle.scale(best) + outer.scale((1.0 - best * best).sqrt()))
  is_on_brink = Behavior.of(throws.flicked(crank, no_turn, spin)) == :teetering
  expect is_on_brink == (-51 <= nudge <= 51)
  expect_word_to_hold(spin)
}

test "a swing that only grazes 45° is said to be on the brink throughout" {
  spin = vector(-16.0, 82.0, -22.5).normalize_or_zero().scale(15.0)
  var motion = throws.flicked(crank, no_turn, spin)
  while motion.seconds < 10.0 {
    expect Behavior.of(motion) == :teetering
    motion.step()
  }
}

// The word for a flick, and whether any axis goes from one end to the other.
fn watch_every_axis(built: Tool, spin: Vector) -> (Behavior, Bool) {
  var motion = throws.flicked(axes_of(built), no_turn, spin.scale(100.0))
  word = Behavior.of(motion)
  var ends = Set<(Rank, Bool)>()
  while motion.seconds < 10.0 {
    for rank in Rank.all {
      degrees = degrees_between(motion.own_momentum(), motion.axes.direction(rank))
      if min(degrees, 180.0 - degrees) < 45.0 { ends.add((rank, degrees < 90.0)) }
    }

    motion.step()
  }

  (word, Rank.all.any(rank => ends.has((rank, true)) and ends.has((rank, false))))
}

test "no axis of any tool reverses while it's said only to wobble" (
  additions: List<Addition>,
  x: i8,
  y: i8,
  z: i8,
) {
  set_time_limit(120s)

  // Generated tools seldom tie, and these two do, one each way.
  for built in [lump(additions), Preset.wheel.build(), Preset.satellite.build()] {
    (word, has_reversed) = watch_every_axis(built, vector(F64(x), F64(y), F64(z) + 0.5))
    expect not (word == :wobbling and has_reversed)
  }
}

// It starts just short of settled, with a final twirl of anything from 10 radians a second down to
// the slowest throw's 0.0004.
fn expect_to_stay_settled(tie: NearTie, slowness: u8, digits: F64) {
  axes = tie.axes(digits: digits)
  speed = 10.0.pow(1.0 - F64(slowness) / 58.0)
  lean = (1.0 + 0.05 * speed).to_radians()
  var motion = Flight(axes, no_turn, (axes.most + axes.middle.scale(lean.tan())).scale(speed))
  motion.set_antenna(true)
  while Behavior.of(motion) != :settled { motion.step() }
  for _ in 0..2400 {
    expect Behavior.of(motion) == :settled
    motion.step()
  }
}

test "once it's settled, any near tie stays settled" (tie: NearTie, slowness: u8) {
  set_time_limit(120s)
  expect_to_stay_settled(tie, slowness, 16.0)
}

test "so does a slow one that ties to a hundred-millionth" {
  expect_to_stay_settled(NearTie { is_near_least: false, slenderness: 0, nearness: 220 }, 228, 9.0)
}

// The last is the slowest throw to settle that's known, and 8,022 seconds is thirty of its turns.
test "by plain waiting, a very near tie settles in time and stays settled" {
  set_time_limit(5m)
  (spelling, rpm, longest_wait, watch) = each(
    (near_tie_of_36, 70, 240.0, 600.0),
    (near_tie_of_28, 10, 600.0, 60.0),
    ("dd1d2d3d3ufbuuuuuu1u2u3u3dlrdddd", 85, 8022.0, 60.0),
  )
  axes = axes_of(spelled(spelling))
  var motion = throws.from_spot(axes, MapSpot { tilt: 90, bearing: 0 }, rpm)
  motion.set_antenna(true)
  while Behavior.of(motion) != :settled {
    motion.step()
    expect motion.seconds < longest_wait
  }

  end = motion.seconds + watch
  while motion.seconds < end {
    motion.step()
    expect Behavior.of(motion) == :settled
  }
}

// With the antenna off, the little that's left about A swings this one's lean out to B.
test "a near tie that drifts off flat without its antenna has to settle again" {
  set_time_limit(120s)
  axes = NearTie { is_near_least: false, slenderness: 30, nearness: 255 }.axes()
  var motion = Flight(axes, no_turn, (axes.most + axes.least.scale(5e-6)).scale(10.0))
  motion.set_antenna(true)
  motion.step()
  expect Behavior.of(motion) == :settled
  motion.set_antenna(false)
  while degrees_between(motion.own_momentum(), axes.most) < 1.0 { motion.step() }
  motion.set_antenna(true)
  expect Behavior.of(motion) == :draining
}
