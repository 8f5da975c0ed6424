import ./geometry { degrees_between }
import ./presets { Preset }
import ./samples { Addition, axes_of, lump, spelled }
import ./tool { Tool }

// How far the spin and the momentum are from the axis that was thrown about, in degrees.
fn misses(motion: Flight, rank: Rank) -> (F64, F64) {
  axis = motion.axes.direction(rank)
  (degrees_between(motion.own_spin(), axis), degrees_between(motion.own_momentum(), axis))
}

fn expect_true_aim(built: Tool, throw: Throw) {
  motion = aimed(axes_of(built), throw)
  (spin, momentum) = misses(motion, throw.rank)
  expect max(spin, momentum).is_near(F64(throw.miss), 1e-6)
  expect (motion.own_spin().length() * 60.0 / tau).is_near(F64(throw.rpm), 1e-6)
}

test "any tool spins about the axis that it's thrown about, at the speed that was set" (
  additions: List<Addition>,
  throw: Throw,
) {
  expect_true_aim(lump(additions), throw)
}

// Such a tool turns so easily about its length that a little momentum there can swamp the spin.
test "a slender tool spins about the axis that it's thrown about" {
  built = spelled(each("uuu", "uuuuudddddddddd", "uuuuur"))
  expect_true_aim(built, Throw { rank: each(Rank.all), miss: each(1, 2, 30) })
}

test "a throw about a stable axis never strays further than it missed by" (
  additions: List<Addition>,
  throw: Throw,
) {
  set_time_limit(120s)
  axes = axes_of(lump(additions))
  for rank in Rank.all.filter(rank => axes.resistances.role(rank) == :stable) {
    var motion = aimed(axes, Throw { ..throw, rank })
    while motion.seconds < 2.0 {
      motion.step()
      (spin, momentum) = misses(motion, rank)
      expect max(spin, momentum) < F64(throw.miss) * 1.001
    }
  }
}

test "a throw about an unstable axis turns it right around" {
  built = each(Preset.wing_nut.build(), spelled("uuuuur"), spelled("3ruf3"), spelled("r3lu3df2"))
  var motion = aimed(axes_of(built), Throw { rpm: 150, miss: each(1, 30) })
  while motion.flips.count == 0 and motion.seconds < 60.0 { motion.step() }
  expect motion.flips.count == 1 and misses(motion, :middle).1 > 135.0
}

test "any tool spins exactly along the spot that it's thrown from, at the speed that was set" (
  additions: List<Addition>,
  spot: MapSpot,
  rpm: Rpm,
) {
  axes = axes_of(lump(additions))
  spin = from_spot(axes, spot, rpm).own_spin()
  expect degrees_between(spin, spot.direction(axes)) < 1e-6
  expect (spin.length() * 60.0 / tau).is_near(F64(rpm), 1e-6)
}
