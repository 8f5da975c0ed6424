import ./presets { Preset }
import ./samples { axes_of }
import ./throws { Throw }

fn logged(throw: Throw, seconds: F64) -> Logbook {
  var motion = throws.aimed(axes_of(Preset.handle.build()), throw), book = Logbook()
  while motion.seconds < seconds {
    motion.step()
    book.note(motion)
  }

  book
}

test "the trace runs from one end of the handle's stem to the other" {
  book = logged(Throw {}, 3.452)
  expect book.samples[0].spin.y > 0.99 and book.samples[book.samples.size - 1].spin.y < -0.99
  expect book.flips.size == 1 and book.interval() is none
}

test "only the last half minute is kept" {
  book = logged(Throw {}, 101.0)
  expect book.samples[0].seconds.is_near(71.0, 0.05)
  expect book.flips.map(flip => flip.number) == [21, 22, 23, 24, 25, 26, 27, 28, 29]
}

test "slow flips still have an interval" {
  expect (logged(Throw { rpm: 10 }, 80.0).interval() else 0.0).is_near(7.0 * 3.452, 0.05)
}

// Halfway through a flip, the spin about C is √(A(B - A) / C(C - B)) of that about A.
test "the trace follows the spin, and not the momentum" {
  halfway = logged(Throw {}, 1.726).samples.last() else panic("nothing was logged")
  expect (halfway.spin.z / halfway.spin.x).abs().is_near(0.338, 0.003)
}
