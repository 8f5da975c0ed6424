// The recent past of a flight, for the trace on the glass ball and for the chart.
import ./flight { Flight }
import ./geometry { Vector }

pub const memory_seconds = 30.0
const sample_seconds = 0.02

// `spin` is the direction of the spin, in the tool's own frame.
pub data Sample { seconds: F64, spin: Vector, alignment: F64 }

pub data Flip { number: Int, seconds: F64, alignment: F64 }

pub type Logbook { pub readonly samples: List<Sample> = [], pub readonly flips: List<Flip> = [] }

pub fn Logbook.new() -> Logbook { Logbook {} }

// Call this after each step of the flight.
pub fn Logbook.note(edit self, motion: Flight) {
  now = motion.seconds
  if motion.flips.count > (@flips.last()?.number else 0) {
    @flips.push(Flip { number: motion.flips.count, seconds: now, alignment: motion.alignment() })
  }

  if @samples.last() is some(last) and now - last.seconds < sample_seconds { return }
  spin = motion.own_spin().normalize() else return
  @samples.push(Sample { seconds: now, spin, alignment: motion.alignment() })
  @forget_before(now - memory_seconds)
}

fn Logbook.forget_before(edit self, seconds: F64) {
  @samples.remove_range(0, @samples.partition_point(sample => sample.seconds < seconds))

  // The last two flips stay, however old they are, since they give the interval.
  if @flips.size > 2 and @flips[0].seconds < seconds { _ = @flips.remove(0) }
}

// The seconds between the last two flips.
pub fn Logbook.interval(self) -> F64? {
  [.., earlier, later] = @flips else return none
  later.seconds - earlier.seconds
}
