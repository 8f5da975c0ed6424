// Counts reversals of the unstable axis.
//
// The axis is watched by its alignment, which is the cosine of its angle to the angular momentum.
// It has reversed once it has gone from within 45° of one end to within 45° of the other. So an
// axis that dithers halfway, or leans over and comes back, is never counted.

// The cosine of 45°.
pub const lined_up = 0.7071

pub type Pointing = along | against

pub fn pointing(alignment: F64) -> Pointing? {
  claim (result == Pointing.along) == (alignment > 0.7071)
  claim (result == Pointing.against) == (alignment < -0.7071)

  if alignment > lined_up { return Pointing.along }
  if alignment < -lined_up { return Pointing.against }
  none
}

// `last` is the way that the axis pointed when it was last lined up.
pub data Flips { count: Int = 0, last: Pointing? = none }

pub fn Flips.after(self, alignment: F64) -> Flips {
  now = pointing(alignment) else return self
  has_reversed = @last is not none and @last != now
  Flips { count: if has_reversed { @count + 1 } else { @count }, last: now }
}

// How many times one entry differs from the one before it.
spec fn reversals(ends: [Pointing]) -> Int {
  if ends.size < 2 { return 0 }
  last = ends.size - 1
  reversals(ends[..last]) + (if ends[last] != ends[last - 1] { 1 } else { 0 })
}

// Whether a counter is right, given every alignment that it has been shown.
spec fn is_right(flips: Flips, history: [F64]) -> Bool {
  ends = history.filter_map(pointing)
  flips.count == reversals(ends) and flips.last == ends.last()
}

// A new counter is right, and stays right whatever it's shown next.
pub proof fn counts_each_reversal_once(flips: Flips, history: [F64], next: F64) {
  claim is_right(Flips {}, [])
  claim if is_right(flips, history) { is_right(flips.after(next), history + [next]) }
}
