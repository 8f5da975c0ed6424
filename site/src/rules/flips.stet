// Counts reversals of the unstable axis.
//
// The axis is watched by its alignment, which is the cosine of its angle to the angular momentum.
// It has reversed once it has gone from within 45° of one end to within 45° of the other. So an
// axis that dithers halfway, or leans over and comes back, is never counted.

// The cosine of 45°.
pub const lined_up = 0.7071

pub type Pointing = along | against

pub fn pointing(alignment: F64) -> Pointing? {
  claim (result == Pointing.along) == (alignment > 0.7071)
  claim (result == Pointing.against) == (alignment < -0.7071)

  if alignment > lined_up { return Pointing.along }
  if alignment < -lined_up { return Pointing.against }
  none
}

// `last` is the way that the axis pointed when it was last lined up. `seen` is every alignment that
// the counter has been shown. Only proofs read it, so it takes no memory.
pub type Flips { pub readonly count: Int, last: Pointing?, pub readonly seen: ProofOnly<List<F64>> }
  // Each reversal has been counted once, and nothing else has.
  claim @count == reversals(@seen.filter_map(pointing))
  claim @last == @seen.filter_map(pointing).last()

pub fn Flips.new() -> Flips {
  claim result.count == 0 and result.seen.is_empty()

  Flips { count: 0, last: none, seen: proof_only([]) }
}

pub fn Flips.watch(edit self, alignment: F64) {
  claim identical(@seen, old @seen + [alignment])

  // The count never falls or jumps, and stands still while the axis is sideways.
  claim old @count <= @count <= old @count + 1
  claim if alignment.abs() < 0.7 { @count == old @count }

  if pointing(alignment) is some(now) {
    if @last is not none and @last != now { @count += 1 }
    @last = now
  }

  @seen = proof_only(@seen + [alignment])
}

// How many times one entry differs from the one before it.
spec fn reversals(ends: [Pointing]) -> Int {
  if ends.size < 2 { return 0 }
  last = ends.size - 1
  reversals(ends[..last]) + (if ends[last] != ends[last - 1] { 1 } else { 0 })
}
