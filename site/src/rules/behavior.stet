// Says in a word what a flight is doing.
import ./extremes
import ./flight { Flight }
import ./flips { lined_up }
import ./geometry { degrees_between }

// If the best alignment is this close to lining up, the size of a step decides whether it does.
pub const too_close_to_call = 0.002

pub type Behavior =
  | resting
  | flipping
  | teetering
  | rolling
  | wobbling
  | steady
  | draining
  | settled

pub fn Behavior.of(motion: Flight) -> Behavior {
  claim (result == :settled) == motion.is_settled()

  if motion.momentum == geometry.zero { return :resting }
  if motion.has_antenna {
    return if motion.is_settled() { :settled } else { :draining }
  }

  to_spare = extremes.best_alignment(motion.axes.resistances, motion.ease()) - lined_up
  if motion.axes.resistances.has_unstable_axis() {
    if to_spare > too_close_to_call { return :flipping }
    if to_spare > -too_close_to_call { return :teetering }
  }

  if motion.is_steady() { return :steady }

  // A tied B can swing from end to end too, though the counter doesn't watch it.
  if to_spare > -too_close_to_call { :rolling } else { :wobbling }
}

// The angle between the spin and the momentum, in degrees.
pub fn wobble(motion: Flight) -> F64 { degrees_between(motion.own_spin(), motion.own_momentum()) }
