// Says what twirl an antenna is bringing a flight to, and how long that can take.
import math { tau }
import ./flight { Flight }

// A tool tips over only as fast as its momentum allows, so its clock is its final twirl.
const most_turns = 30.0

pub fn sentence(motion: Flight) -> Text {
  rpm = final_rpm(motion)
  wait = rounded_up(most_turns * 60.0 / rpm)
  "Heading for a flat twirl at {two_digits(rpm)} rpm. That takes {wait} at most."
}

// In the end, all of the momentum is about the axis of most resistance.
fn final_rpm(motion: Flight) -> F64 {
  motion.momentum.length() / motion.axes.resistances.most * 60.0 / tau
}

// It isn't a countdown, since it depends only on what no method of a flight can change.
pub proof fn holds_still(early: Flight, late: Flight) {
  require identical(early.momentum, late.momentum) and identical(early.axes, late.axes)
  claim sentence(early) == sentence(late)
}

fn two_digits(amount: F64) -> Text {
  last_digit = amount.log10().floor() - 1.0
  digits = (amount / 10.0.pow(last_digit)).round()

  // Rounding may carry, as from 9.96 to 10.
  places = -last_digit - (if digits == 100.0 { 1.0 } else { 0.0 })
  (digits * 10.0.pow(last_digit)).to_fixed(places.to_int_clamped(0, 100))
}

// No throw is fast enough for this to be just one second.
fn rounded_up(seconds: F64) -> Text {
  (size, unit) = if seconds < 120.0 {
    (1.0, "seconds")
  } else if seconds < 7200.0 {
    (60.0, "minutes")
  } else {
    (3600.0, "hours")
  }

  "{(seconds / size).ceil().to_fixed(0)} {unit}"
}
