// Puts a flight's momentum and energy in figures that are easy to read. The heaviest tool has ten
// million times the resistance of the lightest, so no one unit suits them all.
import ./flight { Flight }
import ./geometry

pub data Reading { figure: Text, unit: Text }

// Each unit's size is in grams, centimeters and seconds, and the smallest comes first.
const momentum_units = [(1.0, "g·cm²/s"), (1e4, "g·m²/s"), (1e7, "kg·m²/s")]
const energy_units = [(1e-5, "pJ"), (1e-2, "nJ"), (1e1, "µJ"), (1e4, "mJ"), (1e7, "J")]

pub fn momentum(motion: Flight) -> Reading {
  if motion.momentum == geometry.zero { return Reading { figure: "0.00", unit: "g·m²/s" } }
  reading(motion.momentum.length(), momentum_units, 4)
}

// The steps keep the energy to about five digits, so any more than these would flicker.
pub fn energy(motion: Flight) -> Reading {
  if motion.momentum == geometry.zero { return Reading { figure: "0.0", unit: "mJ" } }
  reading(motion.energy(), energy_units, 3)
}

fn reading(amount: F64, units: [(F64, Str)], digits: Int) -> Reading {
  (size, unit) = units.last_where(((size, _)) => size <= amount) else units[0]
  places = F64(digits - 1) - (amount / size).log10().floor()
  Reading { figure: (amount / size).to_fixed(places.to_int_clamped(0, 100)), unit }
}
