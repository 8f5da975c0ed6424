// Puts a flight's momentum and energy in figures that are easy to read.
import ./flight { Flight }

pub data Reading { figure: Text, unit: Text }

pub fn momentum(motion: Flight) -> Reading {
  Reading { figure: (motion.momentum.length() / 10_000.0).to_fixed(2), unit: "g·m²/s" }
}

pub fn energy(motion: Flight) -> Reading {
  Reading { figure: (motion.energy() / 10_000.0).to_fixed(1), unit: "mJ" }
}
