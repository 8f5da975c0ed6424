// Which of a tool's three natural axes is the unstable one.

// The axes, in order of their resistance to turning.
pub table Rank | letter: Str {
  least        | "A"
  middle       | "B"
  most         | "C"
}

pub table Role | label: Str {
  stable       | "Stable"
  unstable     | "Unstable"
  tied         | "Tied"
}

// Resistances to turning, or moments of inertia, in g·cm².
pub data Resistances { least: F64, middle: F64, most: F64 } where 0.0 < least <= middle <= most

pub fn Resistances.about(self, rank: Rank) -> F64 {
  match rank {
    :least => @least
    :middle => @middle
    :most => @most
  }
}

pub fn Resistances.role(self, rank: Rank) -> Role {
  spec has_easier = any other: Rank { @about(other) < @about(rank) }
  spec has_harder = any other: Rank { @about(other) > @about(rank) }
  spec has_equal = any other: Rank { other != rank and @about(other) == @about(rank) }
  claim (result == :unstable) == (has_easier and has_harder)
  claim (result == :tied) == has_equal

  (is_low_tie, is_high_tie) = (@least == @middle, @middle == @most)
  match rank {
    :least => if is_low_tie { :tied } else { :stable }
    :middle => if is_low_tie or is_high_tie { :tied } else { :unstable }
    :most => if is_high_tie { :tied } else { :stable }
  }
}

pub fn Resistances.has_unstable_axis(self) -> Bool {
  claim result == (@least < @middle < @most)

  @role(:middle) == :unstable
}

// A viewer sees either one unstable axis or a tie. They never see both, or a tie of one.
pub proof fn marks_agree(resistances: Resistances) {
  spec roles = [resistances.role(:least), resistances.role(:middle), resistances.role(:most)]
  spec unstable = roles.count(role => role == :unstable)
  spec tied = roles.count(role => role == :tied)
  claim (unstable == 1 and tied == 0) or (unstable == 0 and tied >= 2)
}

// A resistance, with as many decimals as it takes for unequal ones to look unequal.
pub fn Resistances.figure(self, rank: Rank) -> Text {
  var places = 0
  while places < 16 and (@look_tied(:least, places) or @look_tied(:most, places)) { places += 1 }
  (whole, decimals) = @about(rank).to_fixed(places).cut('.')
  grouped = (whole.to_int() else panic("a resistance is finite")).with_commas()
  if decimals is some(digits) { "{grouped}.{digits}" } else { grouped }
}

// Whether rounding would hide the difference between this axis and the middle one.
fn Resistances.look_tied(self, rank: Rank, places: Int) -> Bool {
  @about(rank) != @middle and @about(rank).to_fixed(places) == @middle.to_fixed(places)
}
