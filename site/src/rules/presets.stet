// The ready-made tools.
import ./recipe
import ./tool { Tool }

pub table Preset | label: Str  | spelling: Str {
  handle         | "T-handle"  | "ll2rrrr2lluuu2"
  wing_nut       | "Wing nut"  | "3lul1rdrrur1ldld"
  frame          | "H-frame"   | "uul1rr1lddddl1rr1"
  crank          | "Crank"     | "1ld2urruf3"
  satellite      | "Satellite" | "l2rr2lf2bb2fuu1dddd1"
  wheel          | "Wheel"     | "ll2rrrr2llff2bbbb2ffu"
  jack           | "Jack"      | "l2rr2lu2dd2uf2bb2"
}

pub fn Preset.build(self) -> Tool {
  recipe.build(@spelling) else panic("every preset is spelled correctly")
}
