// Says beforehand what a throw from a spot will do, if there's no antenna.
import ./axes { Axes }
import ./behavior { too_close_to_call }
import ./flips { lined_up }
import ./loops { Loop }
import ./map_spot { MapSpot }
import ./ranking { Rank }
import ./throws { Rpm }

// A flight's steps slightly shift the balance between its pulls. Where they differ by this share of
// their sum, that changes an interval by up to 0.15%, and nearer the dividing line by more.
const even_pulls = 0.01

pub type Outlook = flips(around: Rank, seconds: F64) | never_flips(around: Rank) | tied | too_close

pub fn Outlook.of(axes: Axes, spot: MapSpot, rpm: Rpm) -> Outlook {
  claim (result is :tied) == any rank: Rank { axes.resistances.role(rank) == :tied }
  claim if result is :too_close {
    any other in spot.neighbors() { region(axes, other) != region(axes, spot) }
  }

  if not axes.resistances.has_unstable_axis() { return :tied }
  if is_delicate(axes, spot) and is_beside_a_border(axes, spot) { return :too_close }

  (around, is_shaded) = region(axes, spot)
  if not is_shaded { return :never_flips(around) }
  momentum = axes.momentum_for(spot.direction(axes)).length() * throws.radians_a_second(rpm)
  :flips(around, loop_from(axes, spot).swing_seconds(momentum))
}

pub fn Outlook.sentence(self, has_antenna: Bool) -> Text {
  opening = if has_antenna { "Without the antenna: Circles" } else { "Circles" }
  match self {
    :flips(around, seconds) => "{opening} {around.letter}, and flips every {seconds.to_fixed(2)} s"
    :never_flips(around) => "{opening} {around.letter}, and never flips"
    :tied => "Counts no flips, since it has a tie"
    :too_close => "Too close to call"
  }
}

// Which side of the dividing lines a spot is on, and whether it's shaded.
fn region(axes: Axes, spot: MapSpot) -> (Rank, Bool) {
  path = loop_from(axes, spot)
  (path.around, path.best_alignment > lined_up)
}

fn is_beside_a_border(axes: Axes, spot: MapSpot) -> Bool {
  spot.neighbors().any(other => region(axes, other) != region(axes, spot))
}

// Whether the size of a flight's steps could make a difference.
fn is_delicate(axes: Axes, spot: MapSpot) -> Bool {
  (to_least, to_most) = loops.pulls(axes, spot)
  (to_least - to_most).abs() < even_pulls * (to_least + to_most)
    or (loop_from(axes, spot).best_alignment - lined_up).abs() < too_close_to_call
}

fn loop_from(axes: Axes, spot: MapSpot) -> Loop {
  Loop.through(axes, spot) else panic("only a tie leaves a spin with no loop")
}
