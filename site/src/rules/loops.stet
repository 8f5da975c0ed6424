// The closed paths that the spin follows when there's no antenna.
//
// A tumbling tool keeps its momentum and its energy. So its pull toward A, less its pull toward C,
// never changes, and it circles whichever of them pulls harder. The formulas are from section 37 of
// Landau and Lifshitz's Mechanics, put in terms of differences, so that a near tie loses no digits.
import math { pi, tau }
import ./axes { Axes }
import ./geometry { Vector, vector }
import ./map_spot { MapSpot }
import ./ranking { Rank }

// A loop is drawn in this many straight pieces, which keeps them within a third of a degree of it.
const pieces = 180

// A loop goes around A or C, and `end` is 1 for the solid end and -1 for the hollow one. Where the
// loop comes nearest to B, `best_alignment` and `height` are the parts of the momentum's direction
// along B and along that end.
pub data Loop { axes: Axes, around: Rank, end: F64, best_alignment: F64, height: F64 }

// The loop that a throw from a spot follows. It's none if a tie leaves the spin where it is.
pub fn Loop.through(axes: Axes, spot: MapSpot) -> Loop? {
  claim if axes.resistances.has_unstable_axis() { result is not none }

  (to_least, to_most) = pulls(axes, spot)
  if to_least == to_most and not axes.resistances.has_unstable_axis() { return none }

  around: Rank = if to_least > to_most { :least } else { :most }
  height = ((to_least - to_most).abs() / ease_gap(axes, around)).sqrt()
  end = if spot.part_along(around) < 0.0 { -1.0 } else { 1.0 }

  // At the very end of an axis, rounding can put the height a hair above 1.
  Loop { axes, around, end, best_alignment: max(1.0 - height * height, 0.0).sqrt(), height }
}

// The whole path of a throw from a spot, which is only the spot itself if the spin stays there.
pub fn path_from(axes: Axes, spot: MapSpot) -> List<Vector> {
  Loop.through(axes, spot)?.points() else [spot.direction(axes)]
}

// The loop on which the spin leans this far from an end of an axis, where it's nearest to B.
pub fn Loop.leaning(axes: Axes, around: Rank, end: F64, degrees: F64) -> Loop {
  about = axes.resistances
  angle = (degrees.to_radians().tan() * about.middle / about.about(around)).atan()
  Loop { axes, around, end, best_alignment: angle.sin(), height: angle.cos() }
}

// The loop on which B lines up this well at best.
pub fn Loop.lining_up(axes: Axes, around: Rank, end: F64, best_alignment: F64) -> Loop {
  Loop { axes, around, end, best_alignment, height: (1.0 - best_alignment * best_alignment).sqrt() }
}

// The spin's directions all the way around, in the tool's own frame. The last is the first again.
pub fn Loop.points(self) -> List<Vector> {
  (near, far) = @ease_gaps()
  List.filled_by(pieces + 1, piece => {
    phase = F64(piece) * tau / F64(pieces)
    aside = @best_alignment * phase.sin() / (near + far).sqrt()
    momentum = @axes.blend(rank => if rank == :middle {
      @best_alignment * phase.cos()
    } else if rank == @around {
      @end * @height.hypot(aside * far.sqrt())
    } else {
      aside * near.sqrt()
    })

    @axes.spin_for(momentum).normalize_or_zero()
  })
}

// The time in which B swings from one side to the other, which is half of a lap.
pub fn Loop.swing_seconds(self, momentum: F64) -> F64 {
  (near, far) = @ease_gaps()
  lead = near * @height * @height

  // The mean of these two, by Gauss's method, gives the elliptic integral.
  var high = (near * (far + lead)).sqrt(), low = (lead * (near + far)).sqrt()
  for _ in 0..12 { (high, low) = ((high + low) / 2.0, (high * low).sqrt()) }
  pi / (momentum * high)
}

// How hard a throw from a spot is pulled toward A and toward C. They're equal on a dividing line.
pub fn pulls(axes: Axes, spot: MapSpot) -> (F64, F64) {
  parts = Rank.all.map(rank => spot.part_along(rank) * axes.resistances.about(rank))
  heading = vector(parts[0], parts[1], parts[2]).normalize_or_zero()
  (ease_gap(axes, :least) * heading.x * heading.x, ease_gap(axes, :most) * heading.z * heading.z)
}

// The gaps of the axis that's circled, and of the other outer one.
fn Loop.ease_gaps(self) -> (F64, F64) {
  (ease_gap(@axes, @around), ease_gap(@axes, if @around == :least { :most } else { :least }))
}

// Ease is one over resistance, and this is how far an axis's is from B's. Only a tie makes it zero.
fn ease_gap(axes: Axes, rank: Rank) -> F64 {
  (own, middle) = (axes.resistances.about(rank), axes.resistances.middle)
  (own - middle).abs() / (own * middle)
}
