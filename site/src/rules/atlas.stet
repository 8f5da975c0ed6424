// All that the map shows of a tool, whichever spot is picked.
import ./axes { Axes }
import ./flips { lined_up }
import ./loops { Loop }
import ./ranking { Rank }

// How far each of the loops about an end leans toward B, in degrees.
const leans = [18.0, 36.0, 54.0, 72.0]

// Each divider is half of one dividing line and half of the other. The shading covers all of the
// ball that's outside its edges.
pub data Atlas { loops: List<Loop>, dividers: List<Loop>, shading_edges: List<Loop> }

pub fn Atlas.of(axes: Axes) -> Atlas {
  spec has_tie = any rank: Rank { axes.resistances.role(rank) == :tied }
  claim result.dividers.size == (if has_tie { 0 } else { 2 })
  claim result.shading_edges.size == (if has_tie { 0 } else { 4 })

  var atlas = Atlas { loops: [], dividers: [], shading_edges: [] }
  for end in [1.0, -1.0] {
    for rank in [Rank.least, Rank.most] {
      if axes.resistances.role(rank) == :tied { continue }
      for lean in leans { atlas.loops.push(Loop.leaning(axes, rank, end, lean)) }
    }
  }

  if axes.resistances.has_unstable_axis() {
    atlas.dividers = both_ends(axes, :least, 1.0)
    atlas.shading_edges = both_ends(axes, :least, lined_up) + both_ends(axes, :most, lined_up)
  }

  atlas
}

fn both_ends(axes: Axes, around: Rank, best_alignment: F64) -> List<Loop> {
  [
    Loop.lining_up(axes, around, 1.0, best_alignment),
    Loop.lining_up(axes, around, -1.0, best_alignment),
  ]
}
