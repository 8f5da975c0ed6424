// A small picture of a tool, as it first stands on the bench. It's a diagram, with thick rods and
// large bolts, since at this size the cabin's drawing of a long tool would be too faint to read.
import ../orbit { bench_attitude }
import ../rules/geometry { Vector, vector }
import ../rules/grid { Cell }
import ../rules/tool { Tool }

// These are in rod lengths, and a bolt's scale is for each cm of its radius.
const margin = 0.5
const least_span = 1.5
const bolt_scale = 0.24

pub view Thumbnail(built: Tool) {
  (center, side) = framing(built)

  <svg class="thumbnail" viewBox="{-side / 2.0} {-side / 2.0} {side} {side}" aria-hidden="true">
    for joint in built.joints() key joint.cell {
      (from, to) = (seen(joint.from else continue) - center, seen(joint.cell) - center)
      <line x1={from.x} y1={-from.y} x2={to.x} y2={-to.y}/>
    }
    // The largest bolts are drawn first, so that they can't hide the others.
    for joint in built.joints().sorted_by(joint => -joint.bolt.grams) key joint.cell {
      at = seen(joint.cell) - center
      <circle
        class="bolt-{joint.bolt.name}"
        cx={at.x}
        cy={-at.y}
        r={joint.bolt.radius * bolt_scale}
      />
    }
  </svg>
}

fn seen(cell: Cell) -> Vector {
  bench_attitude.rotate(vector(F64(cell.x), F64(cell.y), F64(cell.z)))
}

// The center and the side of a square that holds the whole tool.
fn framing(built: Tool) -> (Vector, F64) {
  var low = seen(Cell {}), high = seen(Cell {})
  for joint in built.joints() {
    (low, high) = (low.min(seen(joint.cell)), high.max(seen(joint.cell)))
  }

  (low.mix(high, 0.5), max(max(high.x - low.x, high.y - low.y), least_span) + 2.0 * margin)
}
