// Tools of every shape, and a plain way to measure them.
import ./geometry { Vector }
import ./grid { Direction }
import ./inertia { Inertia }
import ./recipe
import ./tool { Bolt, Tool }

pub data Addition { joint: u8, direction: Direction, bolt: Bolt }

pub fn lump(additions: [Addition]) -> Tool {
  var built = Tool()
  for addition in additions {
    from = built.joints()[Int(addition.joint) % built.joints().size].cell
    to = from.toward(addition.direction) else continue
    built.add_rod(from, to)
    built.set_bolt(to, addition.bolt)
  }

  built
}

pub fn spelled(spelling: Str) -> Tool {
  recipe.build(spelling) else panic("the recipe was refused")
}

// The momentum of a spin, added up over each rod and bolt. It uses neither the tensor nor the axes.
pub fn momentum_of_parts(built: Tool, spin: Vector) -> Vector {
  spread = Inertia.of(built)
  var total = geometry.zero
  for joint in built.joints() {
    end = spread.place(joint.cell)
    total += end.cross(spin.cross(end)).scale(F64(joint.bolt.grams))
    total += spin.scale(F64(joint.bolt.resistance))
    start = spread.place(joint.from else continue)
    (middle, along) = (start.mix(end, 0.5), (end - start).normalize_or_zero())
    total += middle.cross(spin.cross(middle)).scale(10.0)
    total += spin.scale(30.0) - along.scale(29.0 * along.dot(spin))
  }

  total
}
