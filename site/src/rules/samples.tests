// Turns generated values into tools of every shape.
import ./grid { Direction }
import ./tool { Bolt, Tool }

pub data Addition { joint: u8, direction: Direction, bolt: Bolt }

pub fn lump(additions: [Addition]) -> Tool {
  var built = Tool()
  for addition in additions {
    from = built.joints[Int(addition.joint) % built.joints.size].cell
    to = from.toward(addition.direction) else continue
    built.add_rod(from, to)
    built.set_bolt(to, addition.bolt)
  }

  built
}
