// A tool, together with all that's worked out from its shape.
import ./axes { Axes }
import ./inertia { Inertia }
import ./tool { Tool }

// `radius` is that of the smallest ball about the center of mass that holds the tool, in cm.
pub data Model { tool: Tool, inertia: Inertia, axes: Axes, radius: F64 }

pub fn Model.of(built: Tool) -> Model {
  claim identical(result.tool, built)

  spread = Inertia.of(built)
  reaches = built.joints.map(joint => spread.place(joint.cell).length() + 1.3 * joint.bolt.radius)
  radius = reaches.max() else panic("a tool has at least one joint")
  Model { tool: built, inertia: spread, axes: Axes.of(spread), radius }
}
