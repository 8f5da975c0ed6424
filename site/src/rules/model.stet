// A tool, together with all that's worked out from its shape.
import ./axes { Axes }
import ./inertia { Inertia }
import ./tool { Tool }

// `radius` is that of the smallest ball about the center of mass that holds the tool, in cm.
pub type Model {
  pub readonly tool: Tool,
  pub readonly inertia: Inertia,
  pub readonly axes: Axes,
  pub readonly radius: F64,
}
  // The roles that the page shows come from the tool's own rods and bolts, with nothing rounded.
  claim @inertia.is_exact_for(@tool)
  claim @axes.shows_ties_of(@inertia.tensor)

pub fn Model.of(built: Tool) -> Model {
  claim identical(result.tool, built)

  spread = Inertia.of(built)
  reaches = built.joints().map(joint => spread.place(joint.cell).length() + 1.3 * joint.bolt.radius)
  radius = reaches.max() else panic("a tool has at least one joint")
  Model { tool: built, inertia: spread, axes: Axes.of(spread), radius }
}
