// An address that came with a tool goes on naming the one that's shown, and a bare one stays bare.
import router
import ./address
import ./orbit
import ./rules/recipe
import ./rules/tool { Tool }

// Choosing the same tool again isn't a change, so a throw of that tool stays in the address.
pub fn name_tool_but_spare_its_throw(shown: Tool) {
  if address.read_tool() == shown and address.read_throw() is not none { return }
  name_tool_alone(shown)
}

fn name_tool_alone(shown: Tool) {
  if address.names_a_tool() { router.replace("?tool={recipe.spell(shown)}") }
}

// Back and Forward among fragments don't reload the page, but may bring back an older query.
task correct_old_address {
  restart on router.url.cut('#').0

  if router.arrival == :back_forward { name_tool_alone(orbit.shown.tool) }
}
