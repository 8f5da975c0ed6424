// Reads the tool and the throw in the page's address.
import router
import widgets/toasts
import ./rules/linked_throw { LinkedThrow }
import ./rules/presets { Preset }
import ./rules/recipe
import ./rules/tool { Tool }

// What the page opened on. These stay as they are when the address changes.
pub var opening_tool = read_tool() else Preset.handle.build()
pub var opening_throw = read_throw()

// Whether it came with a tool, even a broken one.
pub fn names_a_tool() -> Bool { router.query("tool") is not none }

pub fn read_tool() -> Tool? { recipe.build(try router.query("tool")) }

// A throw counts only if it comes with a tool that can be built.
pub fn read_throw() -> LinkedThrow? {
  if read_tool() is none { return none }
  LinkedThrow.read(
    try router.query("tilt"),
    try router.query("bearing"),
    try router.query("rpm"),
    router.query("antenna") == "on",
  )
}

task report_broken_link {
  if not names_a_tool() { return }
  names_a_throw = ["tilt", "bearing", "rpm", "antenna"].any(name => router.query(name) is not none)
  if read_tool() is none {
    toasts.show("That link's tool couldn't be built, so here's the T-handle.", kind: :warning)
  } else if names_a_throw and @opening_throw is none {
    toasts.show("That link's throw couldn't be made, so here's the usual one.", kind: :warning)
  }
}
