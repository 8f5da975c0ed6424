// Links that carry a tool's recipe, and perhaps a throw.
import browser
import router
import widgets/toasts
import ./orbit
import ./picker
import ./rules/linked_throw { LinkedThrow }
import ./rules/presets { Preset }
import ./rules/recipe
import ./rules/tool { Tool }

// This stands before the clipboard so that a test can refuse it, as a browser may.
pub port Copier {
  write(link: Str) within forever -> copied | refused
}

pub data BrowserCopier {}

pub BrowserCopier is Copier {
  fn write(self, link: Str) -> Copier.write {
    if await Clipboard.write(link) { :copied } else { :refused }
  }
}

pub action copy_link() {
  skip if running

  await copy_with("tool", "")
}

pub action copy_throw_link() {
  skip if running

  has_antenna = orbit.motion.has_antenna
  await copy_with(
    "throw",
    LinkedThrow { spot: picker.picked, rpm: orbit.aim.rpm, has_antenna }.spell(),
  )
}

fn copy_with(subject: Str, ending: Str) {
  here = window.location
  link = "{here.origin}{here.pathname}?tool={recipe.spell(orbit.shown.tool)}{ending}"
  if await Copier.write(link) == :copied {
    toasts.show("Copied a link to this {subject}.", kind: :success)
  } else {
    toasts.show("This browser wouldn't copy the link. It is {link}", kind: :error, duration: 0s)

    // The newest notice is at the top, which may have been scrolled out of view.
    Window.scroll("toast-list", 0, 0)
  }
}

fn linked_tool() -> Tool? { recipe.build(try router.query("tool")) }

// The page opens on the link's tool, if it has one.
pub fn opening_tool() -> Tool { linked_tool() else Preset.handle.build() }

// The address's throw, which counts only if it comes with a tool that can be built.
pub fn throw_in_address() -> LinkedThrow? {
  if linked_tool() is none { return none }
  LinkedThrow.read(
    try router.query("tilt"),
    try router.query("bearing"),
    try router.query("rpm"),
    router.query("antenna") == "on",
  )
}

// An address that came with a tool goes on naming the one that's shown, and a bare one stays bare.
// Choosing the same tool again isn't a change, so its throw stays.
pub fn update_address(shown: Tool) {
  if linked_tool() == shown and throw_in_address() is not none { return }
  name_in_address(shown)
}

fn name_in_address(shown: Tool) {
  if router.query("tool") is not none { router.replace("?tool={recipe.spell(shown)}") }
}

// Back and Forward among fragments don't reload the page, but may bring back an older query.
task correct_old_address {
  restart on router.url.cut('#').0

  if router.arrival == :back_forward { name_in_address(orbit.shown.tool) }
}

task report_broken_link {
  if router.query("tool") is none { return }
  names_a_throw = ["tilt", "bearing", "rpm", "antenna"].any(name => router.query(name) is not none)
  if linked_tool() is none {
    toasts.show("That link's tool couldn't be built, so here's the T-handle.", kind: :warning)
  } else if names_a_throw and throw_in_address() is none {
    toasts.show("That link's throw couldn't be made, so here's the usual one.", kind: :warning)
  }
}
