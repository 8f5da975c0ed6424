// Links that carry a tool's recipe.
import browser
import router
import widgets/toasts
import ./orbit
import ./rules/presets { Preset }
import ./rules/recipe
import ./rules/tool { Tool }

pub action copy_link() {
  skip if running

  here = window.location
  link = "{here.origin}{here.pathname}?tool={recipe.spell(orbit.shown.tool)}"
  if await Clipboard.write(link) {
    toasts.show("Copied a link to this tool.", kind: :success)
  } else {
    toasts.show("This browser wouldn't copy the link. It is {link}", kind: :error, duration: 0s)
  }
}

// The page opens on the link's tool, if it has one.
pub fn opening_tool() -> Tool {
  recipe.build(router.query("tool") else Preset.handle.spelling) else Preset.handle.build()
}

// An address that came with a tool goes on naming the one that's shown, and a bare one stays bare.
pub fn update_address(shown: Tool) {
  if router.query("tool") is not none { router.replace("?tool={recipe.spell(shown)}") }
}

task report_broken_link {
  if router.query("tool") is some(spelling) and recipe.build(spelling) is none {
    toasts.show("That link's tool couldn't be built, so here's the T-handle.", kind: :warning)
  }
}
