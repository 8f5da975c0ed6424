// Copies a link that carries a tool's recipe, and perhaps a throw.
import browser
import widgets/toasts
import ./orbit
import ./picker
import ./rules/linked_throw { LinkedThrow }
import ./rules/recipe

// This stands before the clipboard so that a test can refuse it, as a browser may.
pub port Copier {
  write(link: Str) within forever -> copied | refused
}

pub data BrowserCopier {}

pub BrowserCopier is Copier {
  fn write(self, link: Str) -> Copier.write {
    if await Clipboard.write(link) { :copied } else { :refused }
  }
}

pub action copy_link() {
  skip if running

  await copy_with("tool", "")
}

pub action copy_throw_link() {
  skip if running

  has_antenna = orbit.motion.has_antenna
  await copy_with(
    "throw",
    LinkedThrow { spot: picker.picked, rpm: orbit.settings.aim.rpm, has_antenna }.spell(),
  )
}

fn copy_with(subject: Str, ending: Str) {
  here = window.location
  link = "{here.origin}{here.pathname}?tool={recipe.spell(orbit.shown.tool)}{ending}"
  if await Copier.write(link) == :copied {
    toasts.show("Copied a link to this {subject}.", kind: :success)
  } else {
    toasts.show("This browser wouldn't copy the link. It is {link}", kind: :error, duration: 0s)

    // The newest notice is at the top, which may have been scrolled out of view.
    Window.scroll("toast-list", 0, 0)
  }
}
