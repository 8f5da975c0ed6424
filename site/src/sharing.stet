// Links that carry a tool's recipe.
import browser
import router
import widgets/toasts
import ./orbit
import ./rules/recipe
import ./workshop

pub action copy_link() {
  skip if running

  here = window.location
  link = "{here.origin}{here.pathname}?tool={recipe.spell(orbit.shown.tool)}"
  if await Clipboard.write(link) {
    toasts.show("Copied a link to this tool.", kind: :success)
  } else {
    toasts.show("This browser wouldn't copy the link. It is {link}", kind: :error, duration: 0s)
  }
}

task open_link {
  spelling = router.query("tool") else return
  if recipe.build(spelling) is some(built) {
    workshop.load(built)
  } else {
    toasts.show("That link's tool couldn't be built, so here's the T-handle.", kind: :warning)
  }
}
