// The tools that are kept in the viewer's browser.
import storage
import widgets/toasts
import ./rules/inertia { Inertia }
import ./rules/rack { Entry, Rack }
import ./rules/recipe
import ./rules/shelf { Shelf }
import ./rules/tool { Tool }

pub data Kept { entry: Entry, tool: Tool }

pub fn Kept.summary(self) -> Text {
  "{@tool.rod_count().with_noun("rod", "rods")}, {Inertia.of(@tool).grams.with_commas()} g"
}

// The rack starts with what earlier versions of the page kept, which was one tool and then a shelf.
// It has a key of its own, so that a tab that's still running one of those can't write over it.
live only_tool = storage.slot("my-tool", Text())
live first_shelf = Shelf([@only_tool.value].filter(spelling => not spelling.is_empty()))
live last_shelf = storage.slot("my-tools", @first_shelf, area: :unsent)
live saved = storage.slot("kept-tools", Rack(@last_shelf.value.recipes), area: :unsent)

// The latest comes first.
pub live tools = @saved.value.entries.reversed()
  .filter_map(entry => Kept { entry, tool: try recipe.build(entry.recipe) })

pub fn keep(spelling: Text, was: Entry?) -> Entry { @saved.change(it => it.keep(spelling, was)) }

pub fn forget(entry: Entry?) { _ = @saved.change(it => it.remove(entry)) }

// Each deletion has its own notice, so that a second doesn't take away the way back from the first.
pub action delete(unwanted: Kept) {
  overlap if running

  entry = unwanted.entry
  removed = @saved.change(it => it.remove(entry)) else return
  if await toasts.show_with_button("Deleted: {unwanted.summary()}", "Put it back") {
    @saved.change(it => it.put_back(removed))
  }
}
