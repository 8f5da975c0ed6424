// The tools that are kept in the viewer's browser.
import storage
import ./rules/rack { Entry, Rack }
import ./rules/recipe
import ./rules/shelf { Shelf }
import ./rules/tool { Tool }

pub data Kept { entry: Entry, tool: Tool }

// The rack starts with what earlier versions of the page kept, which was one tool and then a shelf.
// It has a key of its own, so that a tab that's still running one of those can't write over it.
live only_tool = storage.slot("my-tool", Text())
live first_shelf = Shelf([@only_tool.value].filter(spelling => not spelling.is_empty()))
live last_shelf = storage.slot("my-tools", @first_shelf, area: :unsent)
live saved = storage.slot("kept-tools", Rack(@last_shelf.value.recipes), area: :unsent)

// The latest comes first.
pub live tools = @saved.value.entries.reversed()
  .filter_map(entry => { Kept { entry, tool: try recipe.build(entry.recipe) } })

pub fn keep(spelling: Text, was: Entry?) -> Entry { @saved.change(it => it.keep(spelling, was)) }

pub fn forget(entry: Entry?) { _ = @saved.change(it => it.remove(entry)) }
