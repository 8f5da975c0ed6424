// All the tools that a viewer has worked on.
import json { Json }

// The one that was changed last comes last.
pub type Shelf { pub readonly recipes: List<Text> }

pub Shelf is Json

pub fn Shelf.new(recipes: [Text]) -> Shelf { Shelf { recipes } }

// Puts a changed tool in place of what it was. A tool that has never been changed isn't on the
// shelf, so `from` is none for a first change, and `to` is none when that's undone.
pub fn Shelf.replace(edit self, from: Text?, to: Text?) {
  // Working on one tool never loses another.
  claim every recipe in old @recipes { recipe == from or @recipes.has(recipe) }
  claim if to is some(latest) { @recipes.last() == latest }

  // The shelf doesn't fill up with each stage of a tool.
  claim if from is some(was) and (old @recipes).has(was) { @recipes.size <= old @recipes.size }

  // Only one copy goes, since two tools may have come to look alike.
  if @recipes.find_last_where(recipe => recipe == from) is some(i) { _ = @recipes.remove(i) }
  if to is some(latest) { @recipes.push(latest) }
}
