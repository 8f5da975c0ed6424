// Knows which entry in the list of kept tools belongs to each version of a tool on the bench.
import ./kept
import ./rules/rack { Entry }
import ./rules/recipe
import ./rules/tool { Tool }

// Where a version of a tool is kept.
pub type Home =
  | unkept        // It's ready-made, linked or bare, and hasn't been changed.
  | other(Entry)  // It's a kept tool, but not the one that was changed last.
  | changed_last  // It's some version of the tool that was changed last.

// Undo and Redo may keep that tool anew, so its versions share this and hold no copy of it.
var changed_last: Entry? = none

// The home of a tool that's chosen from the list.
pub fn home_of(entry: Entry) -> Home {
  if entry.matches(@changed_last) { :changed_last } else { :other(entry) }
}

// A kept tool may look just like the one that's shown, and still be another.
pub fn is_another(chosen: Home, shown: Home) -> Bool {
  entry_at(chosen) is some(entry) and not entry.matches(entry_at(shown))
}

// Makes a chosen tool the one that was changed last, and returns the home that it has from now on.
// One that was unkept stays so, since undoing its first change takes it off the list.
pub fn start_changing(chosen: Home) -> Home {
  @changed_last = entry_at(chosen)
  if chosen == :unkept { :unkept } else { :changed_last }
}

// Makes the list agree with a version of the tool that was changed last.
pub fn update_list(built: Tool, home: Home) {
  if home == :unkept {
    kept.forget(@changed_last)
    @changed_last = none
  } else {
    @changed_last = kept.keep(recipe.spell(built), @changed_last)
  }
}

fn entry_at(home: Home) -> Entry? {
  match home {
    :unkept => none
    :other(entry) => entry
    :changed_last => @changed_last
  }
}
