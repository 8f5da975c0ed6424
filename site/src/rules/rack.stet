// All the tools that a viewer has worked on.
import json { Json }

// The rack numbers its changes. A tool's `id` is the change that first kept it, which tells it
// from others that look alike, and `changed` is the last one that was made to it.
pub data Entry { id: Int, recipe: Text, changed: Int }

pub Entry is Json

// Whether this is still the tool that `other` was. If another tab has changed it since, it isn't.
pub fn Entry.matches(self, other: Entry?) -> Bool {
  claim result == (other?.id == @id and other?.recipe == @recipe)

  other is some(was) and was.id == @id and was.recipe == @recipe
}

pub type Rack { pub readonly entries: List<Entry>, changes: Int }
  claim every entry in @entries { entry.id <= entry.changed <= @changes }
  // The one that was changed last comes last, and no two have the same id.
  // allow(slow-guard): each entry is a tool that this viewer built by hand.
  claim every later in 0..@entries.size {
    every earlier in 0..later {
      @entries[earlier].changed < @entries[later].changed
        and @entries[earlier].id != @entries[later].id
    }
  }

pub Rack is Json

pub fn Rack.new(recipes: [Text]) -> Rack {
  claim result.entries.map(entry => entry.recipe) == recipes

  entries = List.filled_by(recipes.size, i => Entry { id: i, recipe: recipes[i], changed: i })
  Rack { entries, changes: recipes.size }
}

// Keeps a changed tool as the latest, in place of what it was. If that isn't on the rack, the tool
// is kept anew.
pub fn Rack.keep(edit self, recipe: Str, was: Entry?) -> Entry {
  claim @entries == (old @entries).filter(entry => not entry.matches(was)) + [result]
  claim result.recipe == recipe

  // Working on one tool never loses another.
  claim every entry in old @entries { entry.id == result.id or @entries.has(entry) }
  claim every entry in old @entries { entry.id != result.id or entry.matches(was) }

  replaced = @remove(was)
  @changes += 1
  latest = Entry { id: replaced?.id else @changes, recipe, changed: @changes }
  @entries.push(latest)
  latest
}

// Returns what was taken off, or none if it wasn't there.
pub fn Rack.remove(edit self, unwanted: Entry?) -> ignorable Entry? {
  claim @entries == (old @entries).filter(entry => not entry.matches(unwanted))
  claim result == (old @entries).first_where(entry => entry.matches(unwanted))
  claim @changes == old @changes

  // Only one goes, however many look like it.
  claim @entries.size == old @entries.size - (if result is none { 0 } else { 1 })

  @entries.remove(try @entries.find_where(entry => entry.matches(unwanted)))
}

// Returns a tool that was removed to its place, whatever has happened to the others since.
pub fn Rack.put_back(edit self, removed: Entry) {
  // The rack is always in order, so there's just one place where it can be.
  claim if old @has_room_for(removed) { @entries.has(removed) }

  // The tool always comes back, and no other is lost.
  claim @entries.any(entry => entry.recipe == removed.recipe)
  claim @entries.size == old @entries.size + 1
  claim every entry in old @entries { @entries.has(entry) }

  if @has_room_for(removed) {
    @entries.insert(@entries.partition_point(entry => entry.changed < removed.changed), removed)
  } else {
    _ = @keep(removed.recipe, none)
  }
}

// Numbers are never used twice, so this is false only if the browser's storage has been reset.
fn Rack.has_room_for(self, removed: Entry) -> Bool {
  removed.id <= removed.changed <= @changes
    and @entries.all(entry => entry.id != removed.id and entry.changed != removed.changed)
}

// Deleting a tool and putting it back leaves the list as it was.
pub proof fn put_back_undoes_remove(before: Rack, unwanted: Entry) {
  claim after_regret(before, unwanted).entries == before.entries
}

spec fn after_regret(before: Rack, unwanted: Entry) -> Rack {
  var after = copy before
  if after.remove(unwanted) is some(removed) { after.put_back(removed) }
  after
}
