// With only two recipes, most tools have a twin.
type Shape = line | bend

// A number picks one of all the entries that there have ever been, as a stale tab or an Undo might.
type Step = start(Shape) | change(which: u8, Shape) | delete(which: u8) | put_back(which: u8)

// The model never takes a row out, and only hides it.
data Row { name: Int, recipe: Text, is_deleted: Bool = false }

test "a rack agrees with a list in which deleted tools are only hidden" (steps: List<Step>) {
  var rack = Rack(["line"]), rows: List<Row> = [Row { name: 0, recipe: "line" }]
  var handles: List<(Entry, Row)> = [(rack.entries[0], rows[0])], notices = List<(Entry, Row)>()
  for number, step in steps {
    match step {
      :start(shape) => {
        rows.push(Row { name: number + 1, recipe: shape.name })
        handles.push((rack.keep(shape.name, none), rows[rows.size - 1]))
      }
      :change(which, shape) => {
        (entry, row) = copy handles[Int(which) % handles.size]
        name = if rows.has(row) { row.name } else { number + 1 }
        rows.retain(other => other != row)
        rows.push(Row { name, recipe: shape.name })
        handles.push((rack.keep(shape.name, entry), rows[rows.size - 1]))
      }
      :delete(which) => {
        (entry, row) = handles[Int(which) % handles.size]
        if rows.find(row) is some(i) { rows[i].is_deleted = true }
        if rack.remove(entry) is some(removed) { notices.push((removed, row)) }
      }
      :put_back(which) => {
        if notices.is_empty() { continue }
        (entry, row) = notices.remove(Int(which) % notices.size)
        for edit other in rows {
          if other.name == row.name { other.is_deleted = false }
        }

        rack.put_back(entry)
      }
    }

    expect rack.entries.map(entry => entry.recipe)
      == rows.filter(row => not row.is_deleted).map(row => row.recipe)
  }
}

test "a tool that's put back after the storage was reset replaces nothing" {
  var rack = Rack(["line"])
  rack.put_back(Entry { id: each(0, 9), recipe: "bend", changed: 9 })
  expect rack.entries.map(entry => entry.recipe) == ["line", "bend"]
}
