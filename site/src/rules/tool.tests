import ./presets { Preset }
import ./samples { Addition, lump }

test "a rod needs a joint to start from and an empty cell beside it" {
  var built = Tool()
  expect built.add_rod(Cell {}, Cell { x: 1 })
  expect not built.add_rod(Cell {}, Cell { x: 1 })
  expect not built.add_rod(Cell {}, Cell { x: 1, y: 1 })
  expect not built.add_rod(Cell { y: 2 }, Cell { y: 3 })
  expect built.room_for_rod(Cell { x: 1 }, :left) is none
  expect built.room_for_rod(Cell { x: 1 }, :up) == Cell { x: 1, y: 1 }
  expect built.rod_count() == 1
}

test "removing a joint takes its branch, and leaves the other bolts" {
  rest = Preset.handle.build().without(Cell { y: 1 })
  expect rest.joints.map(joint => joint.cell.x) == [0, -1, -2, 1, 2]
  expect rest.joints.map(joint => joint.bolt.grams) == [5, 5, 100, 5, 100]
}

fn hangs_from(built: Tool, joint: Joint, cut: Cell) -> Bool {
  holder = built.joint_at(joint.from else return false) else panic("a rod starts at a joint")
  joint.cell == cut or hangs_from(built, holder, cut)
}

test "a cut takes just what hangs from it, in any tool" (additions: List<Addition>, index: u8) {
  built = lump(additions)
  cut = built.joints[Int(index) % built.joints.size].cell
  expect built.without(cut).joints
    == built.joints.filter(joint => not hangs_from(built, joint, cut))
}

// Builds the tool again, taking its latest rods first wherever they have a joint to start from.
fn in_another_order(built: Tool) -> Tool {
  var again = Tool()
  for _ in built.joints {
    for joint in reverse built.joints {
      if joint.from is some(from) { again.add_rod(from, joint.cell) }
      again.set_bolt(joint.cell, joint.bolt)
    }
  }

  again
}

test "tools are equal just when they have the same rods and bolts, in any order" (
  additions: List<Addition>,
  more: List<Addition>,
) {
  (built, grown) = (lump(additions), lump(additions + more[..min(more.size, 2)]))
  is_same = Set.of(built.joints) == Set.of(grown.joints)
  expect in_another_order(built) == built
  expect (in_another_order(built) == grown) == is_same and (grown == built) == is_same
}

test "the first joint can't be removed" {
  built = Preset.wing_nut.build()
  expect built.without(Cell {}) == built
}
