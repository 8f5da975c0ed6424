import ./samples { Addition, lump }

expect build("") == Tool()
expect build("u?") is none
expect build("uuuuu")?.rod_count() == 5
expect build("uuuuuu") is none

test "a recipe may use forty rods and no more" {
  forty = "rrrrrullllllllllurrrrrrrrrrullllllllllur"
  expect build(forty)?.rod_count() == 40
  expect build("{forty}r") is none
}

test "any tool can be rebuilt from its recipe" (additions: List<Addition>) {
  original = lump(additions)
  rebuilt = build(spell(original)) else panic("the recipe was refused")
  expect Set.of(rebuilt.joints()) == Set.of(original.joints())
  expect rebuilt == original
}
