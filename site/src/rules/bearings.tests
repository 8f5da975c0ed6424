import ./geometry { no_turn, turn_by }

expect Direction.all.all(way => on_grid(way, no_turn) == way)
expect on_grid(:up, turn_by(vector(0.0, 0.0, 1.5))) == :right
expect on_grid(:front, turn_by(vector(0.0, 1.5, 0.0))) == :left

test "all six directions can be reached, however the tool is turned" (x: i8, y: i8, z: i8) {
  attitude = turn_by(vector(F64(x), F64(y), F64(z)))
  expect Set.of(Direction.all.map(way => on_grid(way, attitude))).size == 6
}
