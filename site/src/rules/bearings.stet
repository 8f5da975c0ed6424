// Matches the directions that a viewer sees with those of the grid, however the tool is turned.
import ./geometry { Turn, Vector, vector }
import ./grid { Direction }

pub fn arrow(direction: Direction) -> Vector {
  vector(F64(direction.x), F64(direction.y), F64(direction.z))
}

// Up is settled first and right second, so that no two directions get the same answer.
pub fn on_grid(seen: Direction, attitude: Turn) -> Direction {
  up = best(way => attitude.rotate(arrow(way)).y)
  right = best(way => {
    is_level = arrow(way).dot(arrow(up)) == 0.0
    if is_level { attitude.rotate(arrow(way)).x } else { -1.0 }
  })

  (x, y) = (arrow(right), arrow(up))
  wanted = x.scale(F64(seen.x)) + y.scale(F64(seen.y)) + x.cross(y).scale(F64(seen.z))
  best(way => arrow(way).dot(wanted))
}

fn best(score: fn(Direction) -> F64) -> Direction {
  Direction.all.max_by(way => score(way)) else panic("there are six directions")
}
