// Draws the three natural axes. The list beside the cabin uses the same colors.
import browser
import ../rules/axes { Axes }
import ../rules/ranking { Rank, Role }
import ./camera { Camera }
import ./hardware { Solid }
import ./ink { Pen }

pub const unstable_color = "#ff6b81"

// An axis is cut into pieces, so that each can pass in front of or behind a bolt.
const pieces = 10

table color_for(role: Role, rank: Rank) -> Literal {
  :unstable | _      => unstable_color
  :tied     | _      => "#c3a6ff"
  :stable   | :least => "#5fd0ff"
  :stable   | _      => "#6fe3a5"
}

pub fn color(axes: Axes, rank: Rank) -> Literal {
  claim (result == unstable_color) == (axes.resistances.role(rank) == :unstable)

  color_for(axes.resistances.role(rank), rank)
}

// Each axis runs right across the ball, and the unstable one is dashed.
pub fn wires(axes: Axes, radius: F64) -> List<Solid> {
  var all = List<Solid>()
  for rank in Rank.all {
    piece = axes.direction(rank).scale(radius / F64(pieces))
    filled = if axes.resistances.role(rank) == :unstable { 0.55 } else { 1.0 }
    for i in -pieces..pieces {
      all.push(:wire(piece.scale(F64(i)), piece.scale(F64(i) + filled), color(axes, rank), 2.0))
    }
  }

  all
}

// Letters the ends of the axes on one side of the ball. One end of each is solid and the other is
// hollow, which shows when it has reversed.
pub fn draw_ends(pen: Pen, eye: Camera, axes: Axes, is_near_side: Bool) {
  size = (eye.pixels / 20.0).clamp(8.0, 12.0)
  pen.global_alpha = if is_near_side { 1.0 } else { 0.45 }
  for rank in Rank.all {
    tint = color(axes, rank)
    for end in [1.0, -1.0] {
      at = eye.on_ball(axes.direction(rank).scale(end))
      if at.is_near_side() != is_near_side { continue }
      ink.disc(pen, at, size, if end > 0.0 { tint } else { ink.night })
      ink.stroke(pen, tint, 1.5)
      ink.label(pen, rank.letter, at, if end > 0.0 { ink.night } else { tint })
    }
  }

  pen.global_alpha = 1
}
