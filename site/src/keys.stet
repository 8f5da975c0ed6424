// Keyboard shortcuts.
import widgets/shortcuts { Command }
import ./orbit
import ./rules/geometry { Vector, vector }
import ./rules/grid { Direction }
import ./rules/ranking { Rank }
import ./rules/throws
import ./workshop

const turn_degrees = 15.0

pub type Shortcut =
  | spin(Rank)
  | turn(Direction)
  | flick(Direction)
  | pause
  | skip
  | step_back
  | step_forward

const anywhere: List<Command<Shortcut>> = [
  Command { id: :spin(:least), label: "Spin about A", keys: "a" },
  Command { id: :spin(:middle), label: "Spin about B", keys: "b" },
  Command { id: :spin(:most), label: "Spin about C", keys: "c" },
  Command { id: :turn(:left), label: "Turn it left", keys: "j" },
  Command { id: :turn(:right), label: "Turn it right", keys: "l" },
  Command { id: :turn(:up), label: "Turn it up", keys: "i" },
  Command { id: :turn(:down), label: "Turn it down", keys: "k" },
]

const while_spinning: List<Command<Shortcut>> = [
  Command { id: :flick(:left), label: "Flick it left", keys: "shift+j" },
  Command { id: :flick(:right), label: "Flick it right", keys: "shift+l" },
  Command { id: :flick(:up), label: "Flick it up", keys: "shift+i" },
  Command { id: :flick(:down), label: "Flick it down", keys: "shift+k" },
  Command { id: :pause, label: "Pause or play", keys: "p" },
  Command { id: :skip, label: "Skip to the twirl", keys: "s" },
]

const while_building: List<Command<Shortcut>> = [
  Command { id: :step_back, label: "Undo", keys: "mod+z" },
  Command { id: :step_forward, label: "Redo", keys: "mod+shift+z" },
]

var listener = shortcuts.Listener()

pub live commands =
  anywhere + (if orbit.mode == :building { while_building } else { while_spinning })

pub fn press(event: KeyEvent) {
  if @listener.press(event, @commands) is some(shortcut) { obey(shortcut) }
}

fn obey(shortcut: Shortcut) {
  claim if shortcut is :pause | :skip { identical(orbit.motion, old orbit.motion) }

  match shortcut {
    :spin(rank) => orbit.spin_about(rank)
    :turn(way) => drag(rolled(way, turn_degrees.to_radians()), geometry.zero)
    :flick(way) => drag(geometry.zero, rolled(way, throws.radians_a_second(orbit.settings.aim.rpm)))
    :pause => orbit.toggle_pause()
    :skip => orbit.start_skip()
    :step_back => workshop.step_back()
    :step_forward => workshop.step_forward()
  }
}

// Does in one press what a pointer does: catches the tool, turns it and lets it go.
fn drag(turn: Vector, spin: Vector) {
  orbit.turn_in_hand(turn)
  orbit.let_go(spin)
}

// The turn that carries the front of the glass ball this way.
fn rolled(way: Direction, radians: F64) -> Vector {
  vector(F64(-way.y), F64(way.x), 0.0).scale(radians)
}
