// Keyboard shortcuts.
import widgets/shortcuts { Command }
import ./orbit
import ./rules/ranking { Rank }
import ./workshop

pub type Shortcut = spin(Rank) | pause | step_back | step_forward

const spins: List<Command<Shortcut>> = [
  Command { id: :spin(:least), label: "Spin about A", keys: "a" },
  Command { id: :spin(:middle), label: "Spin about B", keys: "b" },
  Command { id: :spin(:most), label: "Spin about C", keys: "c" },
]

const in_flight: List<Command<Shortcut>> = [
  Command { id: :pause, label: "Pause or play", keys: "p" },
]

const on_bench: List<Command<Shortcut>> = [
  Command { id: :step_back, label: "Undo", keys: "mod+z" },
  Command { id: :step_forward, label: "Redo", keys: "mod+shift+z" },
]

var listener = shortcuts.Listener()
pub live commands = spins + (if orbit.mode == :building { on_bench } else { in_flight })

pub fn press(event: KeyEvent) {
  if @listener.press(event, @commands) is some(shortcut) { obey(shortcut) }
}

fn obey(shortcut: Shortcut) {
  claim if shortcut == :pause { identical(orbit.motion, old orbit.motion) }

  match shortcut {
    :spin(rank) => orbit.spin_about(rank)
    :pause => orbit.toggle_pause()
    :step_back => workshop.step_back()
    :step_forward => workshop.step_forward()
  }
}
