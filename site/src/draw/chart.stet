// Charts which way the unstable axis points as time passes, and numbers each flip.
import browser
import ../rules/flips { lined_up }
import ../rules/logbook { Logbook, memory_seconds }
import ./camera { Frame, Spot }
import ./ink { Pen }
import ./marks

const label_color = "#9aa8c0"
const tick_seconds = 5
const letter_pixels = 7.0

// The margins around the plot, in pixels.
const left = 64.0
const right = 16.0
const top = 4.0
const bottom = 22.0

// `start` is the time at the plot's left edge.
data Plot { frame: Frame, start: F64 }

fn Plot.spot(self, seconds: F64, alignment: F64) -> Spot {
  Spot {
    x: left + (seconds - @start) / memory_seconds * (@frame.width - left - right),
    y: top + (1.0 - alignment) / 2.0 * (@frame.height - top - bottom),
  }
}

pub fn draw(pen: Pen, frame: Frame, book: Logbook) {
  now = book.samples.last()?.seconds else 0.0
  plot = Plot { frame, start: max(now - memory_seconds, 0.0) }
  draw_band(pen, plot, 1.0, "forward")
  draw_band(pen, plot, -1.0, "reversed")
  draw_ticks(pen, plot)
  curve = book.samples.map(sample => plot.spot(sample.seconds, sample.alignment))
  ink.line(pen, curve, marks.unstable_color, 3.0)
  draw_flips(pen, plot, book)
}

// A flip is counted when the curve gets from one band to the other.
fn draw_band(pen: Pen, plot: Plot, end: F64, name: Str) {
  (from, to) = (plot.spot(plot.start, end), plot.spot(plot.start + memory_seconds, end * lined_up))
  pen.fill_style = "#1a2338"
  pen.fill_rect(from.x, from.y, to.x - from.x, to.y - from.y)
  beside = Spot { x: left / 2.0 - 5.0, y: (from.y + to.y) / 2.0 }
  ink.label(pen, name, beside, label_color, size: 11)
}

fn draw_ticks(pen: Pen, plot: Plot) {
  first = plot.start.ceil().to_int_clamped().ceil_div(tick_seconds) * tick_seconds
  last = (plot.start + memory_seconds).floor().to_int_clamped()

  // After a long skip the times may be too wide for every tick to have one.
  room = plot.spot(F64(tick_seconds), 0.0).x - plot.spot(0.0, 0.0).x
  is_crowded = F64("{last} s".size) * letter_pixels > room
  for seconds in first..last + 1 by tick_seconds {
    foot = plot.spot(F64(seconds), -1.0)
    ink.line(pen, [plot.spot(F64(seconds), 1.0), foot], "#222c42", 1.0)
    if is_crowded and seconds % (2 * tick_seconds) != 0 { continue }
    ink.label(pen, "{seconds} s", foot.shifted(0.0, 13.0), label_color, size: 11)
  }
}

fn draw_flips(pen: Pen, plot: Plot, book: Logbook) {
  for flip in book.flips.filter(flip => flip.seconds >= plot.start) {
    at = plot.spot(flip.seconds, flip.alignment)
    ink.disc(pen, at, 9.0, ink.chalk)
    ink.label(pen, "{flip.number}", at, ink.night, size: if flip.number < 100 { 11 } else { 8 })
  }
}
