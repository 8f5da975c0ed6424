// The figures that follow a flight.
import ../orbit { Status }
import ../rules/behavior { Behavior }
import ../rules/forecast
import ../rules/gauges

pub view Counter() {
  live count = orbit.motion.flips.count

  <p class="counter">
    <strong>"{@count}"</strong>
    <span>
      if @count == 1 { "flip" } else { "flips" }
    </span>
    if not orbit.shown.axes.resistances.has_unstable_axis() {
      <small>"none with a tie"</small>
    } else if orbit.book.interval() is some(seconds) {
      <small>"{seconds.to_fixed(2)} s apart"</small>
    }
  </p>
}

table caption(status: Status) -> (Str, Str) {
  :building        => ("On the bench", "Pick a joint, then a + to add a rod. Drag to turn it.")
  :paused          => ("Paused", "Press play, or flick it.")
  :held            => ("In your hand", "Let go while you're moving to flick it.")
  :skipping        => ("Skipping ahead", "Hurrying through the wait. Pause to stop here.")
  :floating(doing) => floating_caption(doing)
}

table floating_caption(doing: Behavior) -> (Str, Str) {
  :resting   => ("At rest", "Drag across the tool and let go to flick it.")
  :flipping  => ("Flipping by itself", "Drag to catch it, then flick it your own way.")
  :teetering => ("On the brink of flipping", "B swings just to the edge of each band.")
  :rolling   => ("Rolling over", "Its tied axes swap ends, but a tie counts no flips.")
  :wobbling  => ("Wobbling", "The spin wanders, but doesn't flip.")
  :steady    => ("Spinning steadily", "The spin stays in line with the momentum.")
  :draining  => ("Losing energy", "Each flex of the antenna turns a little of it into heat.")
  :settled   => ("Settled", "A flat, steady twirl, with all of its momentum.")
}

pub view Caption() {
  live words = caption(orbit.status)

  <p class="caption" role="status">
    <strong>{@words.0}</strong><span>{@words.1}</span>
    if orbit.is_losing_energy {
      <span class="forecast">{forecast.sentence(orbit.motion)}</span>
    }
  </p>
}

pub view Gauges() {
  live momentum = gauges.momentum(orbit.motion)
  live energy = gauges.energy(orbit.motion)
  live wobble = behavior.wobble(orbit.motion)

  <dl class="gauges">
    <div>
      <dt>"Momentum"</dt>
      <dd class="momentum">"{@momentum.figure} "<small>{@momentum.unit}</small></dd>
    </div>
    <div>
      <dt>"Energy"</dt><dd class="energy">"{@energy.figure} "<small>{@energy.unit}</small></dd>
    </div>
    <div><dt>"Wobble"</dt><dd class="wobble">"{@wobble.to_fixed(0)}°"</dd></div>
  </dl>
}
