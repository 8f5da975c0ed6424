// The figures that follow a flight.
import ../orbit

pub view Counter() {
  live count = orbit.motion.flips.count

  <p class="counter">
    <strong>"{@count}"</strong>
    <span>
      if @count == 1 { "flip" } else { "flips" }
    </span>
  </p>
}
