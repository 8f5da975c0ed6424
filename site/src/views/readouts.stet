// The figures that follow a flight.
import ../orbit

pub view Counter() {
  live count = orbit.motion.flips.count

  <p class="counter">
    <strong>"{@count}"</strong>
    <span>
      if @count == 1 { "flip" } else { "flips" }
    </span>
    if orbit.book.interval() is some(seconds) { <small>"{seconds.to_fixed(2)} s apart"</small> }
  </p>
}
