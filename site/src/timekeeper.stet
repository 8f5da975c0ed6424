// Lets time pass in the cabin.
import ./orbit
import ./rules/flight { step_seconds }

// Every step is the same length, so the motion doesn't depend on the screen's frame rate.
task pass_time {
  run while orbit.mode == :spinning and not orbit.is_paused

  var last_frame = await Window.next_frame()
  var owed_seconds = 0.0
  loop {
    now = await Window.next_frame()

    // A hidden tab gets no frames, so a long gap counts as a short one.
    owed_seconds += min(now - last_frame, 250.0) / 1000.0 * orbit.pace.factor
    last_frame = now
    while owed_seconds >= step_seconds {
      orbit.step()
      owed_seconds -= step_seconds
    }
  }
}
