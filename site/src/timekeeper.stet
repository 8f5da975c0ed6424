// Lets time pass in the cabin.
import ./orbit
import ./rules/flight { step_seconds }

// How much of a flight is skipped at a time. It's about a hundredth of a second's work.
const burst_seconds = 20

// Every step is the same length, so the motion doesn't depend on the screen's frame rate.
task pass_time {
  run while orbit.mode == :spinning and not orbit.is_paused and not orbit.is_skipping

  var last_frame = await Window.next_frame()
  var owed_seconds = 0.0
  loop {
    now = await Window.next_frame()

    // A hidden tab gets no frames, so a long gap counts as a short one.
    owed_seconds += min(now - last_frame, 250.0) / 1000.0 * orbit.settings.pace.factor
    last_frame = now
    while owed_seconds >= step_seconds {
      orbit.step()
      owed_seconds -= step_seconds
    }
  }
}

// The page draws and takes input between bursts. They don't wait for a frame, so that a screen with
// a low frame rate doesn't slow the skip.
task skip_ahead {
  run while orbit.is_skipping

  loop {
    await sleep(4ms)
    for _ in 0..burst_seconds { orbit.skip_a_second() }
  }
}
