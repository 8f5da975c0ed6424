// The state of the tool that's floating in the cabin.
import ./rules/model { Model }
import ./rules/presets { Preset }
import ./rules/throws { Throw }

pub var shown = Model.of(Preset.handle.build())
pub var motion = throws.aimed(@shown.axes, Throw {})

task pass_time {
  var last_frame = await Window.next_frame()
  var clock = 0.0
  loop {
    now = await Window.next_frame()

    // A hidden tab gets no frames, so a long gap counts as a short one.
    clock += min(now - last_frame, 250.0) / 1000.0
    last_frame = now
    while @motion.seconds < clock { @motion.step() }
  }
}
