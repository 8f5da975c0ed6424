// These tests read the canvases back.
import test_tabs { BrowserTab, css, wait }
import ./visitor { arrive, chalk, interval, on_ball, pink, radius_of }

with test_tabs

const night = (7, 11, 20)

// The color of the chart at a time and an alignment.
fn charted(tab: BrowserTab, seconds: F64, alignment: F64) -> (Int, Int, Int) {
  box = tab.bounding_box(css(".chart"))
  x = 64.0 + (box.width - 80.0) * seconds / 30.0
  color = tab.color_at(css(".chart"), x, 4.0 + (box.height - 26.0) * (1.0 - alignment) / 2.0)
  (color.r, color.g, color.b)
}

test "the chart has the handle reversed at 3.45 seconds, and forward again at 6.9" {
  tab = arrive()
  wait(9s)
  expect charted(tab, 3.45, -1.0) == pink and charted(tab, 3.45, 1.0) != pink
  expect charted(tab, 6.9, 1.0) == pink and charted(tab, 6.9, -1.0) != pink
}

// The line of the throw meets the ball at (0.968, 0.206), and is at (1.121, 0.238) on the arrow.
test "the unstable axis swaps its solid end for its hollow one, while the arrow stays put" {
  tab = arrive()
  for end in [pink, night, pink] {
    wait(200ms)
    around = [0.94, 0.955, 0.985, 1.0].flat_map(x => [0.18, 0.23].map(y => (x, y)))
    expect around.count(((x, y)) => on_ball(tab, :cabin, x, y) == end) >= 2
    expect on_ball(tab, :cabin, 1.121, 0.238) == chalk
    wait(interval - 200ms)
  }
}

// The near end of B is at (-0.522, -0.417), and the spin's glow shows 12 pixels from its middle.
test "on the still ball, the spin leaves the near end of B and comes back" {
  tab = arrive()
  radius = radius_of(tab, :still)
  for is_there in [true, false, true] {
    wait(200ms)
    (red, _, blue) = on_ball(tab, :still, -0.522 - 12.0 / radius, -0.417)
    expect (red > blue + 40) == is_there
    wait(interval - 200ms)
  }
}

// The path crosses (-0.222, 0.379) when the spin is 45° from B.
test "the spin leaves a yellow path on the ball, which a new throw wipes" {
  tab = arrive()
  wait(interval * 2)
  for is_traced in [true, false] {
    colors = [-0.232, -0.222, -0.212].map(x => on_ball(tab, :still, x, 0.379))
    expect colors.any(((red, _, blue)) => red > blue + 20) == is_traced
    tab.click("Spin about C")
    wait(400ms)
  }
}

test "the antenna is drawn only while it's on" {
  set_time_limit(120s)
  tab = arrive("/?tool=")
  for is_on in [true, false] {
    tab.click("Floppy antenna")
    wait(400ms)

    // The tool is one bare joint, so the antenna has to cross a ring around the center.
    angles = List.filled_by(180, step => (F64(step) * 2.0).to_radians())
    ring = angles.map(angle => on_ball(tab, :cabin, 0.3 * angle.cos(), 0.3 * angle.sin()))
    expect ring.any(((red, green, blue)) => red > 230 and green < 190 and blue < 130) == is_on
  }
}
