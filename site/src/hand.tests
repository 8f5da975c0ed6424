import test_tabs { BrowserTab, css, wait }
import ./visitor { arrive, chalk, flip_count, interval, on_ball, pink, radius_of, says, shown }

with test_tabs

// Drags at 1,000 pixels a second, and keeps the button down. A drag's speed is smoothed, so this
// goes on for long enough to reach it.
fn sweep(tab: BrowserTab, right: F64 = 1.0, down: F64 = 0.0) {
  tab.point_at(css(".scene"), 340.0 - right * 250.0, 350.0 - down * 250.0)
  tab.pointer_down()
  for step in 1..=25 {
    wait(20ms)
    pixels = 20.0 * F64(step) - 250.0
    tab.point_at(css(".scene"), 340.0 + right * pixels, 350.0 + down * pixels)
  }
}

// Slides a finger to the right from `x`, by 200 pixels.
fn slide(tab: BrowserTab, x: F64, finger: Int = 1) {
  for step in 1..=5 {
    wait(20ms)
    tab.finger_move(css(".scene"), x + 40.0 * F64(step), 300.0, finger: finger)
  }
}

// Whether the momentum's arrow has its head this way. Only the head reaches so far from the ball.
fn arrow_points(tab: BrowserTab, right: F64, up: F64) -> Bool {
  on_ball(tab, :cabin, 1.23 * right, 1.23 * up) == chalk
}

fn is_solid_b_at(tab: BrowserTab, x: F64, y: F64) -> Bool {
  around = [-0.04, -0.02, 0.02, 0.04].flat_map(dx => [-0.03, 0.0, 0.03].map(dy => (x + dx, y + dy)))
  around.count(at => on_ball(tab, :cabin, at.0, at.1) == pink) >= 2
}

test "a drag catches the tool, and one that stops before it ends leaves it at rest" {
  set_time_limit(120s)
  tab = arrive()
  wait(interval)
  sweep(tab)
  expect says(tab) == "In your hand" and flip_count(tab) == "0"
  wait(1s)
  tab.pointer_up()
  expect says(tab) == "At rest"
  expect shown(tab, ".gauges dd") == "0.00 g·m²/s | 0.0 mJ | 0°"
}

test "a flick spins the glass as fast as the pointer moved" {
  set_time_limit(120s)
  tab = arrive()
  tab.click("Jack")
  tab.click("Pause")
  sweep(tab)
  tab.pointer_up()

  // The jack's resistance is 1.5375 g·m² about any line.
  spin = 1000.0 / radius_of(tab, :cabin)
  expect shown(tab, ".momentum") == "{(1.5375 * spin).to_fixed(3)} g·m²/s"
  expect says(tab) == "Spinning steadily" and tab.is_visible("Pause")
}

// Curl your right hand's fingers the way that the glass was pushed, and your thumb is the momentum.
test "a flick spins the tool the way that it was dragged" {
  set_time_limit(120s)
  (right, down) = each((1.0, 0.0), (-1.0, 0.0), (0.0, 1.0), (0.6, -0.8))
  tab = arrive()
  tab.click("Jack")
  sweep(tab, right: right, down: down)
  tab.pointer_up()
  wait(400ms)
  expect arrow_points(tab, down, right) and not arrow_points(tab, -down, -right)
}

// The solid end of B starts at (0.94, 0.2, 0.28), and a quarter turn to the left brings it to
// (-0.28, 0.2, 0.94). A quarter turn down from there brings it to (-0.28, -0.94, 0.2).
test "a held tool follows the drag" {
  tab = arrive()
  tab.click("Spin about B")
  quarter_turn = radius_of(tab, :cabin) * 1.571
  tab.point_at(css(".scene"), 600.0, 300.0)
  tab.pointer_down()
  for (down, x, y) in [(0.0, -0.32, 0.23), (quarter_turn, -0.285, -0.958)] {
    tab.point_at(css(".scene"), 600.0 - quarter_turn, 300.0 + down)
    wait(400ms)
    expect is_solid_b_at(tab, x, y)
  }
}

test "a finger flicks the tool, but a canceled drag leaves it at rest" {
  set_time_limit(120s)
  tab = arrive()
  tab.click("Jack")
  for is_canceled in [true, false, true] {
    tab.finger_down(css(".scene"), 400.0, 300.0)
    slide(tab, 400.0)
    expect says(tab) == "In your hand"
    if is_canceled { tab.cancel_touch() } else { tab.finger_up() }
    wait(400ms)
    expect says(tab) == if is_canceled { "At rest" } else { "Spinning steadily" }
    expect arrow_points(tab, 0.0, 1.0) == not is_canceled
  }
}

test "fingers that never move don't touch the tool, whether they lift or are canceled" {
  tab = arrive()
  wait(interval)
  tab.finger_down(css(".scene"), 400.0, 300.0)
  tab.finger_down(css(".scene"), 500.0, 300.0, finger: 2)
  if each(true, false) {
    tab.cancel_touch()
  } else {
    tab.finger_up()
    tab.finger_up(finger: 2)
  }

  wait(interval)
  expect shown(tab, ".counter strong, .momentum") == "2 | 22.98 g·m²/s"
}

test "with two fingers, the tool is held until the last one lifts" {
  set_time_limit(120s)
  (leaving, staying, x) = each((1, 2, 200.0), (2, 1, 600.0))
  tab = arrive()
  tab.click("Jack")
  tab.finger_down(css(".scene"), 400.0, 300.0)
  slide(tab, 400.0)
  tab.finger_down(css(".scene"), 200.0, 300.0, finger: 2)
  tab.finger_up(finger: leaving)
  wait(400ms)
  expect says(tab) == "In your hand" and shown(tab, ".momentum") == "0.00 g·m²/s"
  slide(tab, x, finger: staying)
  tab.finger_up(finger: staying)
  wait(400ms)
  expect arrow_points(tab, 0.0, 1.0)
}

test "a finger that's canceled doesn't take the tool from the mouse" {
  set_time_limit(120s)
  tab = arrive()
  sweep(tab)
  tab.finger_down(css(".scene"), 200.0, 300.0)
  tab.cancel_touch()
  expect says(tab) == "In your hand"
  wait(1s)
  tab.pointer_up()
  expect says(tab) == "At rest"
}

test "a throw by key takes the tool from the hand, and letting go doesn't stop it" {
  set_time_limit(120s)
  tab = arrive()
  sweep(tab)
  tab.press("b")
  tab.pointer_up()
  wait(interval)
  expect shown(tab, ".counter strong, .momentum") == "1 | 22.98 g·m²/s"
}

test "a click or a passing pointer doesn't touch the tool" {
  tab = arrive()
  wait(interval)
  tab.click(css(".scene"))
  tab.point_at(css(".scene"), 400.0, 300.0)
  wait(interval)
  expect flip_count(tab) == "2"
}

test "a keyboard can stop the tool, and flick it" {
  tab = arrive()
  tab.click("Jack")
  tab.press("l")
  expect says(tab) == "At rest"

  // The jack's resistance is 1.5375 g·m², and 140 rpm is 14.66 radians a second.
  tab.type("Speed", "140")
  tab.press("l")
  tab.press("shift+l")
  expect says(tab) == "Spinning steadily" and shown(tab, ".momentum") == "22.54 g·m²/s"
}

test "each key flicks the tool as a drag that way does" {
  set_time_limit(120s)
  tab = arrive()
  tab.click("Jack")
  for (key, right, down) in [("j", -1.0, 0.0), ("l", 1.0, 0.0), ("i", 0.0, -1.0), ("k", 0.0, 1.0)] {
    tab.press("shift+{key}")
    wait(400ms)
    expect arrow_points(tab, down, right) and not arrow_points(tab, -down, -right)
  }
}

// Six presses make a quarter turn, so these go where the held tool does, and then back.
test "each key turns the tool as a drag that way does" {
  set_time_limit(120s)
  tab = arrive()
  tab.click("Spin about B")
  places = [("j", -0.32, 0.23), ("k", -0.285, -0.958), ("i", -0.32, 0.23), ("l", 0.968, 0.206)]
  for (key, x, y) in places {
    for _ in 0..6 { tab.press(key) }
    wait(400ms)
    expect is_solid_b_at(tab, x, y)
  }
}

test "the keys are listed in a window of any width" {
  tab = arrive()
  tab.resize(each(360, 1400), 900)
  tab.click("Keys")
  expect tab.is_visible("Turn it left") and tab.is_visible("Flick it left")
}
