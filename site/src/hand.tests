import test_tabs { BrowserTab, css, wait }
import ./visitor { arrive, flip_count, interval, shown }

with test_tabs

// Drags to the right at 1,000 pixels a second, and keeps the button down. A drag's speed is
// smoothed, so this goes on for long enough to reach it.
fn sweep(tab: BrowserTab) {
  tab.point_at(css(".scene"), 400.0, 300.0)
  tab.pointer_down()
  for step in 1..=25 {
    wait(20ms)
    tab.point_at(css(".scene"), 400.0 + 20.0 * F64(step), 300.0)
  }
}

test "a drag catches the tool, and one that stops before it ends leaves it at rest" {
  set_time_limit(120s)
  tab = arrive()
  wait(interval)
  sweep(tab)
  expect shown(tab, ".caption strong") == "In your hand" and flip_count(tab) == "0"
  wait(1s)
  tab.pointer_up()
  expect shown(tab, ".caption strong") == "At rest"
  expect shown(tab, ".gauges dd") == "0.00 g·m²/s | 0.0 mJ | 0°"
}

test "a flick spins the glass as fast as the pointer moved" {
  set_time_limit(120s)
  tab = arrive()
  tab.click("Jack")
  tab.click("Pause")
  sweep(tab)
  tab.pointer_up()

  // The jack's resistance is 1.5375 g·m² about any line.
  spin = 1000.0 / (0.37 * tab.bounding_box(css(".scene")).height)
  expect shown(tab, ".momentum") == "{(1.5375 * spin).to_fixed(2)} g·m²/s"
  expect shown(tab, ".caption strong") == "Spinning steadily" and tab.is_visible("Pause")
}

test "a click or a passing pointer doesn't touch the tool" {
  tab = arrive()
  wait(interval)
  tab.click(css(".scene"))
  tab.point_at(css(".scene"), 400.0, 300.0)
  wait(interval)
  expect flip_count(tab) == "2"
}

// At 70 rpm and 2° off B, the handle has 7.330 · 3.1334 · 1.0004 g·m²/s.
test "untouched, the momentum and the energy hold through a flip" {
  tab = arrive()
  for _ in 0..10 {
    expect shown(tab, ".momentum, .energy") == "22.98 g·m²/s | 84.2 mJ"
    wait(400ms)
  }
}

// The wheel's resistances are 31,868.9 and 62,494, and the wobble is 30° - atan(tan 30° / 1.961).
test "a badly thrown wheel wobbles" {
  tab = arrive()
  tab.click("Wheel")
  tab.click("Spin about C")
  tab.type("Aim off by", "30")
  wait(1s)
  expect shown(tab, ".caption strong") == "Wobbling" and shown(tab, ".wobble") == "14°"
}
