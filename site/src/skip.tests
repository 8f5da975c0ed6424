import test_tabs { BrowserTab, becomes_true, css, open_blank_tab, wait }
import ./rules/samples { near_tie_of_28, near_tie_of_36 }
import ./visitor { arrive, click_each, fields, flip_count, is_in_view, on_ball, says, shown }

with test_tabs

const button = css("button", text: "Skip to the twirl")

// The slenderest tool, which takes 32 hours to settle from this throw. Its wobble grows steadily.
const longest_wait = "/?tool=uuuuudddddddddd&tilt=90&bearing=0&rpm=10&antenna=on"

fn has_button(tab: BrowserTab) -> Bool { tab.count(button) == 1 }

fn skip_within(tab: BrowserTab, time: Duration) {
  tab.click(button)
  expect becomes_true(time, () => says(tab) == "Settled")
}

fn catch_tool(tab: BrowserTab) {
  tab.point_at(css(".scene"), 300.0, 300.0)
  tab.pointer_down()
  tab.point_at(css(".scene"), 350.0, 300.0)
}

test "the satellite skips to its twirl, and a minute later it's just the same" {
  set_time_limit(120s)
  tab = arrive()
  click_each(tab, ["Satellite", "Floppy antenna", "Spin about A"])
  expect shown(tab, ".forecast")
    == "Heading for a flat twirl at 44 rpm. That takes 42 seconds at most."
  skip_within(tab, 2s)
  for time in [0s, 1m] {
    wait(time)
    expect says(tab) == "Settled" and shown(tab, ".momentum, .energy") == "11.19 g·m²/s | 25.6 mJ"
    expect not has_button(tab)
  }
}

test "a very near tie stays settled after its skip" {
  set_time_limit(5m)
  (spelling, rpm, gauges) = each(
    (near_tie_of_36, 70, "146.0 g·m²/s | 74.7 mJ"),
    (near_tie_of_28, 10, "8.767 g·m²/s | 1.42 mJ"),
  )
  tab = arrive("/?tool={spelling}&tilt=90&bearing=0&rpm={rpm}&antenna=on")
  expect shown(tab, ".role") == "Stable | Unstable | Stable"
  skip_within(tab, 2s)
  for _ in 0..120 {
    expect says(tab) == "Settled" and shown(tab, ".skip, .momentum, .energy") == gauges
    wait(500ms)
  }
}

test "a tool that has settled spins steadily without its antenna, and is settled at once with it" {
  set_time_limit(120s)
  tab = arrive()
  tab.click("Floppy antenna")
  tab.press("s")
  expect becomes_true(2s, () => says(tab) == "Settled")
  expect shown(tab, ".momentum, .energy") == "22.98 g·m²/s | 47.1 mJ"
  figures = shown(tab, ".counter, .gauges dd")
  tab.click("Floppy antenna")
  wait(10s)
  expect says(tab) == "Spinning steadily"
  tab.click("Floppy antenna")
  expect says(tab) == "Settled" and not has_button(tab)
  expect shown(tab, ".counter, .gauges dd") == figures
}

test "a skip isn't a throw or a touch" {
  address = "/?tool=ll2rrrr2lluuu2&tilt=35&bearing=90&rpm=70&antenna=on"
  tab = arrive(address)
  tab.click("¼×")
  tab.type("Tilt", "60")
  skip_within(tab, 2s)
  expect shown(tab, ".momentum, .energy") == "30.16 g·m²/s | 81.1 mJ"
  expect shown(tab, ".playback [aria-pressed=true]") == "¼×" and tab.is_checked("Floppy antenna")
  expect fields(tab) == "60, 90" and tab.address() == address

  // C's solid end is at (0.93, -0.1) on the still ball, and the light glows around it.
  wait(400ms)
  (red, _, blue) = on_ball(tab, :still, 0.93, -0.02)
  expect red > blue + 40
  tab.type("Speed", "140")
  expect says(tab) == "Losing energy" and shown(tab, ".momentum") == "60.32 g·m²/s"
  expect has_button(tab)
}

// The Crank is the slowest of them, and A is the slowest axis.
test "a ready-made tool at 70 rpm gets there within two seconds" {
  set_time_limit(120s)
  tab = arrive()
  tab.click("Floppy antenna")
  tab.type("Aim off by", "1")
  for name in ["T-handle", "Wing nut", "H-frame", "Crank", "Satellite", "Wheel"] {
    click_each(tab, [name, "Spin about A"])
    skip_within(tab, 2s)
  }
}

test "a skip counts the flips, and leaves the energy, that waiting does" {
  set_time_limit(120s)
  tab = arrive()
  click_each(tab, ["Wing nut", "Floppy antenna", "4×", "Spin about A"])
  expect becomes_true(30s, () => says(tab) == "Settled")
  waited = shown(tab, ".counter, .momentum, .energy")
  expect flip_count(tab) != "0"
  for head_start in [0s, 5s] {
    tab.click("Spin about A")
    wait(head_start)
    skip_within(tab, 2s)
    expect shown(tab, ".counter, .momentum, .energy") == waited
  }
}

// Whether the yellow path is at each pixel of a line down the still ball.
fn traced(tab: BrowserTab) -> List<Bool> {
  box = tab.bounding_box(css(".still"))
  colors = List.filled_by(280, y => tab.color_at(css(".still"), box.width * 0.55, F64(y + 30)))
  colors.map(color => color.a > 20 and color.r > color.b + 60)
}

// An older path is thinner, so this allows two pixels each way.
test "a skip leaves the path that waiting does, and no other" {
  set_time_limit(120s)
  tab = arrive()
  click_each(tab, ["Satellite", "Floppy antenna", "4×", "Spin about A"])
  expect becomes_true(10s, () => says(tab) == "Settled")
  waited = traced(tab)
  click_each(tab, ["¼×", "Spin about A"])
  skip_within(tab, 2s)
  wait(400ms)
  skipped = traced(tab)
  expect waited.has(true) and waited.has(false)
  for y in 2..waited.size - 2 {
    if skipped[y] { expect waited[y - 2..y + 3].has(true) }
    if waited[y] { expect skipped[y - 2..y + 3].has(true) }
  }
}

test "a long skip says so, and goes on through whatever doesn't touch the tool" {
  set_time_limit(120s)
  tab = arrive(longest_wait)
  tab.click(button)
  for label in ["4×", "Spin it", "Copy a link to this throw", "Keys"] {
    wobble = shown(tab, ".wobble")
    tab.click(label)
    wait(400ms)
    expect says(tab) == "Skipping ahead" and not has_button(tab) and shown(tab, ".wobble") != wobble
  }
}

test "the forecast goes during a skip and a pause, and comes back the same" {
  set_time_limit(120s)
  forecast = "Heading for a flat twirl at 0.0042 rpm. That takes 119 hours at most."
  tab = arrive(longest_wait)
  expect says(tab) == "Losing energy" and shown(tab, ".forecast") == forecast
  for (key, word) in [("s", "Skipping ahead"), ("p", "Paused")] {
    tab.press(key)
    expect says(tab) == word and tab.count(css(".forecast")) == 0
  }

  tab.press("p")
  expect says(tab) == "Losing energy" and shown(tab, ".forecast") == forecast
}

test "pausing or switching the antenna off stops a skip for good, where it has got to" {
  set_time_limit(120s)
  (stop, resume) = each(("Pause", "Play"), ("Floppy antenna", "Floppy antenna"))
  tab = arrive(longest_wait)
  at_first = shown(tab, ".wobble")
  tab.click(button)
  wait(400ms)
  tab.click(stop)
  wobble = shown(tab, ".wobble")
  expect says(tab) != "Skipping ahead" and wobble != at_first
  wait(1s)
  tab.click(resume)
  wait(1s)
  expect says(tab) == "Losing energy" and has_button(tab) and shown(tab, ".wobble") == wobble
}

test "so does touching the tool" {
  set_time_limit(120s)
  (touch, word) = each(
    ("Spin about A", "Losing energy"),
    ("Throw from here", "Losing energy"),
    ("Speed", "Losing energy"),
    ("drag", "In your hand"),
    ("Build your own", "On the bench"),
  )
  tab = arrive(longest_wait)
  tab.click(button)
  wait(100ms)
  match touch {
    "Speed" => tab.type("Speed", "15")
    "drag" => catch_tool(tab)
    else => tab.click(touch)
  }

  wait(1s)
  expect says(tab) == word
}

test "a tool that's chosen during a skip is thrown as usual" {
  tab = arrive("/?tool=uuu")
  tab.type("Speed", "10")
  click_each(tab, ["Floppy antenna", "Spin about A", button])
  expect says(tab) == "Skipping ahead"
  tab.click("Wheel")
  expect shown(tab, ".momentum") == "3.322 g·m²/s"
  wait(10s)
  expect says(tab) == "Losing energy"
}

test "S skips too, even a wait of hours" {
  set_time_limit(5m)
  (speed, longest, gauges) = each(
    ("70", "105 minutes", "51.34 g·cm²/s | 76.9 nJ"),
    ("10", "13 hours", "7.335 g·cm²/s | 1.57 nJ"),
  )
  tab = arrive("/?tool=uuu")
  tab.type("Speed", speed)
  click_each(tab, ["Floppy antenna", "Spin about A"])
  expect shown(tab, ".forecast").ends_with("{longest} at most.")
  tab.press("s")
  expect becomes_true(10s, () => says(tab) != "Skipping ahead")
  expect says(tab) == "Settled" and shown(tab, ".momentum, .energy") == gauges
}

// Each way back to "Losing energy" shows that S didn't leave a skip waiting to start.
test "unless it's losing energy, there's no button, and S changes nothing" {
  set_time_limit(120s)
  (key, click, word, way_back) = each(
    ("", "Floppy antenna", "Spinning steadily", "Floppy antenna"),
    ("p", "", "Paused", "Play"),
    ("j", "", "At rest", "Spin about A"),
    ("", "Build your own", "On the bench", "Spin it"),
    ("", "Jack", "Settled", "Wheel"),
  )
  tab = arrive()
  click_each(tab, ["Wheel", "Floppy antenna"])
  expect has_button(tab)
  if key.is_empty() { tab.click(click) } else { tab.press(key) }
  expect says(tab) == word and not has_button(tab)
  before = tab.screen()
  tab.press("s")
  expect tab.screen() == before
  wait(1s)
  expect says(tab) == word
  tab.click(way_back)
  wait(1s)
  expect says(tab) == "Losing energy"
}

test "nor while the tool is in your hand" {
  tab = arrive()
  click_each(tab, ["Wheel", "Floppy antenna"])
  catch_tool(tab)
  tab.press("s")
  expect says(tab) == "In your hand" and not has_button(tab)
}

test "the button can be pressed by keyboard, and the keys work once it's gone" {
  tab = arrive()
  click_each(tab, ["Floppy antenna", "Wheel"])
  for _ in 0..40 {
    if not tab.is_focused(button) { tab.press("tab") }
  }

  expect tab.is_focused(button)
  tab.press("enter")
  expect becomes_true(2s, () => says(tab) == "Settled")
  expect shown(tab, ".momentum, .energy") == "23.26 g·m²/s | 43.3 mJ"
  tab.press("p")
  expect says(tab) == "Paused"
  click_each(tab, ["Play", "Floppy antenna"])
  expect says(tab) == "Spinning steadily"
}

test "S is listed under Keys" {
  tab = arrive()
  tab.click("Keys")
  expect shown(tab, "details dl").contains("Skip to the twirl S")
}

test "the button is in view with the cabin, and no control there covers words or another control" {
  set_time_limit(120s)
  tab = open_blank_tab()
  if each(false, true) { tab.add_touch_screen() }
  tab.visit("/")
  click_each(tab, ["Satellite", "Floppy antenna", "Spin about A"])
  for (width, height) in [
    (360, 740), (1024, 768), (320, 568), (740, 360), (980, 560), (1400, 900),
  ] {
    tab.resize(width, height)

    // A phone on its side has to be scrolled back to the cabin.
    if height < 400 { tab.scroll_by(css("html"), 0.0, -2000.0) }
    expect [".stage", ".skip", ".forecast"].all(part => is_in_view(tab, part, width, height))
    expect not tab.overflows_horizontally(css("html, .stage, .caption"))
    controls = tab.bounding_boxes(css(".stage button"))
    words = tab.bounding_boxes(css(".caption, .counter, hgroup"))
    skip = tab.bounding_box(button)
    expect controls.size == 5 and controls.count(other => other.overlaps(skip)) == 1
    expect not controls.any(control => words.any(other => other.overlaps(control)))
    click_each(tab, ["Pause", "Play", "¼×", "4×", "1×"])
  }
}

// Pausing takes the button away, and the label then goes back to where the button was.
test "the momentum's label moves up if the button would cover it" {
  set_time_limit(120s)
  tab = arrive()
  tab.resize(360, 740)
  tab.click("Floppy antenna")
  tab.point_at(css(".scene"), 200.0, 170.0)
  tab.pointer_down()
  for step in 1..=6 {
    wait(20ms)
    tab.point_at(css(".scene"), 200.0 - 4.0 * F64(step), 170.0 + 4.0 * F64(step))
  }

  tab.pointer_up()
  skip = tab.bounding_box(button)
  for is_lifted in [true, false] {
    wait(400ms)
    row = List.filled_by(55, i => tab.color_at(css(".scene"), skip.x + 2.0 * F64(i), skip.y - 27.0))
    expect (row.count(color => color.a > 150 and color.r > 200 and color.b > 200) > 10) == is_lifted
    tab.press("p")
  }
}

// This takes over 1,200 seconds, and on a phone the ticks are 40 pixels apart.
test "after a long skip, the chart's times don't run together" {
  set_time_limit(120s)
  tab = arrive("/?tool=1ld2urruf3&tilt=90&bearing=0&rpm=10&antenna=on")
  tab.resize(360, 740)
  skip_within(tab, 2s)
  wait(400ms)
  box = tab.bounding_box(css(".chart"))
  is_inked = List.filled_by(
    240,
    x => [-11.0, -9.0, -7.0].any(
      y => tab.color_at(css(".chart"), F64(x + 64), box.height + y).a > 0
    ),
  )
  gaps = is_inked.chunks(10).list().count(stretch => not stretch.has(true))
  expect 5 <= gaps <= 15
}
