// These tests look at the map, and point at it.
import test_tabs { BrowserTab, css, open_blank_tab, wait }
import ./rules/geometry { turn_by, vector }
import ./visitor {
  arrive, chalk, click_at, fields, interval, is_in_view, pink, pixel_at, point_to, radius_of, says,
  shown, type_spot,
}

with test_tabs

const blue = (95, 208, 255)
const green = (111, 227, 165)

// Where a spot is on the ball before the map's been turned, in radii. This shares no code with the
// page.
fn place_of(tilt: F64, bearing: F64) -> (F64, F64) {
  (down, round) = (tilt.to_radians(), bearing.to_radians())
  seen = turn_by(vector(0.4, -0.5, 0.0))
    .rotate(vector(down.sin() * round.sin(), down.sin() * round.cos(), down.cos()))
  if seen.z < 0.25 { panic("that spot faces away") }
  scale = 48.0.sqrt() / (7.0 - seen.z)
  (seen.x * scale, seen.y * scale)
}

fn pixel_of(tab: BrowserTab, tilt: F64, bearing: F64) -> (F64, F64) {
  (x, y) = place_of(tilt, bearing)
  pixel_at(tab, :still, x, y)
}

// Whether anything within a few pixels of a spot has about this color.
fn shows_near(
  tab: BrowserTab,
  canvas: Str,
  tilt: F64,
  bearing: F64,
  wanted: (Int, Int, Int),
  reach: Int = 1,
) -> Bool {
  (x, y) = pixel_of(tab, tilt, bearing)
  for across in -reach..=reach {
    for down in [-1.0, 0.0, 1.0] {
      color = tab.color_at(css(canvas), x + F64(across), y + down)
      gaps = [color.r - wanted.0, color.g - wanted.1, color.b - wanted.2]
      if color.a > 200 and gaps.all(gap => gap.abs() < 70) { return true }
    }
  }

  false
}

// The shading is all that has more red than green, but for the dimmed brass, which has little blue.
fn is_shaded(tab: BrowserTab, pixel: (F64, F64)) -> Bool {
  color = tab.color_at(css(".ground"), pixel.0, pixel.1)
  color.r > color.g + 15 and color.b > color.g
}

test "on a desktop, the ball is 280 pixels across and in view together with the cabin" {
  set_time_limit(120s)
  tab = arrive()
  for (width, height) in [(980, 560), (1024, 768), (1366, 650), (1400, 900), (1920, 1080)] {
    tab.resize(width, height)
    expect 2.0 * radius_of(tab, :still) >= 280.0
    expect [".still", ".stage", ".chart"].all(part => is_in_view(tab, part, width, height))
    expect not tab.bounding_box(css(".still")).overlaps(tab.bounding_box(css(".stage")))
    expect not tab.bounding_box(css("h1")).overlaps(tab.bounding_box(css(".counter")))
    expect not tab.overflows_horizontally(css("html, .map, .panel"))
  }
}

test "on a phone, the ball is 280 pixels across, and nothing scrolls sideways" {
  set_time_limit(120s)
  tab = arrive()
  for (width, height) in [(320, 568), (360, 740), (740, 360)] {
    tab.resize(width, height)
    expect 2.0 * radius_of(tab, :still) >= 280.0 and not tab.overflows_horizontally(css("html"))
  }
}

test "just those spots are shaded whose throws are said to flip" {
  set_time_limit(120s)
  tab = arrive(each("/", "/?tool=b3r3d"))

  // This takes the picked path out of the way.
  type_spot(tab, 90, 180)
  wait(400ms)
  spots = [(30, 0), (60, 0), (80, 0), (22, 90), (40, 90), (60, 60), (62, 100), (30, 300), (65, 30)]
  shaded = spots.map(((tilt, bearing)) => is_shaded(tab, pixel_of(tab, F64(tilt), F64(bearing))))
  expect shaded.has(true) and shaded.has(false)
  for i, (tilt, bearing) in spots {
    type_spot(tab, tilt, bearing)
    expect shown(tab, ".outlook").contains("flips every") == shaded[i]
  }
}

test "loops have their axis's color, and the dividing lines have B's" {
  tab = arrive()
  wait(400ms)
  for tilt in [18.0, 36.0, 54.0, 72.0] {
    expect shows_near(tab, ".ground", tilt, 0.0, blue)
    expect shows_near(tab, ".ground", tilt, 90.0, green)
  }

  for (tilt, bearing) in [(80.0, 18.7), (40.0, 341.3), (20.0, 161.3), (20.0, 198.7)] {
    expect shows_near(tab, ".ground", tilt, bearing, pink)
  }
}

test "a tie has only circles about the untied axis, and the key lists just what's drawn" {
  set_time_limit(120s)
  tab = arrive()
  for (name, has_a, has_c, key) in [
    ("Wheel", false, true, "Paths that circle C"),
    ("Satellite", true, false, "Paths that circle A"),
    ("Jack", false, false, "No paths, since the spin stays wherever it's thrown"),
    (
      "T-handle",
      true,
      true,
      "Paths that circle A | Paths that circle C | Dividing lines between them | Spots whose throws flip",
    ),
  ] {
    tab.click(name)
    wait(400ms)
    expect shows_near(tab, ".ground", 36.0, 0.0, blue) == has_a
    expect shows_near(tab, ".ground", 36.0, 90.0, green) == has_c
    expect shows_near(tab, ".ground", 40.0, 341.3, pink) == (has_a and has_c)
    expect is_shaded(tab, pixel_of(tab, 30.0, 300.0)) == (has_a and has_c)
    expect shown(tab, ".key li")
      == "{key} | The path from the picked spot, which is ringed | The spin's path in this flight"
  }
}

// By its energy, the path through tilt 45, bearing 90 crosses tilt 90 at bearing 46.6.
test "the picked spot is ringed, and its path is marked" {
  set_time_limit(120s)
  tab = arrive()
  tab.click("Spin about A")
  for is_picked in [false, true] {
    wait(400ms)
    expect shows_near(tab, ".still", 45.0, 90.0, chalk, reach: 12) == is_picked
    expect shows_near(tab, ".ground", 90.0, 46.6, chalk, reach: 4) == is_picked
    type_spot(tab, 45, 90)
  }
}

// Drags from the middle of the ball, by enough to turn it this many radians.
fn drag_by(tab: BrowserTab, across: F64, down: F64) {
  point_to(tab, :still, 0.0, 0.0)
  tab.pointer_down()
  point_to(tab, :still, across, -down)
  tab.pointer_up()
}

test "a click picks the spot under it, and one that misses the ball picks nothing" {
  set_time_limit(120s)
  tab = arrive()
  for (tilt, bearing) in [(30, 0), (60, 60), (25, 200), (30, 300), (80, 45)] {
    (x, y) = place_of(F64(tilt), F64(bearing))
    click_at(tab, :still, x, y)
    expect fields(tab) == "{tilt}, {bearing}"
  }

  click_at(tab, :still, -1.08, 0.0)
  tab.right_click(css(".still"))
  expect fields(tab) == "80, 45"

  (x, y) = place_of(0.0, 0.0)
  click_at(tab, :still, x, y)
  expect tab.value("Tilt") == "1"
}

// C's solid end starts at (0.879, -0.096, 0.467), which is 1.085 radians from the viewer.
test "a drag turns the map and picks nothing, and the flight goes on as it was" {
  set_time_limit(120s)
  tab = arrive()
  wait(interval)
  tab.click("Pause")
  drag_by(tab, -1.079, -0.118)
  expect fields(tab) == "10, 90"
  tab.click(css(".still"))
  expect fields(tab) == "90, 90"
  tab.press("left")
  expect says(tab) == "Paused" and shown(tab, ".counter strong, .momentum") == "1 | 22.98 g·m²/s"
  tab.click("Play")
  wait(interval)
  expect shown(tab, ".counter strong, .counter small") == "2 | 3.45 s apart"
}

test "each arrow key turns the map as a drag that way does" {
  set_time_limit(120s)
  (by_keys, by_hand) = (arrive(), arrive())
  for (key, across, down) in [
    ("left", -1.0, 0.0), ("up", 0.0, -1.0), ("right", 1.0, 0.0), ("down", 0.0, 1.0),
  ] {
    before = fields(by_keys)
    for _ in 0..3 { by_keys.press_in(css(".still"), key) }
    drag_by(by_hand, across * 30.0.to_radians(), down * 30.0.to_radians())
    for tab in [by_keys, by_hand] { tab.click(css(".still")) }
    expect fields(by_keys) == fields(by_hand) and fields(by_keys) != before
  }
}

// Each turn carries some of the shading's edges over the rim, or to the back of the ball.
test "however the map is turned, a click on the shading picks a throw that flips" {
  set_time_limit(120s)
  tab = arrive()
  tab.click("Pause")
  places = [-0.82, -0.41, 0.0, 0.41, 0.82].flat_map(x => [0.45, 0.0, -0.45].map(y => (x, y)))
  pixels = places.map(((x, y)) => pixel_at(tab, :still, x, y))
  for (across, down) in [(-1.0, 0.0), (0.0, 1.1), (1.0, 0.7), (0.9, -0.3), (0.3, 0.9)] {
    drag_by(tab, across, down)
    type_spot(tab, 90, 180)
    wait(200ms)

    // Only places that are plainly shaded or plainly clear are clicked, and not those on a line.
    colors = pixels.map(((x, y)) => tab.color_at(css(".ground"), x, y))
    var tried = 0
    for i, color in colors {
      is_clear = color.r < 25 and color.g < 45 and color.b > color.r + 25
      if not is_clear and not (55 < color.r < 90 and color.g < 55) { continue }
      click_at(tab, :still, places[i].0, places[i].1)
      if tab.is_visible("Too close to call") { continue }
      expect shown(tab, ".outlook").contains("never flips") == is_clear
      tried += 1
    }

    expect tried >= 6
  }
}

test "on a phone, a tap picks a spot, and a finger that slides or is canceled doesn't" {
  set_time_limit(120s)
  tab = open_blank_tab()
  tab.add_touch_screen()
  tab.resize(360, 740)
  tab.set_frame_rate(5)
  tab.visit("/")
  tab.focus(css(".still"))
  (cabin, ball) = (tab.bounding_box(css(".stage")), tab.bounding_box(css(".still")))
  expect is_in_view(tab, ".still", 360, 740) and not ball.overlaps(cabin)

  (x, y) = pixel_of(tab, 60.0, 60.0)
  tab.finger_down(css(".still"), x, y)
  tab.cancel_touch()
  expect fields(tab) == "10, 90"
  tab.finger_down(css(".still"), x, y)
  tab.finger_up()
  expect fields(tab) == "60, 60"
  tab.finger_down(css(".still"), 160.0, 160.0)
  tab.finger_move(css(".still"), 160.0, 100.0)
  tab.finger_up()
  expect fields(tab) == "60, 60" and tab.bounding_box(css(".still")) == ball
}
