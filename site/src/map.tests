// These tests look at the map, and point at it.
import test_tabs { BrowserTab, css, wait }
import ./rules/geometry { Vector, turn_by, vector }
import ./visitor { arrive, chalk, is_in_view, pink, shown, type_spot }

with test_tabs

const blue = (95, 208, 255)
const green = (111, 227, 165)

// Where a spot is on the canvas before the map's been turned, or none if it's on the far side. This
// shares no code with the page.
fn place_of(tab: BrowserTab, tilt: F64, bearing: F64) -> (F64, F64)? {
  (down, round) = (tilt.to_radians(), bearing.to_radians())
  seen = turn_by(vector(0.4, -0.5, 0.0))
    .rotate(vector(down.sin() * round.sin(), down.sin() * round.cos(), down.cos()))
  if seen.z < 0.25 { return none }
  width = tab.bounding_box(css(".still")).width
  scale = 0.44 * width * 48.0.sqrt() / (7.0 - seen.z)
  (width / 2.0 + seen.x * scale, width / 2.0 - seen.y * scale)
}

// Whether anything within a few pixels of a spot has about this color.
fn shows_near(
  tab: BrowserTab,
  canvas: Str,
  tilt: F64,
  bearing: F64,
  wanted: (Int, Int, Int),
  reach: Int = 1,
) -> Bool {
  (x, y) = place_of(tab, tilt, bearing) else panic("that spot faces away")
  for across in -reach..=reach {
    for down in [-1.0, 0.0, 1.0] {
      color = tab.color_at(css(canvas), x + F64(across), y + down)
      gaps = [color.r - wanted.0, color.g - wanted.1, color.b - wanted.2]
      if color.a > 200 and gaps.all(gap => gap.abs() < 70) { return true }
    }
  }

  false
}

// The shading is all that has more red than green, but for the dimmed brass, which has little blue.
fn is_shaded(tab: BrowserTab, place: (F64, F64)) -> Bool {
  color = tab.color_at(css(".ground"), place.0, place.1)
  color.r > color.g + 15 and color.b > color.g
}

fn ball_width(tab: BrowserTab) -> F64 {
  box = tab.bounding_box(css(".still"))
  0.88 * min(box.width, box.height)
}

test "on a desktop, the ball is 280 pixels across and in view together with the cabin" {
  set_time_limit(120s)
  tab = arrive()
  for (width, height) in [(980, 560), (1024, 768), (1366, 650), (1400, 900), (1920, 1080)] {
    tab.resize(width, height)
    expect ball_width(tab) >= 280.0
    expect [".still", ".stage", ".chart"].all(part => is_in_view(tab, part, width, height))
    expect not tab.bounding_box(css(".still")).overlaps(tab.bounding_box(css(".stage")))
    expect not tab.bounding_box(css("h1")).overlaps(tab.bounding_box(css(".counter")))
    expect not tab.overflows_horizontally(css("html, .map, .panel"))
  }
}

test "on a phone, the ball is 280 pixels across, and nothing scrolls sideways" {
  set_time_limit(120s)
  tab = arrive()
  for (width, height) in [(320, 568), (360, 740), (740, 360)] {
    tab.resize(width, height)
    expect ball_width(tab) >= 280.0 and not tab.overflows_horizontally(css("html"))
  }
}

test "just those spots are shaded whose throws are said to flip" {
  set_time_limit(120s)
  tab = arrive(each("/", "/?tool=b3r3d"))

  // This takes the picked path out of the way.
  type_spot(tab, 90, 180)
  wait(400ms)
  spots = [(30, 0), (60, 0), (80, 0), (22, 90), (40, 90), (60, 60), (62, 100), (30, 300), (65, 30)]
  shaded = spots.map(((tilt, bearing)) => {
    is_shaded(tab, place_of(tab, F64(tilt), F64(bearing)) else panic("that spot faces away"))
  })

  expect shaded.has(true) and shaded.has(false)
  for i, (tilt, bearing) in spots {
    type_spot(tab, tilt, bearing)
    expect shown(tab, ".outlook").contains("flips every") == shaded[i]
  }
}

test "loops have their axis's color, and the dividing lines have B's" {
  tab = arrive()
  wait(400ms)
  for tilt in [18.0, 36.0, 54.0, 72.0] {
    expect shows_near(tab, ".ground", tilt, 0.0, blue)
    expect shows_near(tab, ".ground", tilt, 90.0, green)
  }

  for (tilt, bearing) in [(80.0, 18.7), (40.0, 341.3), (20.0, 161.3), (20.0, 198.7)] {
    expect shows_near(tab, ".ground", tilt, bearing, pink)
  }
}

test "a tie has only circles about the untied axis, and the key lists just what's drawn" {
  set_time_limit(120s)
  tab = arrive()
  for (name, has_a, has_c, key) in [
    ("Wheel", false, true, "Paths that circle C"),
    ("Satellite", true, false, "Paths that circle A"),
    ("Jack", false, false, "No paths, since the spin stays wherever it's thrown"),
    (
      "T-handle",
      true,
      true,
      "Paths that circle A | Paths that circle C | Dividing lines between them | Spots whose throws flip",
    ),
  ] {
    tab.click(name)
    wait(400ms)
    expect shows_near(tab, ".ground", 36.0, 0.0, blue) == has_a
    expect shows_near(tab, ".ground", 36.0, 90.0, green) == has_c
    expect shows_near(tab, ".ground", 40.0, 341.3, pink) == (has_a and has_c)
    expect is_shaded(tab, place_of(tab, 30.0, 300.0) else panic("it's near")) == (has_a and has_c)
    expect shown(tab, ".key li")
      == "{key} | The path from the picked spot, which is ringed | The spin's path in this flight"
  }
}

// By its energy, the path through tilt 45, bearing 90 crosses tilt 90 at bearing 46.6.
test "the picked spot is ringed, and its path is marked" {
  set_time_limit(120s)
  tab = arrive()
  tab.click("Spin about A")
  for is_picked in [false, true] {
    wait(400ms)
    expect shows_near(tab, ".still", 45.0, 90.0, chalk, reach: 12) == is_picked
    expect shows_near(tab, ".ground", 90.0, 46.6, chalk, reach: 4) == is_picked
    type_spot(tab, 45, 90)
  }
}
