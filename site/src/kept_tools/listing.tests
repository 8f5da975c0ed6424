// How the list of kept tools looks, and how a keyboard or a finger gets around it.
import test_tabs { BrowserTab, css, wait }
import ../rules/recipe
import ../visitor { is_inside, listed, rods_and_mass, window_of, with_kept }
import ./helpers { with_three_tools }

with test_tabs

// All that a viewer sees of an entry: its words, and the size and place of each shape in it.
fn look_of(tab: BrowserTab, number: Int) -> Text {
  entry = ".kept li:nth-child({number}) .choose"
  var look = tab.texts(css(entry)).join("")
  corner = tab.bounding_box(css(entry))
  for box in tab.bounding_boxes(css("{entry} svg *")) {
    sizes = [box.x - corner.x, box.y - corner.y, box.width, box.height]
    look.add(" {sizes.map(size => size.to_fixed(0)).join(",")}")
  }

  look
}

test "a line and an L of the same weight don't look alike" {
  set_time_limit(120s)
  tab = with_three_tools()
  tab.click("Kept tools")
  expect look_of(tab, 2) != look_of(tab, 3)
}

// How far the second rod's middle is to the right of the first's, and how far above it, in pixels.
fn bend_of(tab: BrowserTab, number: Int) -> (F64, F64) {
  [first, second] = tab.bounding_boxes(css(".kept li:nth-child({number}) line")) else {
    panic("it has two rods")
  }

  right = second.x + second.width / 2.0 - first.x - first.width / 2.0
  (right, first.y + first.height / 2.0 - second.y - second.height / 2.0)
}

test "the list has every kept tool, the latest first, each with a picture of its shape" {
  set_time_limit(120s)
  tab = with_three_tools()
  expect listed(tab) == "6 rods, 710 g | 2 rods, 35 g | 2 rods, 35 g"
  tab.click("Kept tools")
  (bent, straight) = (bend_of(tab, 2), bend_of(tab, 3))
  expect bent.0 < -5.0 and bent.1 > 5.0
  expect straight.0.abs() < 0.5 and straight.1 > 15.0
  expect ["small", "medium"].map(bolt => tab.count(css(".kept .bolt-{bolt}"))) == [1, 6]
}

// These are in families that have the same rods and weight, and differ in just one way.
fn fifty_recipes() -> List<Text> {
  ways = ["l", "r", "u", "d", "f", "b"]
  walks = ways.flat_map(first => ways.map(second => "3{first}{second}"))
  shapes = walks.filter(walk => recipe.build(walk)?.rod_count() == 2)
  orders = [(1, 2, 3), (1, 3, 2), (2, 1, 3), (2, 3, 1), (3, 1, 2), (3, 2, 1)]
  bolts = orders.flat_map(((a, b, c)) => ["{a}u{b}l{c}", "{a}uuuuu{b}dddddddddd{c}"])
  open_sides: List<Text> = ["3uld", "3lur", "3udlu", "3lrul"]
  shapes + bolts + open_sides + ["l", "r", "f", "b"].map(way => "uuuuudddddddddd{way}")
}

test "no two different tools look alike, whether they differ by shape, by bolts or by one rod" {
  set_time_limit(120s)
  tab = with_kept(fifty_recipes())
  tab.click("Kept tools")
  looks = List.filled_by(tab.count(css(".kept li")), i => look_of(tab, i + 1))
  expect Set.of(looks).size == looks.size and looks.size == 50
}

test "no picture is cut off" {
  set_time_limit(120s)
  tab = with_kept(fifty_recipes())
  tab.click("Kept tools")
  frames = tab.bounding_boxes(css(".thumbnail"))
  for i, frame in frames {
    bolts = tab.bounding_boxes(css(".kept li:nth-child({i + 1}) circle"))
    expect bolts.all(bolt => is_inside(bolt, frame))
  }
}

test "a keyboard reaches each of fifty tools, and shows it, in a window of any size" {
  set_time_limit(5m)
  (width, height) = each((1400, 900), (360, 740), (740, 360))
  tab = with_kept(fifty_recipes())
  tab.resize(width, height)
  tab.press_in("Kept tools", "enter")
  list = tab.bounding_box(css(".kept"))
  for number in 1..=50 {
    for button in ["choose", "delete"] {
      tab.press("tab")
      expect tab.is_focused(css(".kept li:nth-child({number}) .{button}"))
    }

    row = tab.bounding_box(css(".kept li:nth-child({number})"))
    expect is_inside(row, list) and is_inside(row, window_of(width, height))
  }

  tab.press("shift+tab")
  tab.press("enter")
  expect tab.is_focused("Kept tools")
  tab.click("Build your own")
  expect rods_and_mass(tab) == "2 of 40 used | 230 g in all"
}

test "a finger scrolls to the last of fifty tools on a phone" {
  set_time_limit(120s)
  tab = with_kept(fifty_recipes())
  tab.resize(360, 740)
  tab.tap("Kept tools")
  panel = css(".kept")
  box = tab.bounding_box(panel)
  for _ in 0..12 {
    tab.finger_down(panel, 100.0, box.height - 20.0)
    tab.finger_move(panel, 100.0, 60.0)
    tab.finger_up()
  }

  expect is_inside(tab.bounding_box(css(".kept li:last-child")), box)
  expect not tab.overflows_horizontally(css(".kept, .kept ul"))
}

test "on a phone, the notices of many deletions hide none of the list" {
  set_time_limit(120s)
  tab = with_kept(fifty_recipes())
  tab.resize(360, 740)
  tab.tap("Kept tools")
  for _ in 0..6 {
    tab.tap(css(".kept li:nth-child(7) .delete"))

    // Any sooner, the next tap would be ignored as half of a double one.
    wait(600ms)
  }

  expect tab.count(css(".kept li")) == 44
  expect not tab.bounding_box(css(".toasts")).overlaps(tab.bounding_box(css(".kept")))
  tab.tap(css(".toast:last-child button", showing: "Put it back"))
  expect tab.count(css(".kept li")) == 45
}
