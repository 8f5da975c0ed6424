// The list of kept tools.
import json
import test_tabs { BrowserTab, css }
import ./rules/recipe
import ./visitor { arrive, click_each }

with test_tabs

// Two rods in a line, two in an L, and then a changed Jack.
fn with_three_tools() -> BrowserTab {
  tab = arrive()
  click_each(tab, ["Build your own", "Start over", "Up", "Up", "Start over", "Up", "Left"])
  click_each(tab, ["Jack", "50 g"])
  tab
}

// All that a viewer sees of an entry: its words, and the size and place of each shape in it.
fn look_of(tab: BrowserTab, number: Int) -> Text {
  entry = "[role=menuitem]:nth-child({number})"
  var look = tab.texts(css(entry)).join("")
  if tab.count(css("{entry} svg *")) == 0 { return look }
  corner = tab.bounding_box(css(entry))
  for box in tab.bounding_boxes(css("{entry} svg *")) {
    sizes = [box.x - corner.x, box.y - corner.y, box.width, box.height]
    look.add(" {sizes.map(size => size.to_fixed(0)).join(",")}")
  }

  look
}

test "a line and an L of the same weight don't look alike" {
  set_time_limit(120s)
  tab = with_three_tools()
  tab.click("Earlier tools")
  expect look_of(tab, 1) != look_of(tab, 2)
}

// These are in families that have the same rods and weight, and differ in just one way.
fn fifty_recipes() -> List<Text> {
  ways = ["l", "r", "u", "d", "f", "b"]
  walks = ways.flat_map(first => ways.map(second => "3{first}{second}"))
  shapes = walks.filter(walk => recipe.build(walk)?.rod_count() == 2)
  orders = [(1, 2, 3), (1, 3, 2), (2, 1, 3), (2, 3, 1), (3, 1, 2), (3, 2, 1)]
  bolts = orders.flat_map(((a, b, c)) => ["{a}u{b}l{c}", "{a}uuuuu{b}dddddddddd{c}"])
  open_sides: List<Text> = ["3uld", "3lur", "3udlu", "3lrul"]
  shapes + bolts + open_sides + ["l", "r", "f", "b"].map(way => "uuuuudddddddddd{way}")
}

fn with_fifty_tools() -> BrowserTab {
  tab = arrive()
  tab.store(:unsent, "my-tools", "\{\"recipes\":{json.encode(fifty_recipes())}}")
  tab.reload()
  tab
}

test "no two different tools look alike, whether they differ by shape, by bolts or by one rod" {
  set_time_limit(120s)
  tab = with_fifty_tools()
  tab.click("Earlier tools")
  looks = List.filled_by(tab.count(css("[role=menuitem]")), i => look_of(tab, i + 1))
  expect Set.of(looks).size == looks.size and looks.size == 49
}
