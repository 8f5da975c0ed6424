// The list of kept tools.
import test_tabs { BrowserTab, css }
import ./visitor { arrive, click_each }

with test_tabs

// Two rods in a line, two in an L, and then a changed Jack.
fn with_three_tools() -> BrowserTab {
  tab = arrive()
  click_each(tab, ["Build your own", "Start over", "Up", "Up", "Start over", "Up", "Left"])
  click_each(tab, ["Jack", "50 g"])
  tab
}

// All that a viewer sees of an entry: its words, and the size and place of each shape in it.
fn look_of(tab: BrowserTab, number: Int) -> Text {
  entry = "[role=menuitem]:nth-child({number})"
  var look = tab.texts(css(entry)).join("")
  if tab.count(css("{entry} svg *")) == 0 { return look }
  corner = tab.bounding_box(css(entry))
  for box in tab.bounding_boxes(css("{entry} svg *")) {
    sizes = [box.x - corner.x, box.y - corner.y, box.width, box.height]
    look.add(" {sizes.map(size => size.to_fixed(0)).join(",")}")
  }

  look
}

test "a line and an L of the same weight don't look alike" {
  set_time_limit(120s)
  tab = with_three_tools()
  tab.click("Earlier tools")
  expect look_of(tab, 1) != look_of(tab, 2)
}
