// What the page tests share.
import test_tabs { BrowserTab, css, open_tab }

// By the textbook's formula, the first throw leaves the T-handle fully reversed this often.
pub const interval = 3452ms

pub const pink = (255, 107, 129)
pub const chalk = (238, 243, 251)

pub fn arrive(address: Str = "/") -> BrowserTab {
  tab = open_tab(address)
  tab.resize(1400, 900)
  tab.set_frame_rate(5)
  tab
}

pub fn shown(tab: BrowserTab, selector: Str) -> Text { tab.texts(css(selector)).join(" | ") }

// The caption's headline, such as "Losing energy".
pub fn says(tab: BrowserTab) -> Text { shown(tab, ".caption strong") }

// What the builder says of the tool that's on the bench.
pub fn rods_and_mass(tab: BrowserTab) -> Text { shown(tab, ".rods, .mass") }

pub fn flip_count(tab: BrowserTab) -> Text { shown(tab, ".counter strong") }

pub fn click_each(tab: BrowserTab, labels: [Str]) {
  for label in labels { tab.click(label) }
}

// Two rods in a line, two in an L, and then a changed Jack.
pub fn with_three_tools() -> BrowserTab {
  tab = arrive()
  click_each(tab, ["Build your own", "Start over", "Up", "Up", "Start over", "Up", "Left"])
  click_each(tab, ["Jack", "50 g"])
  tab
}

// Opens the list of kept tools, reads it and closes it.
pub fn listed(tab: BrowserTab) -> Text {
  if tab.is_disabled("Kept tools") { return "" }
  tab.click("Kept tools")
  entries = shown(tab, ".kept .choose")
  tab.press("escape")
  entries
}

// Deletes an entry, counting from 1, and closes the list again.
pub fn delete_kept(tab: BrowserTab, number: Int) {
  tab.click("Kept tools")
  tab.click(css(".kept li:nth-child({number}) .delete"))
  tab.click("Close")
}

// The color at a point that's measured from a ball's center, in radii, with y going up.
pub fn on_ball(tab: BrowserTab, canvas: Str, x: F64, y: F64) -> (Int, Int, Int) {
  box = tab.bounding_box(css(canvas))
  radius = min(box.width, box.height) * (if canvas == ".scene" { 0.37 } else { 0.44 })
  color = tab.color_at(css(canvas), box.width / 2.0 + x * radius, box.height / 2.0 - y * radius)
  (color.r, color.g, color.b)
}

// Whether all of an element is inside a window of this size.
pub fn is_in_view(tab: BrowserTab, selector: Str, width: Int, height: Int) -> Bool {
  box = tab.bounding_box(css(selector))
  min(box.x, box.y) > -1.0
    and box.x + box.width < F64(width + 1)
    and box.y + box.height < F64(height + 1)
}

pub fn type_spot(tab: BrowserTab, tilt: Int, bearing: Int) {
  tab.type("Tilt", "{tilt}")
  tab.type("Bearing", "{bearing}")
}

pub fn fields(tab: BrowserTab) -> Text { "{tab.value("Tilt")}, {tab.value("Bearing")}" }
