// What the page tests share.
import json
import test_tabs { BoundingBox, BrowserTab, css, open_tab }
import ./rules/rack { Rack }

// By the textbook's formula, the first throw leaves the T-handle fully reversed this often.
pub const interval = 3452ms

pub const pink = (255, 107, 129)
pub const chalk = (238, 243, 251)

pub const handle_link = "/?tool=ll2rrrr2lluuu2"
pub const throw_link = "{handle_link}&tilt=25&bearing=90&rpm=140"

pub fn arrive(address: Str = "/") -> BrowserTab {
  tab = open_tab(address)
  tab.resize(1400, 900)
  tab.set_frame_rate(5)
  tab
}

pub fn shown(tab: BrowserTab, selector: Str) -> Text { tab.texts(css(selector)).join(" | ") }

// The caption's headline, such as "Losing energy".
pub fn says(tab: BrowserTab) -> Text { shown(tab, ".caption strong") }

// What the builder says of the tool that's on the bench.
pub fn rods_and_mass(tab: BrowserTab) -> Text { shown(tab, ".rods, .mass") }

pub fn flip_count(tab: BrowserTab) -> Text { shown(tab, ".counter strong") }

pub fn click_each(tab: BrowserTab, labels: [Str]) {
  for label in labels { tab.click(label) }
}

// Opens the page with these tools already kept. The latest comes last.
pub fn with_kept(recipes: [Text]) -> BrowserTab {
  tab = arrive()
  tab.store(:unsent, "kept-tools", json.encode(Rack(recipes)))
  tab.reload()
  tab
}

// Opens the list of kept tools, reads it and closes it.
pub fn listed(tab: BrowserTab) -> Text {
  if tab.is_disabled("Kept tools") { return "" }
  tab.click("Kept tools")
  entries = shown(tab, ".kept .choose")
  tab.press("escape")
  entries
}

// `share` is a ball's radius over its canvas's shorter side.
pub table Ball | canvas: Str | share: F64 {
  cabin        | ".scene"    | 0.37
  still        | ".still"    | 0.44
}

pub fn radius_of(tab: BrowserTab, ball: Ball) -> F64 {
  box = tab.bounding_box(css(ball.canvas))
  ball.share * min(box.width, box.height)
}

// Here and below, a place is measured from the ball's center, in radii, with y going up.
pub fn pixel_at(tab: BrowserTab, ball: Ball, x: F64, y: F64) -> (F64, F64) {
  box = tab.bounding_box(css(ball.canvas))
  radius = ball.share * min(box.width, box.height)
  (box.width / 2.0 + x * radius, box.height / 2.0 - y * radius)
}

pub fn on_ball(tab: BrowserTab, ball: Ball, x: F64, y: F64) -> (Int, Int, Int) {
  (across, down) = pixel_at(tab, ball, x, y)
  color = tab.color_at(css(ball.canvas), across, down)
  (color.r, color.g, color.b)
}

pub fn point_to(tab: BrowserTab, ball: Ball, x: F64, y: F64) {
  (across, down) = pixel_at(tab, ball, x, y)
  tab.point_at(css(ball.canvas), across, down)
}

pub fn click_at(tab: BrowserTab, ball: Ball, x: F64, y: F64) {
  point_to(tab, ball, x, y)
  tab.pointer_down()
  tab.pointer_up()
}

// A scroll goes by whole pixels, so it may leave this much of a box hidden.
pub const under_a_pixel = 0.99

// `slack` is how far it may stick out, in pixels.
pub fn is_inside(inner: BoundingBox, outer: BoundingBox, slack: F64 = 0.0) -> Bool {
  inner.x >= outer.x - slack
    and inner.x + inner.width <= outer.x + outer.width + slack
    and inner.y >= outer.y - slack
    and inner.y + inner.height <= outer.y + outer.height + slack
}

pub fn window_of(width: Int, height: Int) -> BoundingBox {
  BoundingBox { x: 0.0, y: 0.0, width: F64(width), height: F64(height) }
}

pub fn is_in_view(tab: BrowserTab, selector: Str, width: Int, height: Int) -> Bool {
  is_inside(tab.bounding_box(css(selector)), window_of(width, height), slack: under_a_pixel)
}

pub fn type_spot(tab: BrowserTab, tilt: Int, bearing: Int) {
  tab.type("Tilt", "{tilt}")
  tab.type("Bearing", "{bearing}")
}

pub fn fields(tab: BrowserTab) -> Text { "{tab.value("Tilt")}, {tab.value("Bearing")}" }
