// These tests look at the map, and point at it.
import test_tabs { BrowserTab, css }
import ./visitor { arrive, is_in_view }

with test_tabs

fn ball_width(tab: BrowserTab) -> F64 {
  box = tab.bounding_box(css(".still"))
  0.88 * min(box.width, box.height)
}

test "on a desktop, the ball is 280 pixels across and in view together with the cabin" {
  set_time_limit(120s)
  tab = arrive()
  for (width, height) in [(980, 560), (1024, 768), (1366, 650), (1400, 900), (1920, 1080)] {
    tab.resize(width, height)
    expect ball_width(tab) >= 280.0
    expect [".still", ".stage", ".chart"].all(part => is_in_view(tab, part, width, height))
    expect not tab.bounding_box(css(".still")).overlaps(tab.bounding_box(css(".stage")))
    expect not tab.bounding_box(css("h1")).overlaps(tab.bounding_box(css(".counter")))
    expect not tab.overflows_horizontally(css("html, .map, .panel"))
  }
}

test "on a phone, the ball is 280 pixels across, and nothing scrolls sideways" {
  set_time_limit(120s)
  tab = arrive()
  for (width, height) in [(320, 568), (360, 740), (740, 360)] {
    tab.resize(width, height)
    expect ball_width(tab) >= 280.0 and not tab.overflows_horizontally(css("html"))
  }
}
