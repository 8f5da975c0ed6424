// Every notice fits in the window.
import test_tabs { BrowserTab, css, wait }
import ./rules/samples { forty_rods }
import ./sharing { Copier }
import ./visitor { arrive, click_each, is_in_view, is_inside, shown, under_a_pixel, with_kept }

type Refusal {}

Refusal is Copier {
  fn write(self, _link: Str) -> Copier.write { :refused }
}

with test_tabs, Copier = Refusal {}

test "a link that can't be copied is all in view, and so is the × that closes its notice" {
  set_time_limit(120s)
  tab = arrive(each("/", "/?tool={forty_rods}"))
  for (width, height) in [(320, 568), (360, 740), (1400, 900)] {
    tab.resize(width, height)
    tab.click("Copy a link to this throw")
    wait(1s)
    expect shown(tab, ".toast span").ends_with("&tilt=10&bearing=90&rpm=70")
    expect is_in_view(tab, ".toast span", width, height)
    expect is_in_view(tab, ".toast button", width, height)
    expect not tab.overflows_horizontally(css(".toast, .toast span"))
    tab.click("Dismiss")
    wait(1s)
    expect tab.count(css(".toast")) == 0
  }
}

// It has 40 rods and a bolt on every joint, and its throw has the most digits.
const longest_link = "/?tool={forty_rods}&tilt=179&bearing=359&rpm=150&antenna=on"

// Closes the notices from the newest down. Each has to be whole by its turn, and those that are
// waiting have to be in the window too, or within reach of a scroll.
fn expect_notices_to_fit(tab: BrowserTab, count: Int, width: Int, height: Int) {
  for left in reverse 1..=count {
    wait(400ms)
    expect tab.count(css(".toast")) == left and is_in_view(tab, ".toasts", width, height)
    expect not tab.overflows_horizontally(css(".toasts, .toast, .toast span"))
    for (scroll, end) in [(9999.0, "last"), (-9999.0, "first")] {
      tab.scroll_by(css(".toasts"), 0.0, scroll)
      list = tab.bounding_box(css(".toasts"))
      notice = tab.bounding_box(css(".toast:{end}-child"))
      expect is_inside(notice, list, slack: under_a_pixel)
    }

    tab.press_in(css(".toast:first-child .toast-dismiss"), "enter")
  }
}

// The smallest window, and a wide one that's no taller. Its list has more tools than it can show.
fn small_window() -> (BrowserTab, Int, Int) {
  (width, height) = each((320, 568), (1400, 568))
  tab = with_kept(List.filled(12, "u3d"))
  tab.resize(width, height)
  tab.visit(longest_link)
  (tab, width, height)
}

test "the longest links fit, however many there are" {
  set_time_limit(120s)
  (tab, width, height) = small_window()
  for subject in ["tool", "throw", "tool", "throw", "tool", "throw"] {
    tab.press_in("Copy a link to this {subject}", "enter")
    wait(600ms)
    expect is_in_view(tab, ".toast:first-child", width, height)
    expect shown(tab, ".toast:first-child span").ends_with("&antenna=on") == (subject == "throw")
    tab.scroll_by(css(".toasts"), 0.0, 9999.0)
  }

  expect_notices_to_fit(tab, 6, width, height)
}

test "so does one beneath the list of kept tools, and it hides none of the list" {
  set_time_limit(120s)
  (tab, width, height) = small_window()
  for label in ["Copy a link to this throw", "Kept tools"] { tab.press_in(label, "enter") }
  wait(400ms)
  expect not tab.bounding_box(css(".toasts")).overlaps(tab.bounding_box(css(".kept")))
  expect_notices_to_fit(tab, 1, width, height)
}

test "so do the notices of many deletions" {
  set_time_limit(120s)
  (tab, width, height) = small_window()
  tab.click("Kept tools")
  for _ in 0..12 { tab.press_in(css(".kept li:first-child .delete"), "enter") }
  tab.click("Close")
  expect_notices_to_fit(tab, 12, width, height)
}

test "so do those for a broken link and for a full browser" {
  set_time_limit(120s)
  (tab, width, height) = small_window()
  for address in ["/?tool=x", "/?tool=u&tilt=x"] {
    tab.visit(address)
    expect_notices_to_fit(tab, 1, width, height)
  }

  tab.set_storage_full(true)
  click_each(tab, ["Build your own", "50 g"])
  expect is_in_view(tab, "p[role=alert]", width, height)
}
