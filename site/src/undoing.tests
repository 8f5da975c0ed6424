// What Undo and Redo do to the kept tools.
import test_tabs { BrowserTab }
import ./visitor { arrive, click_each, listed, shown, with_three_tools }

with test_tabs

fn on_bench(tab: BrowserTab) -> Text { shown(tab, ".rods, .mass") }

test "holding Ctrl+Z stops where I chose this tool, and leaves the ones that I've finished" {
  set_time_limit(120s)
  tab = with_three_tools()
  for _ in 0..12 { tab.press("ctrl+z") }
  expect listed(tab) == "2 rods, 35 g | 2 rods, 35 g"
  expect on_bench(tab) == "6 of 40 used | 665 g in all" and tab.is_disabled("Undo")
  tab.click("Wheel")
  tab.reload()
  expect listed(tab) == "2 rods, 35 g | 2 rods, 35 g"
}

test "choices, and the changes before them, can be undone until I make another change" {
  set_time_limit(120s)
  tab = arrive()
  click_each(tab, ["Build your own", "Start over", "Up", "Up", "Up", "Cut off", "Jack", "Wheel"])
  click_each(tab, ["Undo", "Undo", "Undo"])
  expect on_bench(tab) == "3 of 40 used | 50 g in all" and listed(tab) == "3 rods, 50 g"
  click_each(tab, ["Jack", "My tool", "Left", "Undo"])
  expect listed(tab) == "3 rods, 50 g" and tab.is_disabled("Undo")
  tab.click("Redo")
  expect listed(tab) == "4 rods, 65 g"
}
