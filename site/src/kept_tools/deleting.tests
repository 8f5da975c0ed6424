// Deleting a kept tool, and putting it back.
import test_tabs { BrowserTab, css, wait }
import ../visitor { arrive, click_each, interval, listed, rods_and_mass, says, shown, with_kept }
import ./helpers { delete_kept, with_three_tools, with_twins }

with test_tabs

fn put_back(tab: BrowserTab, summary: Str) {
  notices = tab.texts(css(".toast"))
  index = notices.find_where(notice => notice.contains(summary)) else panic("there's no notice")
  tab.click(css(".toast:nth-child({index + 1}) button", showing: "Put it back"))
}

// The recipe of the latest tool, which tells a line from an L.
fn my_recipe(tab: BrowserTab) -> Text {
  tab.click("My tool")
  tab.press_in("Copy a link to this tool", "enter")
  (tab.copied() else "").cut('=').1 else ""
}

test "a tool goes back to its place, and if the latest goes, the next is my tool" {
  set_time_limit(120s)
  tab = with_three_tools()
  delete_kept(tab, 2)
  expect listed(tab) == "6 rods, 710 g | 2 rods, 35 g"
  tab.click("Put it back")
  expect listed(tab) == "6 rods, 710 g | 2 rods, 35 g | 2 rods, 35 g"
  delete_kept(tab, 1)
  expect shown(tab, ".mass") == "710 g in all" and my_recipe(tab) == "ulrd"
  tab.reload()
  expect listed(tab) == "2 rods, 35 g | 2 rods, 35 g" and my_recipe(tab) == "ulrd"
  delete_kept(tab, 1)
  expect my_recipe(tab) == "uudd"
}

test "deleting the last tool leaves the list open, the bench alone and a notice for ten seconds" {
  set_time_limit(120s)
  tab = arrive()
  click_each(tab, ["Build your own", "Start over", "Up", "Kept tools", "Delete 1 rod, 20 g"])
  expect tab.is_visible("None are left. Any tool that you change is kept here.")
  expect tab.is_focused("Close")
  tab.click("Close")
  wait(9s)
  expect tab.is_visible("Deleted: 1 rod, 20 g")
  wait(2s)
  expect tab.count(css(".toast")) == 0
  expect rods_and_mass(tab) == "1 of 40 used | 20 g in all"
  tab.reload()
  expect tab.is_disabled("Kept tools")
}

test "a change to a deleted tool keeps it anew, and leaves its twin" {
  set_time_limit(120s)
  tab = with_twins()
  expect listed(tab) == "1 rod, 20 g | 1 rod, 20 g"
  delete_kept(tab, 1)
  tab.click("Left")
  expect listed(tab) == "2 rods, 35 g | 1 rod, 20 g"
  tab.click("Put it back")
  expect listed(tab) == "2 rods, 35 g | 1 rod, 20 g | 1 rod, 20 g"
}

test "a tool that's been put back is the same one, so a change replaces it" {
  set_time_limit(120s)
  tab = with_twins()
  delete_kept(tab, 1)
  click_each(tab, ["Put it back", "Left"])
  expect listed(tab) == "2 rods, 35 g | 1 rod, 20 g"
}

test "several tools go back to their places in either order, though another was kept meanwhile" {
  set_time_limit(120s)
  tab = with_kept(["", "1", "2", "3"])
  delete_kept(tab, 2)
  delete_kept(tab, 2)
  click_each(tab, ["Build your own", "50 g"])
  for grams in each([50, 100], [100, 50]) { put_back(tab, "0 rods, {grams} g") }
  expect listed(tab) == "7 rods, 440 g | 0 rods, 200 g | 0 rods, 100 g | 0 rods, 50 g | 0 rods, 5 g"
}

test "two tabs delete, change and put back by turns, and neither loses the other's tools" {
  set_time_limit(120s)
  (first, second) = (with_twins(), arrive())
  second.click("Kept tools")
  second.click(css(".kept li:first-child .delete"))
  wait(200ms)
  expect listed(first) == "1 rod, 20 g"
  first.click("50 g")
  delete_kept(first, 2)
  wait(200ms)
  expect shown(second, ".kept .choose") == "1 rod, 65 g"
  for tab in [second, first] { tab.click("Put it back") }
  wait(200ms)
  expect shown(second, ".kept .choose") == "1 rod, 65 g | 1 rod, 20 g | 1 rod, 20 g"
}

test "opening the list, deleting and putting back don't touch the flight" {
  set_time_limit(120s)
  tab = arrive()
  click_each(tab, ["Build your own", "50 g", "T-handle", "Spin about B"])
  wait(interval)
  tab.click("Pause")
  delete_kept(tab, 1)
  tab.click("Put it back")
  expect listed(tab) == "7 rods, 440 g"
  expect says(tab) == "Paused" and shown(tab, ".counter strong, .momentum") == "1 | 22.98 g·m²/s"
  tab.click("Play")
  wait(interval)
  expect shown(tab, ".counter strong, .counter small") == "2 | 3.45 s apart"
}

test "a keyboard deletes a tool, keeps its place in the list, and puts the tool back" {
  set_time_limit(120s)
  tab = with_three_tools()
  tab.press_in("Kept tools", "enter")
  for key in ["tab", "tab", "tab", "tab", "enter", "enter", "tab"] { tab.press(key) }
  expect tab.count(css(".kept li")) == 2 and tab.is_focused(css(".kept li:last-child .choose"))
  for key in ["f8", "enter"] { tab.press(key) }
  expect tab.count(css(".kept li")) == 3
}
