// A tool that a viewer changes is kept, and working on another never loses it.
import test_tabs { css }
import ../visitor { arrive, click_each, listed, shown }
import ./helpers { expect_own_tool_kept, with_own_tool }

with test_tabs

test "trying a bolt on the T-handle the next day doesn't erase my tool" {
  set_time_limit(120s)
  tab = with_own_tool()
  tab.reload()
  click_each(tab, ["Build your own", "50 g"])
  tab.reload()
  expect_own_tool_kept(tab)
}

type Detour = ready_made | fresh_start | link | other_tab

test "nor does working on another tool, however I came to it" {
  set_time_limit(120s)
  tab = with_own_tool()
  match each(Detour.all) {
    :ready_made => click_each(tab, ["Jack", "Next joint", "Cut off"])
    :fresh_start => click_each(tab, ["Start over", "Left", "Cut off"])
    :link => {
      tab.visit("/?tool=r1")
      click_each(tab, ["Build your own", "Up"])
    }
    :other_tab => click_each(arrive(), ["Build your own", "Down"])
  }

  tab.visit("/")
  expect_own_tool_kept(tab)
}

test "my tool outlasts a ready-made one, a change that's undone and a friend's link" {
  tab = arrive()
  expect tab.is_disabled("My tool")
  click_each(tab, ["Build your own", "200 g", "Jack", "50 g", "Undo"])
  tab.visit("/?tool=u3d")
  click_each(tab, ["My tool", "Build your own"])
  expect shown(tab, ".mass") == "590 g in all"
  expect shown(tab, ".toolbox [aria-pressed=true]") == "My tool"
}

test "of two tools that look alike, a change replaces the one that was chosen" {
  set_time_limit(120s)
  tab = with_own_tool()
  click_each(tab, ["Jack", "50 g", "Start over", "Up", "200 g", "Kept tools"])
  tab.click(css(".kept li:nth-child(3) .choose"))
  tab.click("Left")
  expect listed(tab) == "2 rods, 230 g | 1 rod, 215 g | 6 rods, 710 g"
}

test "if the browser has no room, the page says so, and keeps my tools until it's closed" {
  set_time_limit(120s)
  tab = arrive()
  tab.set_storage_full(true)
  click_each(tab, ["Build your own", "Start over", "Up", "200 g", "Jack", "50 g"])
  expect tab.is_visible("Your changes couldn't be saved on this device.")
  expect_own_tool_kept(tab)
}
