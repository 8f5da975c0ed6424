// Nothing that a viewer builds is lost.
import test_tabs { BrowserTab, css, wait }
import ./visitor { arrive, click_each, listed, rods_and_mass, shown }

with test_tabs

// It has one rod, and weighs 215 g.
fn with_own_tool() -> BrowserTab {
  tab = arrive()
  click_each(tab, ["Build your own", "Start over", "Up", "200 g"])
  tab
}

fn expect_own_tool_kept(tab: BrowserTab) {
  click_each(tab, ["Build your own", "Kept tools", "1 rod, 215 g"])
  expect rods_and_mass(tab) == "1 of 40 used | 215 g in all"
}

test "trying a bolt on the T-handle the next day doesn't erase my tool" {
  set_time_limit(120s)
  tab = with_own_tool()
  tab.reload()
  click_each(tab, ["Build your own", "50 g"])
  tab.reload()
  expect_own_tool_kept(tab)
}

type Detour = ready_made | fresh_start | link | other_tab

test "nor does working on another tool, however I came to it" {
  set_time_limit(120s)
  tab = with_own_tool()
  match each(Detour.all) {
    :ready_made => click_each(tab, ["Jack", "Next joint", "Cut off"])
    :fresh_start => click_each(tab, ["Start over", "Left", "Cut off"])
    :link => {
      tab.visit("/?tool=r1")
      click_each(tab, ["Build your own", "Up"])
    }
    :other_tab => click_each(arrive(), ["Build your own", "Down"])
  }

  tab.visit("/")
  expect_own_tool_kept(tab)
}

test "two tabs can work on my tool at once, and neither loses its work or its undo" {
  set_time_limit(120s)
  (first, second) = (with_own_tool(), arrive())
  click_each(second, ["Build your own", "My tool"])
  first.click("Left")
  second.click("50 g")
  wait(200ms)
  first.click("Up")
  first.click("Undo")
  first.reload()
  click_each(first, ["Build your own", "My tool"])
  expect shown(first, ".mass") == "230 g in all"
  click_each(first, ["Kept tools", "1 rod, 260 g"])
  expect shown(first, ".mass") == "260 g in all"
}

test "each tool is kept once, as it stands, and a first change that's undone leaves nothing" {
  set_time_limit(120s)
  tab = with_own_tool()
  click_each(tab, ["Jack", "50 g", "Undo", "Start over", "Up", "Cut off", "Undo", "Redo"])
  expect listed(tab) == "0 rods, 5 g | 1 rod, 215 g"
  click_each(tab, ["Kept tools", "1 rod, 215 g", "Left"])
  expect listed(tab) == "2 rods, 230 g | 0 rods, 5 g"
}

test "the one tool that the page used to keep is still kept" {
  set_time_limit(120s)
  tab = arrive()
  tab.store(:local, "my-tool", `"u3d"`)
  tab.reload()
  click_each(tab, ["Build your own", "50 g"])
  tab.reload()
  expect_own_tool_kept(tab)
}

test "so is the plain list that it kept after that, in the same order" {
  set_time_limit(120s)
  tab = arrive()
  tab.store(:local, "my-tool", `"u2d"`)
  list = `{"recipes":["ud","u3d","ud","uudd"]}`
  tab.store(:unsent, "my-tools", list)
  tab.reload()
  expect listed(tab) == "2 rods, 35 g | 1 rod, 20 g | 1 rod, 215 g | 1 rod, 20 g"
  click_each(tab, ["Build your own", "50 g"])
  expect tab.stored(:unsent, "my-tools") == list

  // A tab that's still running the older page can't erase anything.
  tab.store(:unsent, "my-tools", `{"recipes":[]}`)
  tab.reload()
  expect listed(tab) == "7 rods, 440 g | 2 rods, 35 g | 1 rod, 20 g | 1 rod, 215 g | 1 rod, 20 g"
}

test "the list that was last saved is read as it's written, and an older page's is then ignored" {
  set_time_limit(120s)
  tab = arrive()
  entries = `[{"id":2,"recipe":"ulrd","changed":2},{"id":1,"recipe":"u3d","changed":4}]`
  tab.store(:unsent, "kept-tools", `{"entries":` + entries + `,"changes":4}`)
  tab.store(:unsent, "my-tools", `{"recipes":["uuuddd"]}`)
  tab.reload()
  expect listed(tab) == "1 rod, 215 g | 2 rods, 35 g"
  click_each(tab, ["Build your own", "Kept tools", "2 rods, 35 g", "50 g"])
  tab.reload()
  expect listed(tab) == "2 rods, 80 g | 1 rod, 215 g"
}

test "of two tools that look alike, a change replaces the one that was chosen" {
  set_time_limit(120s)
  tab = with_own_tool()
  click_each(tab, ["Jack", "50 g", "Start over", "Up", "200 g", "Kept tools"])
  tab.click(css(".kept li:nth-child(3) .choose"))
  tab.click("Left")
  expect listed(tab) == "2 rods, 230 g | 1 rod, 215 g | 6 rods, 710 g"
}

test "a tool that I've come back to is still kept once, however far I undo" {
  set_time_limit(120s)
  tab = with_own_tool()
  click_each(tab, ["Jack", "My tool", "Left", "Undo"])
  expect listed(tab) == "1 rod, 215 g" and tab.is_disabled("Undo")
}

test "if the browser has no room, the page says so, and keeps my tools until it's closed" {
  set_time_limit(120s)
  tab = arrive()
  tab.set_storage_full(true)
  click_each(tab, ["Build your own", "Start over", "Up", "200 g", "Jack", "50 g"])
  expect tab.is_visible("Your changes couldn't be saved on this device.")
  expect_own_tool_kept(tab)
}
