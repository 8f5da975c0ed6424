import test_tabs { BrowserTab, css, open_blank_tab, wait }
import ./visitor { arrive, click_each, interval, shown }

with test_tabs

test "a copied link opens the same tool" {
  tab = arrive()
  click_each(tab, ["Build your own", "Start over", "Up", "200 g", "Copy a link to this tool"])
  expect tab.copied() is some(link) and link.ends_with("/?tool=u3d")
  tab.visit("/?tool=u3d")
  tab.click("Build your own")
  expect shown(tab, ".mass") == "215 g in all"
}

test "a link's address follows an edit, Undo and Redo, and a reload shows the same tool" {
  set_time_limit(120s)
  tab = arrive("/?tool=u3d")
  click_each(tab, ["Build your own", "Left"])
  expect tab.address() == "/?tool=u3dlr"
  tab.click("Undo")
  expect tab.address() == "/?tool=u3d"
  tab.click("Redo")
  tab.reload()
  tab.click("Build your own")
  expect shown(tab, ".mass") == "230 g in all"
}

// Changes the tool in every way that there is, and calls `check` after each.
fn change_every_way(tab: BrowserTab, check: fn()) {
  for presses in [
    ["Wheel"],
    ["Build your own", "50 g"],
    ["Start over"],
    ["Up"],
    ["Next joint", "Left"],
    ["Cut off"],
    ["Undo"],
    ["Redo"],
    ["Kept tools", "9 rods, 565 g"],
    ["Spin it", "My tool"],
  ] {
    click_each(tab, presses)
    check()
  }

  tab.click("Build your own")
  for key in ["ctrl+z", "ctrl+shift+z"] {
    tab.press(key)
    check()
  }
}

test "any address that came with a tool matches the copied link, and adds no history" {
  set_time_limit(120s)
  tab = arrive("/?before")
  tab.visit(each("/?tool=u3d", "/?tool=", "/?tool=%zz", "/?from=ann&tool=uuuuuuuu#top"))
  change_every_way(tab, () => {
    address = tab.address()
    tab.press_in("Copy a link to this tool", "enter")
    expect tab.copied() is some(link) and link.ends_with(address)
  })

  tab.back()
  expect tab.address() == "/?before"
}

test "an address that came with no tool stays as it is" {
  set_time_limit(120s)
  address = each("/", "/?from=ann")
  tab = arrive(address)
  change_every_way(tab, () => { expect tab.address() == address })
}

test "a change of address doesn't disturb the flight, the focus or the scroll" {
  set_time_limit(120s)
  tab = arrive("/?tool=u3d")
  tab.resize(360, 740)
  tab.scroll_by(css(".axes"), 0.0, 40.0)
  wait(1s)
  place = tab.bounding_box("T-handle")
  tab.click("T-handle")
  wait(interval * 2)
  expect tab.address() == "/?tool=ll2rrrr2lluuu2ddd"
  expect shown(tab, ".counter strong, .counter small") == "2 | 3.45 s apart"
  expect tab.is_focused("T-handle") and tab.bounding_box("T-handle") == place
}

test "a broken link says so, and shows the T-handle" {
  tab = arrive("/?tool=uuuuuuuu")
  wait(200ms)
  expect tab.is_visible("That link's tool couldn't be built, so here's the T-handle.")
  expect shown(tab, ".toolbox [aria-pressed=true]") == "T-handle"
}

test "a link waits to be started if the viewer asks for less motion" {
  tab = open_blank_tab()
  tab.set_reduced_motion(true)
  tab.visit("/?tool=r3lu3df2")
  expect shown(tab, ".caption strong") == "Paused"
  tab.click("Build your own")
  expect shown(tab, ".mass") == "535 g in all"
}

test "a link opens with nothing to undo" {
  tab = arrive("/?tool=u3d")
  tab.click("Build your own")
  expect tab.is_disabled("Undo")
}

test "my tool outlasts a ready-made one, a change that's undone and a friend's link" {
  tab = arrive()
  expect tab.is_disabled("My tool")
  click_each(tab, ["Build your own", "200 g", "Jack", "50 g", "Undo"])
  tab.visit("/?tool=u3d")
  click_each(tab, ["My tool", "Build your own"])
  expect shown(tab, ".mass") == "590 g in all"
  expect shown(tab, ".toolbox [aria-pressed=true]") == "My tool"
}

test "an undo can't erase the tool that another tab has saved since" {
  (first, second) = (arrive(), arrive())
  click_each(first, ["Build your own", "200 g"])
  expect not first.is_disabled("Undo")
  click_each(second, ["Build your own", "Start over", "50 g"])
  wait(200ms)
  click_each(first, ["Undo", "My tool"])
  expect shown(first, ".mass") == "50 g in all"
}
