import test_tabs { css, open_blank_tab, wait }
import ./visitor { arrive, click_each, fields, handle_link, says, shown, throw_link, type_spot }

with test_tabs

test "a broken link says so, and shows the T-handle" {
  tab = arrive("/?tool=uuuuuuuu")
  wait(200ms)
  expect tab.is_visible("That link's tool couldn't be built, so here's the T-handle.")
  expect shown(tab, ".toolbox [aria-pressed=true]") == "T-handle"
}

test "a link opens with nothing to undo" {
  tab = arrive("/?tool=u3d")
  tab.click("Build your own")
  expect tab.is_disabled("Undo")
}

test "a link to a throw sets the controls and makes it, and the copied link does too" {
  set_time_limit(120s)
  tab = arrive(throw_link)
  expect fields(tab) == "25, 90" and tab.value("Speed") == "140" and shown(tab, ".toast") == ""
  expect shown(tab, ".momentum, .outlook") == "54.22 g·m²/s | Circles C, and flips every 0.46 s"
  click_each(tab, ["Floppy antenna", "Copy a link to this throw"])
  ending = "{handle_link}ddd&tilt=25&bearing=90&rpm=140&antenna=on"
  expect tab.copied() is some(link) and link.ends_with(ending)
  tab.visit(ending)
  expect tab.is_checked("Floppy antenna")
  expect says(tab) == "Losing energy" and shown(tab, ".momentum") == "54.22 g·m²/s"

  // Speed throws again from the link's spot.
  type_spot(tab, 60, 0)
  tab.type("Speed", "70")
  expect shown(tab, ".momentum") == "27.11 g·m²/s"
}

test "a link whose throw can't be made says so, and the tool gets its usual one" {
  set_time_limit(120s)
  tab = arrive()
  for ending in [
    "&tilt=0&bearing=90&rpm=140",
    "&tilt=25&bearing=90&rpm=72&antenna=on",
    "&tilt=25&rpm=140",
    "&antenna=on",
  ] {
    tab.visit("{handle_link}{ending}")
    wait(200ms)
    expect tab.is_visible("That link's throw couldn't be made, so here's the usual one.")
    expect says(tab) == "Flipping by itself" and shown(tab, ".momentum") == "22.98 g·m²/s"
    expect fields(tab) == "10, 90" and tab.value("Speed") == "70"
  }
}

test "a throw is ignored if its tool is broken or missing, and a tool alone gets no notice" {
  set_time_limit(120s)
  tab = arrive()
  for (address, notices) in [
    ("/?tool=uuuuuuuu&tilt=25&bearing=90&rpm=140&antenna=on", 1),
    ("/?tool=uuuuuuuu&tilt=0", 1),
    ("/?tilt=25&bearing=90&rpm=140", 0),
    (handle_link, 0),
  ] {
    tab.visit(address)
    wait(200ms)
    expect tab.count(css(".toast")) == notices
    expect shown(tab, ".toast").contains("That link's tool couldn't be built") == (notices == 1)
    expect says(tab) == "Flipping by itself" and shown(tab, ".momentum") == "22.98 g·m²/s"
    expect fields(tab) == "10, 90"
  }
}

test "a link waits to be started if the viewer asks for less motion" {
  tab = open_blank_tab()
  tab.set_reduced_motion(true)
  tab.visit("/?tool=r3lu3df2")
  expect says(tab) == "Paused"
  tab.click("Build your own")
  expect shown(tab, ".mass") == "535 g in all"
}

test "a link to a throw also waits to be started if the viewer asks for less motion" {
  tab = open_blank_tab()
  tab.set_reduced_motion(true)
  tab.visit(throw_link)
  expect says(tab) == "Paused" and shown(tab, ".momentum") == "54.22 g·m²/s"
}
