import test_tabs { BrowserTab, css, open_blank_tab, wait }
import ./visitor { arrive, click_each, fields, interval, says, shown, type_spot }

with test_tabs

test "a copied link opens the same tool" {
  tab = arrive()
  click_each(tab, ["Build your own", "Start over", "Up", "200 g", "Copy a link to this tool"])
  expect tab.copied() is some(link) and link.ends_with("/?tool=u3d")
  tab.visit("/?tool=u3d")
  tab.click("Build your own")
  expect shown(tab, ".mass") == "215 g in all"
}

test "a link's address follows an edit, Undo and Redo, and a reload shows the same tool" {
  set_time_limit(120s)
  tab = arrive("/?tool=u3d")
  click_each(tab, ["Build your own", "Left"])
  expect tab.address() == "/?tool=u3dlr"
  tab.click("Undo")
  expect tab.address() == "/?tool=u3d"
  tab.click("Redo")
  tab.reload()
  tab.click("Build your own")
  expect shown(tab, ".mass") == "230 g in all"
}

// Changes the tool in every way that there is, and calls `check` after each.
fn change_every_way(tab: BrowserTab, check: fn()) {
  for presses in [
    ["Wheel"],
    ["Build your own", "50 g"],
    ["Start over"],
    ["Up"],
    ["Next joint", "Left"],
    ["Cut off"],
    ["Undo"],
    ["Redo"],
    ["Kept tools", "9 rods, 565 g"],
    ["Spin it", "My tool"],
  ] {
    click_each(tab, presses)
    check()
  }

  tab.click("Build your own")
  for key in ["ctrl+z", "ctrl+shift+z"] {
    tab.press(key)
    check()
  }
}

test "any address that came with a tool matches the copied link, and adds no history" {
  set_time_limit(120s)
  tab = arrive("/?before")
  tab.visit(each("/?tool=u3d", "/?tool=", "/?tool=%zz", "/?from=ann&tool=uuuuuuuu#top"))
  change_every_way(tab, () => {
    address = tab.address()
    tab.press_in("Copy a link to this tool", "enter")
    expect tab.copied() is some(link) and link.ends_with(address)
  })

  tab.back()
  expect tab.address() == "/?before"
}

test "an address that came with no tool stays as it is" {
  set_time_limit(120s)
  address = each("/", "/?from=ann")
  tab = arrive(address)
  change_every_way(tab, () => { expect tab.address() == address })
}

test "a change of address doesn't disturb the flight, the focus or the scroll" {
  set_time_limit(120s)
  tab = arrive("/?tool=u3d")
  tab.resize(360, 740)
  tab.scroll_by(css(".axes"), 0.0, 40.0)
  wait(1s)
  place = tab.bounding_box("T-handle")
  tab.click("T-handle")
  wait(interval * 2)
  expect tab.address() == "/?tool=ll2rrrr2lluuu2ddd"
  expect shown(tab, ".counter strong, .counter small") == "2 | 3.45 s apart"
  expect tab.is_focused("T-handle") and tab.bounding_box("T-handle") == place
}

test "after Back from a fragment, the address names the tool that's shown, and it flies on" {
  set_time_limit(120s)
  tab = arrive("/?tool=uuu")
  tab.visit("/?tool=uuu#x")
  tab.click("Jack")
  tab.type("Speed", "140")
  tab.click("Pause")
  flight = (says(tab), shown(tab, ".momentum"))
  tab.back()
  tab.click("Copy a link to this tool")
  expect tab.copied() is some(link) and link.ends_with(tab.address())
  expect (says(tab), shown(tab, ".momentum")) == flight
  tab.reload()
  expect shown(tab, ".toolbox [aria-pressed=true]") == "Jack"
}

test "a broken link says so, and shows the T-handle" {
  tab = arrive("/?tool=uuuuuuuu")
  wait(200ms)
  expect tab.is_visible("That link's tool couldn't be built, so here's the T-handle.")
  expect shown(tab, ".toolbox [aria-pressed=true]") == "T-handle"
}

test "a link waits to be started if the viewer asks for less motion" {
  tab = open_blank_tab()
  tab.set_reduced_motion(true)
  tab.visit("/?tool=r3lu3df2")
  expect says(tab) == "Paused"
  tab.click("Build your own")
  expect shown(tab, ".mass") == "535 g in all"
}

test "a link opens with nothing to undo" {
  tab = arrive("/?tool=u3d")
  tab.click("Build your own")
  expect tab.is_disabled("Undo")
}

const handle_link = "/?tool=ll2rrrr2lluuu2"
const throw_link = "{handle_link}&tilt=25&bearing=90&rpm=140"

test "a link to a throw sets the controls and makes it, and the copied link does too" {
  set_time_limit(120s)
  tab = arrive(throw_link)
  expect fields(tab) == "25, 90" and tab.value("Speed") == "140" and shown(tab, ".toast") == ""
  expect shown(tab, ".momentum, .outlook") == "54.22 g·m²/s | Circles C, and flips every 0.46 s"
  click_each(tab, ["Floppy antenna", "Copy a link to this throw"])
  ending = "{handle_link}ddd&tilt=25&bearing=90&rpm=140&antenna=on"
  expect tab.copied() is some(link) and link.ends_with(ending)
  tab.visit(ending)
  expect tab.is_checked("Floppy antenna")
  expect says(tab) == "Losing energy" and shown(tab, ".momentum") == "54.22 g·m²/s"

  // Speed throws again from the link's spot.
  type_spot(tab, 60, 0)
  tab.type("Speed", "70")
  expect shown(tab, ".momentum") == "27.11 g·m²/s"
}

test "the link has the spot that's picked, and copying it leaves the flight and the address alone" {
  tab = arrive()
  wait(interval)
  type_spot(tab, 170, 270)
  tab.click("Copy a link to this throw")
  expect tab.copied() is some(link)
    and link.ends_with("{handle_link}ddd&tilt=170&bearing=270&rpm=70")
  expect tab.is_visible("Copied a link to this throw.") and tab.address() == "/"
  expect shown(tab, ".counter strong, .momentum") == "1 | 22.98 g·m²/s"
}

test "the address keeps its throw until the tool changes" {
  set_time_limit(120s)
  tab = arrive(throw_link)
  type_spot(tab, 60, 0)
  click_each(tab, ["Throw from here", "Spin about A", "T-handle", "Build your own", "Spin it"])
  expect tab.address() == throw_link
  tab.click("Copy a link to this tool")
  expect tab.copied() is some(link) and link.ends_with("{handle_link}ddd")
  tab.click("Wheel")
  expect tab.address() == "/?tool={recipe.spell(Preset.wheel.build())}"
  tab.click("T-handle")
  expect tab.address() == "{handle_link}ddd"
}

test "a link whose throw can't be made says so, and the tool gets its usual one" {
  set_time_limit(120s)
  tab = arrive()
  for ending in [
    "&tilt=0&bearing=90&rpm=140",
    "&tilt=25&bearing=90&rpm=72&antenna=on",
    "&tilt=25&rpm=140",
    "&antenna=on",
  ] {
    tab.visit("{handle_link}{ending}")
    wait(200ms)
    expect tab.is_visible("That link's throw couldn't be made, so here's the usual one.")
    expect says(tab) == "Flipping by itself" and shown(tab, ".momentum") == "22.98 g·m²/s"
    expect fields(tab) == "10, 90" and tab.value("Speed") == "70"
  }
}

test "a throw is ignored if its tool is broken or missing, and a tool alone gets no notice" {
  set_time_limit(120s)
  tab = arrive()
  for (address, notices) in [
    ("/?tool=uuuuuuuu&tilt=25&bearing=90&rpm=140&antenna=on", 1),
    ("/?tool=uuuuuuuu&tilt=0", 1),
    ("/?tilt=25&bearing=90&rpm=140", 0),
    (handle_link, 0),
  ] {
    tab.visit(address)
    wait(200ms)
    expect tab.count(css(".toast")) == notices
    expect shown(tab, ".toast").contains("That link's tool couldn't be built") == (notices == 1)
    expect says(tab) == "Flipping by itself" and shown(tab, ".momentum") == "22.98 g·m²/s"
    expect fields(tab) == "10, 90"
  }
}

test "a link to a throw also waits to be started if the viewer asks for less motion" {
  tab = open_blank_tab()
  tab.set_reduced_motion(true)
  tab.visit(throw_link)
  expect says(tab) == "Paused" and shown(tab, ".momentum") == "54.22 g·m²/s"
}

// A fragment gives one page several places in the browser's history, each with its own address.
test "wherever Back and Forward go within the page, the address is right for the tool" {
  set_time_limit(5m)
  opening = each("/", "/?tool=uuu", "/?tool=x", throw_link)
  tab = arrive(opening)
  for fragment in ["#a", "#b"] {
    tab.visit("{opening}{fragment}")
    expect tab.address() == "{opening}{fragment}"
  }

  var right = Text(opening)
  for step in [
    "back", "Jack", "back", "forward", "Wheel", "T-handle", "forward", "Crank", "reload", "back",
    "back", "forward",
  ] {
    match step {
      "back" => tab.back()
      "forward" => tab.forward()
      "reload" => tab.reload()
      else => {
        tab.click(step)
        tab.press_in("Copy a link to this tool", "enter")
        if opening != "/" { right = "/?{(tab.copied() else "").cut('?').1 else ""}" }
      }
    }

    expect tab.address().cut('#').0 == right
  }
}

test "coming back from another page leaves a throw or a broken tool in the address" {
  set_time_limit(120s)
  address = each(throw_link, "/?tool=x")
  tab = arrive(address)
  tab.visit("/?elsewhere")
  tab.back()
  wait(200ms)
  expect tab.address() == address
}
