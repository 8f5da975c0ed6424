import test_tabs { BrowserTab, css, wait }
import ./rules/presets { Preset }
import ./visitor { arrive, click_each, handle_link, interval, says, shown, throw_link, type_spot }

with test_tabs

test "a link's address follows an edit, Undo and Redo, and a reload shows the same tool" {
  set_time_limit(120s)
  tab = arrive("/?tool=u3d")
  click_each(tab, ["Build your own", "Left"])
  expect tab.address() == "/?tool=u3dlr"
  tab.click("Undo")
  expect tab.address() == "/?tool=u3d"
  tab.click("Redo")
  tab.reload()
  tab.click("Build your own")
  expect shown(tab, ".mass") == "230 g in all"
}

// Changes the tool in every way that there is, and calls `check` after each.
fn change_every_way(tab: BrowserTab, check: fn()) {
  for presses in [
    ["Wheel"],
    ["Build your own", "50 g"],
    ["Start over"],
    ["Up"],
    ["Next joint", "Left"],
    ["Cut off"],
    ["Undo"],
    ["Redo"],
    ["Kept tools", "9 rods, 565 g"],
    ["Spin it", "My tool"],
  ] {
    click_each(tab, presses)
    check()
  }

  tab.click("Build your own")
  for key in ["ctrl+z", "ctrl+shift+z"] {
    tab.press(key)
    check()
  }
}

test "any address that came with a tool matches the copied link, and adds no history" {
  set_time_limit(120s)
  tab = arrive("/?before")
  tab.visit(each("/?tool=u3d", "/?tool=", "/?tool=%zz", "/?from=ann&tool=uuuuuuuu#top"))
  change_every_way(tab, () => {
    address = tab.address()
    tab.press_in("Copy a link to this tool", "enter")
    expect tab.copied() is some(link) and link.ends_with(address)
  })

  tab.back()
  expect tab.address() == "/?before"
}

test "an address that came with no tool stays as it is" {
  set_time_limit(120s)
  address = each("/", "/?from=ann")
  tab = arrive(address)
  change_every_way(tab, () => { expect tab.address() == address })
}

test "a change of address doesn't disturb the flight, the focus or the scroll" {
  set_time_limit(120s)
  tab = arrive("/?tool=u3d")
  tab.resize(360, 740)
  tab.scroll_by(css(".axes"), 0.0, 40.0)
  wait(1s)
  place = tab.bounding_box("T-handle")
  tab.click("T-handle")
  wait(interval * 2)
  expect tab.address() == "/?tool=ll2rrrr2lluuu2ddd"
  expect shown(tab, ".counter strong, .counter small") == "2 | 3.45 s apart"
  expect tab.is_focused("T-handle") and tab.bounding_box("T-handle") == place
}

test "the address keeps its throw until the tool changes" {
  set_time_limit(120s)
  tab = arrive(throw_link)
  type_spot(tab, 60, 0)
  click_each(tab, ["Throw from here", "Spin about A", "T-handle", "Build your own", "Spin it"])
  expect tab.address() == throw_link
  tab.click("Copy a link to this tool")
  expect tab.copied() is some(link) and link.ends_with("{handle_link}ddd")
  tab.click("Wheel")
  expect tab.address() == "/?tool={recipe.spell(Preset.wheel.build())}"
  tab.click("T-handle")
  expect tab.address() == "{handle_link}ddd"
}

test "after Back from a fragment, the address names the tool that's shown, and it flies on" {
  set_time_limit(120s)
  tab = arrive("/?tool=uuu")
  tab.visit("/?tool=uuu#x")
  tab.click("Jack")
  tab.type("Speed", "140")
  tab.click("Pause")
  flight = (says(tab), shown(tab, ".momentum"))
  tab.back()
  tab.click("Copy a link to this tool")
  expect tab.copied() is some(link) and link.ends_with(tab.address())
  expect (says(tab), shown(tab, ".momentum")) == flight
  tab.reload()
  expect shown(tab, ".toolbox [aria-pressed=true]") == "Jack"
}

// A fragment gives one page several places in the browser's history, each with its own address.
test "wherever Back and Forward go within the page, the address is right for the tool" {
  set_time_limit(5m)
  opening = each("/", "/?tool=uuu", "/?tool=x", throw_link)
  tab = arrive(opening)
  for fragment in ["#a", "#b"] {
    tab.visit("{opening}{fragment}")
    expect tab.address() == "{opening}{fragment}"
  }

  var right = Text(opening)
  for step in [
    "back", "Jack", "back", "forward", "Wheel", "T-handle", "forward", "Crank", "reload", "back",
    "back", "forward",
  ] {
    match step {
      "back" => tab.back()
      "forward" => tab.forward()
      "reload" => tab.reload()
      else => {
        tab.click(step)
        tab.press_in("Copy a link to this tool", "enter")
        if opening != "/" { right = "/?{(tab.copied() else "").cut('?').1 else ""}" }
      }
    }

    expect tab.address().cut('#').0 == right
  }
}

test "coming back from another page leaves a throw or a broken tool in the address" {
  set_time_limit(120s)
  address = each(throw_link, "/?tool=x")
  tab = arrive(address)
  tab.visit("/?elsewhere")
  tab.back()
  wait(200ms)
  expect tab.address() == address
}
