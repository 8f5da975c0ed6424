import test_tabs { BrowserTab, css, wait }
import ./rules/samples { forty_rods }
import ./visitor {
  arrive, click_at, click_each, flip_count, interval, listed, point_to, rods_and_mass, says, shown,
}

with test_tabs

fn empty_bench() -> BrowserTab {
  tab = arrive()
  click_each(tab, ["Build your own", "Start over"])
  tab
}

test "a T-handle that's built by hand flips like the ready-made one" {
  set_time_limit(120s)
  tab = empty_bench()
  expect shown(tab, ".role") == "Tied | Tied | Tied"
  click_each(tab, ["Left", "Left", "100 g", "Next joint", "Right", "Right", "100 g", "Next joint"])
  expect shown(tab, ".role") == "Stable | Tied | Tied"
  click_each(tab, ["Front", "Front", "Front", "100 g"])
  expect rods_and_mass(tab) == "7 of 40 used | 395 g in all"
  expect shown(tab, ".figure") == "24,983 g·cm² | 31,334 g·cm² | 56,059 g·cm²"
  tab.click(each("Spin it", "Spin about B"))
  wait(interval * 2)
  expect flip_count(tab) == "2"
}

test "a rod can't double back or leave the grid" {
  tab = empty_bench()
  click_each(tab, ["Up", "Up", "Up", "Up", "Up"])
  expect tab.is_disabled("Up") and tab.is_disabled("Down") and not tab.is_disabled("Left")
}

test "a click on a plus adds a rod, and a click on a joint selects it" {
  tab = empty_bench()
  click_at(tab, :cabin, 0.0, 0.4)
  expect shown(tab, ".rods") == "1 of 40 used" and tab.is_disabled("Down")
  click_at(tab, :cabin, 0.0, -0.28)
  expect tab.is_disabled("Up") and tab.is_disabled("Cut off")
  click_at(tab, :cabin, 1.0, 1.0)
  expect shown(tab, ".rods") == "1 of 40 used"
}

test "a flick only turns a tool that's being built, and the buttons follow the view" {
  tab = empty_bench()
  tab.click("Right")
  point_to(tab, :cabin, -1.4, 0.0)
  tab.pointer_down()
  for x in [-0.5, 0.5, 1.74] {
    wait(20ms)
    point_to(tab, :cabin, x, 0.0)
  }

  tab.pointer_up()
  for _ in 0..4 {
    wait(200ms)
    expect tab.is_disabled("Right") and not tab.is_disabled("Left")
  }
}

test "a cut takes the whole branch, and can be undone and redone" {
  tab = arrive()
  click_each(tab, ["Build your own", "Next joint", "Cut off"])
  expect shown(tab, ".mass") == "270 g in all"
  click_each(tab, ["None", "Undo"])
  expect shown(tab, ".mass") == "395 g in all" and tab.is_disabled("Undo")
  click_each(tab, ["Redo", "Jack", "Undo"])
  expect shown(tab, ".mass") == "270 g in all"
}

test "the first joint can't be cut, and undoing a cut selects the joint that was cut" {
  set_time_limit(120s)
  tab = empty_bench()
  click_each(tab, ["Up", "Up", "Next joint"])
  expect tab.is_disabled("Cut off")
  click_each(tab, ["Next joint", "Cut off"])
  expect rods_and_mass(tab) == "0 of 40 used | 5 g in all"
  click_each(tab, ["Undo", "200 g", "Copy a link to this tool"])
  expect tab.copied() is some(link) and link.ends_with("?tool=u3udd")
  expect tab.is_disabled("Redo") and listed(tab) == "2 rods, 230 g"
}

// These rods go on in another order than their recipe lists them in.
test "choosing the tool that's already shown leaves what can be redone" {
  set_time_limit(120s)
  tab = empty_bench()
  click_each(tab, ["Up", "Next joint", "Left", "Next joint", "Next joint", "Right", "Up"])
  click_each(tab, ["Undo", "My tool"])
  expect not tab.is_disabled("Redo")
  tab.click("Redo")
  expect shown(tab, ".rods") == "4 of 40 used"
}

test "the largest tool flies, and takes no more rods" {
  set_time_limit(120s)
  tab = arrive("/?tool={forty_rods}")
  wait(2s)
  expect says(tab) == "Flipping by itself"
  tab.click("Build your own")
  expect rods_and_mass(tab) == "40 of 40 used | 8,600 g in all" and tab.is_disabled("Down")
}

test "a keyboard can turn the tool on the bench" {
  set_time_limit(120s)
  tab = empty_bench()
  tab.click("Right")
  expect tab.is_disabled("Left") and not tab.is_disabled("Right")
  for _ in 0..12 { tab.press("l") }
  expect tab.is_disabled("Right") and not tab.is_disabled("Left")
}

test "in the narrowest desktop window, the builder still fits its panel" {
  tab = arrive()
  tab.resize(980, 560)
  tab.click("Build your own")
  expect not tab.overflows_horizontally(css("html, .panel, .choices button"))
}
