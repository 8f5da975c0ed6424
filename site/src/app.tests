import test_tabs { BrowserTab, css, open_blank_tab, wait }
import ./visitor { arrive, click_each, flip_count, interval, says, shown }

with test_tabs

test "the example in README.md goes as it says" {
  set_time_limit(120s)
  tab = arrive()
  expect tab.value("Speed") == "70" and shown(tab, ".momentum, .energy") == "22.98 g·m²/s | 84.2 mJ"
  wait(7s)
  expect shown(tab, ".counter > *") == "2 | flips | 3.45 s apart"
  tab.click("Floppy antenna")
  expect says(tab) == "Losing energy"
  expect shown(tab, ".forecast")
    == "Heading for a flat twirl at 39 rpm. That takes 46 seconds at most."
  tab.click("Skip to the twirl")
  wait(1s)
  expect says(tab) == "Settled" and shown(tab, ".momentum, .energy") == "22.98 g·m²/s | 47.1 mJ"
}

test "the page opens on a handle that flips by itself" {
  tab = arrive()
  for flips in 0..4 {
    expect flip_count(tab) == "{flips}"
    wait(interval)
  }

  expect shown(tab, ".counter small") == "3.45 s apart"
}

test "the counter says one flip with no interval, and then two with the time between them" {
  tab = arrive()
  for words in ["1 | flip", "2 | flips | 3.45 s apart"] {
    wait(interval)
    expect shown(tab, ".counter > *") == words
  }
}

test "the middle resistance is the one that's marked unstable" {
  tab = arrive()
  expect shown(tab, ".role") == "Stable | Unstable | Stable"
  expect shown(tab, ".figure") == "24,983 g·cm² | 31,334 g·cm² | 56,059 g·cm²"
  bars = tab.bounding_boxes(css(".axes .bar"))
  expect (bars[0].width / bars[2].width).is_near(0.446, 0.005)
  expect (bars[1].width / bars[2].width).is_near(0.559, 0.005)
}

test "a near tie gets the decimals that tell its axes apart" {
  tab = arrive("/?tool=dd1d2d3d3ufbuuuuuu1u2u3u3dlrdddd")
  expect shown(tab, ".role") == "Stable | Unstable | Stable"
  expect shown(tab, ".figure") == "1,897.432 g·cm² | 718,840.000 g·cm² | 718,840.001 g·cm²"
}

test "ties are shown as ties, and never flip" {
  (name, roles, verdict) = each(
    ("Wheel", "Tied | Tied | Stable", "A and B tie"),
    ("Satellite", "Stable | Tied | Tied", "B and C tie"),
    ("Jack", "Tied | Tied | Tied", "All three tie"),
  )
  tab = arrive()
  tab.click(name)
  wait(6s)
  expect shown(tab, ".role") == roles and shown(tab, ".verdict").starts_with(verdict)
  expect shown(tab, ".toolbox [aria-pressed=true]") == name
  expect flip_count(tab) == "0"
}

test "a tool with a tie says that it has no flips, however it's thrown, and the T-handle doesn't" {
  set_time_limit(120s)
  name = each("Wheel", "Satellite", "Jack", "T-handle")
  tab = arrive()
  tab.click(name)
  for key in ["a", "b", "c", "shift+i", "j"] {
    tab.press(key)
    wait(400ms)
    expect shown(tab, ".counter > *")
      == if name == "T-handle" { "0 | flips" } else { "0 | flips | none with a tie" }
  }
}

test "a tie that lies across the grid is shown on the right two axes, with one figure" {
  (spelling, roles, first_tied) = each(
    ("r3lu3df3", "Tied | Tied | Stable", 0),
    ("ru3dluf3bdfr3lbl3rd3ub3", "Stable | Tied | Tied", 1),
  )
  tab = arrive("/?tool={spelling}")
  figures = tab.texts(css(".figure"))
  expect shown(tab, ".role") == roles and figures[0] != figures[2]
  expect figures[first_tied] == figures[first_tied + 1]
  expect tab.is_visible("With a tie there's no unstable axis to watch.")
}

test "a wheel that's going end over end says so, and why it counts no flips" {
  tab = arrive()
  click_each(tab, ["Wheel", "Spin about A"])
  tab.type("Aim off by", "30")
  expect says(tab) == "Rolling over"
    and shown(tab, ".caption span") == "Its tied axes swap ends, but a tie counts no flips."
}

// The wheel's resistances are 31,868.9 and 62,494, and the wobble is 30° - atan(tan 30° / 1.961).
test "a badly thrown wheel wobbles" {
  tab = arrive()
  tab.click("Wheel")
  tab.click("Spin about C")
  tab.type("Aim off by", "30")
  wait(1s)
  expect says(tab) == "Wobbling" and shown(tab, ".wobble") == "14°"
}

test "a new throw starts the count again, and a stable axis adds nothing to it" {
  tab = arrive()
  wait(4s)
  tab.click(each("Spin about A", "Spin about C"))
  wait(8s)
  expect flip_count(tab) == "0"
}

// At 70 rpm and 2° off, a spin has 7.330 times the axis's resistance, to within 0.1%.
test "each button and key throws about the axis that it names" {
  (label, key, momentum) = each(
    ("Spin about A", "a", "18.32 g·m²/s"),
    ("Spin about B", "b", "22.98 g·m²/s"),
    ("Spin about C", "c", "41.08 g·m²/s"),
  )
  tab = arrive()
  tab.click(label)
  expect shown(tab, ".momentum") == momentum
  tab.click("H-frame")
  tab.click("T-handle")
  tab.press(key)
  expect shown(tab, ".momentum") == momentum
}

test "a slender tool that's thrown about B goes end over end, and doesn't spin about its length" {
  tab = arrive("/?tool=uuu")
  tab.click("Spin about B")
  expect says(tab) == "Spinning steadily" and shown(tab, ".wobble") == "2°"
}

test "twice the speed gives twice the flips" {
  tab = arrive()
  tab.type("Speed", "140")
  wait(interval * 2)
  expect flip_count(tab) == "4"
}

test "time can be stopped, hurried and slowed" {
  tab = arrive()
  tab.click("Pause")
  wait(5s)
  expect flip_count(tab) == "0"
  tab.click("4×")
  tab.click("Play")
  wait(interval)
  expect flip_count(tab) == "4"
  tab.click("¼×")
  wait(interval * 4)
  expect flip_count(tab) == "5"
}

test "keys pause, throw, undo and redo" {
  tab = arrive()
  tab.press("p")
  expect says(tab) == "Paused"
  tab.press("c")
  expect says(tab) == "Spinning steadily"
  tab.click("Build your own")
  tab.click("Down")
  tab.press("ctrl+z")
  expect shown(tab, ".rods") == "7 of 40 used"
  tab.press("ctrl+shift+z")
  expect shown(tab, ".rods") == "8 of 40 used"
  tab.press("b")
  expect says(tab) == "Flipping by itself"
}

test "the page waits to be started if the viewer asks for less motion" {
  tab = open_blank_tab()
  tab.set_reduced_motion(true)
  tab.visit("/")
  expect says(tab) == "Paused"
}

test "both tabs fit a phone" {
  tab = arrive()
  tab.resize(360, 740)
  tab.click(each("Spin it", "Build your own"))
  expect not tab.overflows_horizontally(css("html"))
  expect not tab.overflows_horizontally(css(".panel"))
}

fn expect_focus_below_cabin(tab: BrowserTab) {
  (cabin, focused) = (tab.bounding_box(css(".stage")), tab.bounding_box(css(":focus")))
  expect focused.y >= cabin.y + cabin.height
}

test "in a narrow window, tabbing back doesn't hide the antenna's switch behind the cabin" {
  tab = arrive()
  tab.resize(700, 600)
  tab.focus("Copy a link to this tool")
  tab.press("shift+tab")
  expect tab.is_focused("Floppy antenna")
  expect_focus_below_cabin(tab)
}

test "nor does it hide any other control, on either tab" {
  set_time_limit(120s)
  mode = each("Spin it", "Build your own")
  (width, height) = each((360, 740), (700, 600))
  tab = arrive()
  tab.resize(width, height)
  tab.click(mode)
  tab.focus("Keys")
  while not tab.is_focused(mode) {
    tab.press("shift+tab")

    // The panel itself takes the focus too, and is taller than the room that it has.
    if tab.count(css("[role=tabpanel]:focus")) == 0 { expect_focus_below_cabin(tab) }
  }
}

test "no run of clicks makes the page panic" {
  set_time_limit(120s)
  tab = arrive()
  tab.click(each("Spin it", "Build your own"))
  tab.run_random_steps(40)
}

test "a control that doesn't touch the tool leaves its momentum and its flips alone" {
  set_time_limit(120s)
  tab = arrive()
  wait(interval)
  click_each(tab, ["Pause", "¼×", "4×", "1×", "Floppy antenna", "Floppy antenna", "Play"])
  click_each(tab, ["Spin it", "Copy a link to this tool", "Keys"])
  for key in ["p", "x", "ctrl+z", "p"] { tab.press(key) }
  tab.right_click(css(".scene"))
  tab.resize(900, 700)
  tab.hide()
  tab.show()
  expect shown(tab, ".counter strong, .momentum, .energy") == "1 | 22.98 g·m²/s | 84.2 mJ"
  wait(interval)
  expect shown(tab, ".counter strong, .counter small") == "2 | 3.45 s apart"
}
