import test_tabs { BrowserTab, css, wait }
import ./visitor {
  arrive, click_each, fields, flip_count, interval, is_in_view, says, shown, type_spot,
}

with test_tabs

test "a throw from the first spot flips as its outlook says, and Speed throws it again" {
  set_time_limit(120s)
  tab = arrive()
  expect fields(tab) == "10, 90" and shown(tab, ".outlook") == "Circles C, and flips every 1.63 s"
  click_each(tab, ["Pause", "Throw from here"])
  expect shown(tab, ".momentum, .energy") == "23.72 g·m²/s | 86.2 mJ"
  for flips in 0..=3 {
    expect flip_count(tab) == "{flips}"
    wait(1600ms)
  }

  expect shown(tab, ".counter small") == "1.63 s apart"
  tab.type("Tilt", "35")
  tab.type("Speed", "140")
  expect shown(tab, ".counter strong, .momentum") == "0 | 47.44 g·m²/s"
  wait(2s)
  expect shown(tab, ".counter small, .outlook") == "0.82 s apart | Circles C, and never flips"
  tab.click("Spin about B")
  tab.type("Speed", "70")
  expect shown(tab, ".momentum") == "22.98 g·m²/s"
}

test "Aim off by plays no part in a throw from a spot" {
  tab = arrive()
  tab.type("Aim off by", "30")
  tab.click("Throw from here")
  expect shown(tab, ".momentum, .energy") == "23.72 g·m²/s | 86.2 mJ"
}

fn speed_after(tab: BrowserTab, step: fn()) -> Text {
  click_each(tab, ["T-handle", "Throw from here"])
  step()
  tab.type("Speed", "140")
  momentum = shown(tab, ".momentum")
  tab.type("Speed", "70")
  momentum
}

test "Speed forgets the flight's spot once the tool is touched, and only then" {
  set_time_limit(120s)
  tab = arrive()
  for labels in [
    ["Pause", "4×"],
    ["Floppy antenna", "Floppy antenna"],
    ["Spin it", css(".scene")],
  ] {
    expect speed_after(tab, () => click_each(tab, labels)) == "47.44 g·m²/s"
  }

  for labels in [["Wheel", "T-handle"], ["Build your own", "Spin it"]] {
    expect speed_after(tab, () => click_each(tab, labels)) == "45.96 g·m²/s"
  }

  for key in ["b", "j", "shift+j"] {
    expect speed_after(tab, () => tab.press(key)) == "45.96 g·m²/s"
  }

  expect speed_after(tab, () => tab.drag(css(".scene"), css(".chart"))) == "45.96 g·m²/s"
  expect speed_after(tab, () => tab.type("Aim off by", "1")) == "45.94 g·m²/s"
}

test "the outlook follows the fields, the speed and the tool, and the spot keeps its figures" {
  set_time_limit(120s)
  tab = arrive()
  type_spot(tab, 90, 16)
  expect shown(tab, ".outlook") == "Circles A, and flips every 1.78 s"
  tab.type("Speed", "140")
  expect shown(tab, ".outlook") == "Circles A, and flips every 0.89 s"
  for name in ["Wheel", "Satellite", "Jack"] {
    tab.click(name)
    expect shown(tab, ".outlook") == "Counts no flips, since it has a tie"
  }

  click_each(tab, ["Build your own", "50 g", "Spin it"])
  expect fields(tab) == "90, 16"
}

test "a spot that's too close to call is on the brink, and the antenna doesn't change its outlook" {
  set_time_limit(120s)
  tab = arrive()
  type_spot(tab, 30, 78)
  expect shown(tab, ".outlook") == "Too close to call"
  tab.click("Throw from here")
  expect says(tab) == "On the brink of flipping"
  tab.click("Floppy antenna")
  expect shown(tab, ".outlook") == "Too close to call"
  tab.type("Bearing", "70")
  expect shown(tab, ".outlook") == "Without the antenna: Circles C, and flips every 0.85 s"
}

test "the fields refuse all but whole degrees in their range, and typing leaves the flight alone" {
  set_time_limit(120s)
  tab = arrive()
  wait(interval)
  tab.click("Pause")
  type_spot(tab, 25, 90)
  for (field, text) in [
    ("Tilt", "0"), ("Tilt", "180"), ("Tilt", "2.5"), ("Tilt", ""), ("Tilt", "abc"),
    ("Bearing", "360"), ("Bearing", "-1"), ("Bearing", ""),
  ] {
    tab.type(field, text)
    expect shown(tab, ".outlook") == "Circles C, and flips every 0.92 s"
    expect tab.count(css(".map input:invalid")) == 1
    tab.press("enter")
    tab.focus("Throw from here")
    expect fields(tab) == "25, 90"

    // A number field takes no letters, and one that's left empty goes back without a word.
    if text == "" or text == "abc" { continue }
    expect tab.screen().contains("{field}: ")
    tab.click("Dismiss")
  }

  expect says(tab) == "Paused" and shown(tab, ".counter strong, .momentum") == "1 | 22.98 g·m²/s"
}

test "with the antenna on, a perfect spin about A settles by the time that's given" {
  set_time_limit(120s)
  tab = arrive()
  tab.click("Floppy antenna")
  type_spot(tab, 90, 0)
  expect shown(tab, ".outlook") == "Without the antenna: Circles A, and never flips"
  tab.click("Throw from here")
  expect shown(tab, ".forecast, .momentum")
    == "Heading for a flat twirl at 31 rpm. That takes 58 seconds at most. | 18.31 g·m²/s"
  tab.click("4×")
  wait(58s / 4)
  expect says(tab) == "Settled" and shown(tab, ".momentum, .energy") == "18.31 g·m²/s | 29.9 mJ"
}

test "on a phone, a throw brings the cabin and its count into view" {
  set_time_limit(120s)
  (width, height) = each((360, 740), (320, 568), (740, 360))
  tab = arrive()
  tab.resize(width, height)
  tab.focus("Throw from here")
  expect is_in_view(tab, ".stage", width, height) == (height == 740)
  tab.click("Throw from here")
  wait(1s)
  expect is_in_view(tab, ".stage", width, height) and is_in_view(tab, ".counter", width, height)
}

test "a field can be emptied and retyped in flight, and a click on the map replaces what's refused" {
  set_time_limit(120s)
  tab = arrive()
  tab.type("Tilt", "")
  wait(1s)
  for key in ["2", "4", "up"] { tab.press(key) }
  expect fields(tab) == "25, 90" and shown(tab, ".outlook") == "Circles C, and flips every 0.92 s"

  // The middle of the ball is 36.7° from B.
  tab.type("Tilt", "180")
  tab.click(css(".still"))
  expect fields(tab) == "37, 51"
}
