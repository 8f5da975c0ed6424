import test_tabs { css, wait }
import ./visitor { arrive, click_each, flip_count, interval, says, shown }

with test_tabs

// A flat spin with 22.98 g·m²/s about 5.6059 g·m² has 22.98² / (2 · 5.6059) mJ.
test "the antenna drains the energy but not the momentum, until the twirl is flat" {
  set_time_limit(120s)
  tab = arrive()
  tab.click("Floppy antenna")
  tab.click("4×")
  wait(2s)
  expect says(tab) == "Losing energy"
  expect tab.count(css(".forecast")) == 1
  wait(15s)
  expect says(tab) == "Settled" and tab.count(css(".forecast")) == 0
  expect shown(tab, ".gauges dd") == "22.98 g·m²/s | 47.1 mJ | 0°"
  flips = flip_count(tab)
  wait(3s)
  expect flip_count(tab) == flips
}

test "the antenna goes on and off in flight, and drains only while it's on" {
  tab = arrive()
  wait(interval)
  tab.click("Floppy antenna")
  expect flip_count(tab) == "1"
  wait(5s)
  tab.click("Floppy antenna")
  energy = shown(tab, ".energy")
  wait(5s)
  expect energy != "84.2 mJ" and shown(tab, ".energy") == energy
}

test "the antenna stays on for the next throw" {
  tab = arrive()
  tab.click("Floppy antenna")
  tab.click("Satellite")
  tab.click("Spin about A")
  expect tab.is_checked("Floppy antenna") and says(tab) == "Losing energy"
}

test "while it's losing energy, the page gives the final twirl and the longest wait, at any pace" {
  set_time_limit(120s)
  (address, axis, speed, twirl, longest) = each(
    ("/", "B", "70", "39", "46 seconds"),
    ("/?tool=1ld2urruf3", "A", "70", "4.7", "7 minutes"),
    ("/?tool=uuu", "A", "70", "0.29", "105 minutes"),
    ("/?tool=uuu", "A", "10", "0.041", "13 hours"),
  )
  tab = arrive(address)
  tab.type("Speed", speed)
  expect tab.count(css(".forecast")) == 0
  click_each(tab, ["Floppy antenna", "Spin about {axis}"])
  for pace in ["¼×", "1×", "4×"] {
    tab.click(pace)
    wait(1s)
    expect says(tab) == "Losing energy"
      and shown(tab, ".forecast")
        == "Heading for a flat twirl at {twirl} rpm. That takes {longest} at most."
  }
}

test "at 1×, the T-handle has settled by the time that's given" {
  set_time_limit(120s)
  tab = arrive()
  tab.click("Floppy antenna")
  expect shown(tab, ".forecast").ends_with("46 seconds at most.")
  wait(46s)
  expect says(tab) == "Settled"
}

test "on a phone, the forecast is all in the cabin, and clear of its buttons and its count" {
  set_time_limit(120s)
  (width, height) = each((320, 568), (360, 740), (740, 360))
  tab = arrive("/?tool=uuu")
  click_each(tab, ["Floppy antenna", "Spin about A"])
  tab.resize(width, height)
  (words, cabin) = (tab.bounding_box(css(".forecast")), tab.bounding_box(css(".stage")))
  expect words.y >= cabin.y and words.y + words.height <= cabin.y + cabin.height
  expect not tab.overflows_horizontally(css(".caption, .stage"))
  for other in tab.bounding_boxes(css(".playback, .counter, hgroup")) {
    expect not words.overlaps(other)
  }
}
