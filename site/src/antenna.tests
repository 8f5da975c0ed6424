import test_tabs { wait }
import ./visitor { arrive, flip_count, interval, shown }

with test_tabs

// A flat spin with 22.98 g·m²/s about 5.6059 g·m² has 22.98² / (2 · 5.6059) mJ.
test "the antenna drains the energy but not the momentum, until the twirl is flat" {
  set_time_limit(120s)
  tab = arrive()
  tab.click("Floppy antenna")
  tab.click("4×")
  wait(2s)
  expect shown(tab, ".caption strong") == "Losing energy"
  wait(15s)
  expect shown(tab, ".caption strong") == "Settled"
  expect shown(tab, ".gauges dd") == "22.98 g·m²/s | 47.1 mJ | 0°"
  flips = flip_count(tab)
  wait(3s)
  expect flip_count(tab) == flips
}

test "the antenna goes on and off in flight, and drains only while it's on" {
  tab = arrive()
  wait(interval)
  tab.click("Floppy antenna")
  expect flip_count(tab) == "1"
  wait(5s)
  tab.click("Floppy antenna")
  energy = shown(tab, ".energy")
  wait(5s)
  expect energy != "84.2 mJ" and shown(tab, ".energy") == energy
}

test "the antenna stays on for the next throw" {
  tab = arrive()
  tab.click("Floppy antenna")
  tab.click("Satellite")
  tab.click("Spin about A")
  expect tab.is_checked("Floppy antenna") and shown(tab, ".caption strong") == "Losing energy"
}
