import test_tabs { wait }
import ./rules/samples { heaviest }
import ./visitor { arrive, shown }

with test_tabs

// At 70 rpm and 2° off B, the handle has 7.330 · 3.1334 · 1.0004 g·m²/s.
test "untouched, the momentum and the energy hold through a flip" {
  tab = arrive()
  for _ in 0..10 {
    expect shown(tab, ".momentum, .energy") == "22.98 g·m²/s | 84.2 mJ"
    wait(400ms)
  }
}

// A bare joint's resistance is 1 g·cm², and 70 rpm is 7.330 radians a second.
test "the lightest tool's gauges don't read zero while it spins" {
  tab = arrive("/?tool=")
  expect shown(tab, ".momentum, .energy") == "7.330 g·cm²/s | 2.69 µJ"
}

// B's resistance is 1.0127 kg·m², and 150 rpm is 15.708 radians a second.
test "the heaviest tool's gauges hold still while nothing touches it" {
  set_time_limit(120s)
  tab = arrive("/?tool={heaviest}")
  tab.type("Speed", "150")
  for _ in 0..6 {
    expect shown(tab, ".momentum, .energy") == "15.91 kg·m²/s | 125 J"
    wait(200ms)
  }
}
