import ./presets { Preset }
import ./samples { Addition, NearTie, axes_of, degrees_off, lump, spelled }

const handle = axes_of(Preset.handle.build())

fn said(axes: Axes, tilt: Int, bearing: Int, rpm: Rpm = 70) -> Text {
  Outlook.of(axes, MapSpot { tilt, bearing }, rpm).sentence(false)
}

// Makes the throw, and returns the times of its flips. All the while, the spin has to keep to the
// marked path, and to the side of the axis that it's said to circle.
fn fly(axes: Axes, spot: MapSpot, rpm: Rpm, seconds: F64, around: Rank? = none) -> List<F64> {
  var motion = throws.from_spot(axes, spot, rpm), times = List<F64>()
  path = loops.path_from(axes, spot)
  steps = (seconds * 480.0).to_int_clamped()
  for step in 0..steps {
    motion.step()
    if motion.flips.count > times.size { times.push(motion.seconds) }
    if step % (steps / 100 + 1) != 0 { continue }
    spin = motion.own_spin().normalize_or_zero()
    expect degrees_off(path, spin) < 1.0
    if around is some(rank) {
      expect spin.dot(axes.direction(rank)) * spot.part_along(rank) > 0.0
    }
  }

  times
}

// A near tie can take days to flip, so no flight is watched for longer than `patience`.
fn expect_borne_out(axes: Axes, spot: MapSpot, rpm: Rpm, patience: F64 = 60.0) {
  match Outlook.of(axes, spot, rpm) {
    :flips(around, seconds) => {
      watched = min(3.6 * seconds, patience)
      times = fly(axes, spot, rpm, watched, around: around)
      expect F64(times.size) >= (watched / seconds - 1.5).floor()
      for i in 1..times.size {
        expect (times[i] - times[i - 1]).is_near(seconds.round_to(2), max(0.01 * seconds, 0.01))
      }
    }
    :never_flips(around) => {
      momentum = throws.from_spot(axes, spot, rpm).momentum.length()
      watched = min(3.6 * loop_from(axes, spot).swing_seconds(momentum), patience)
      expect fly(axes, spot, rpm, watched, around: around).is_empty()
    }
    :tied => { expect fly(axes, spot, rpm, 5.0).is_empty() }
    :too_close => {}
  }
}

test "the T-handle has these outlooks at 70 rpm, and a throw bears each out" {
  (tilt, bearing, words) = each(
    (10, 90, "Circles C, and flips every 1.63 s"),
    (10, 0, "Circles A, and flips every 2.57 s"),
    (60, 0, "Circles A, and never flips"),
    (25, 90, "Circles C, and flips every 0.92 s"),
    (35, 90, "Circles C, and never flips"),
    (90, 16, "Circles A, and flips every 1.78 s"),
    (90, 21, "Circles C, and flips every 1.70 s"),
    (170, 270, "Circles C, and flips every 1.63 s"),
    (90, 0, "Circles A, and never flips"),
  )
  expect said(handle, tilt, bearing) == words
  expect_borne_out(handle, MapSpot { tilt, bearing }, 70)
}

test "flips are counted on time, and B's first lining up from sideways isn't one" {
  (tilt, bearing, expected) = each((10, 90, [1.16, 2.79, 4.42][..]), (90, 21, [2.05, 3.75][..]))
  times = fly(handle, MapSpot { tilt, bearing }, 70, 5.0)
  expect times.size == expected.size
  for i, time in times { expect time.is_near(expected[i], 0.01) }
}

test "a tool that only nearly ties flips, slowly" {
  axes = axes_of(spelled("b3r3d"))
  expect said(axes, 10, 80) == "Circles A, and flips every 14.09 s"
  expect said(axes, 10, 90) == "Circles C, and flips every 26.31 s"
  expect_borne_out(axes, MapSpot { tilt: 10, bearing: each(80, 90) }, 70, patience: 100.0)
}

test "every spot of a tool with a tie says so, and keeps to its path" (spot: MapSpot, rpm: Rpm) {
  for preset in [Preset.wheel, Preset.satellite, Preset.jack] {
    axes = axes_of(preset.build())
    expect said(axes, spot.tilt, spot.bearing) == "Counts no flips, since it has a tie"
    expect_borne_out(axes, spot, rpm)
  }
}

test "the antenna is mentioned only where it would change the answer" {
  expect Outlook.flips(:most, 1.626).sentence(true)
    == "Without the antenna: Circles C, and flips every 1.63 s"
  expect Outlook.never_flips(:least).sentence(true)
    == "Without the antenna: Circles A, and never flips"
  expect Outlook.tied.sentence(true) == "Counts no flips, since it has a tie"
  expect Outlook.too_close.sentence(true) == "Too close to call"
}

test "what the map says is what happens, for any throw of any tool" (
  additions: List<Addition>,
  near_tie: NearTie,
  spot: MapSpot,
  rpm: Rpm,
) {
  set_time_limit(120s)
  expect_borne_out(axes_of(lump(additions)), spot, rpm)
  expect_borne_out(near_tie.axes(), spot, rpm)
}

// The steps matter most at the top speed, and on the last spots before a border.
test "so it is beside every border that a circle of one tilt crosses" (
  additions: List<Addition>,
  near_tie: NearTie,
  start: MapSpot,
) {
  set_time_limit(120s)
  for axes in [axes_of(lump(additions)), near_tie.axes()] {
    if not axes.resistances.has_unstable_axis() { continue }
    for bearing in 0..=90 {
      spot = MapSpot { ..start, bearing }
      if is_beside_a_border(axes, spot) { expect_borne_out(axes, spot, 150, patience: 20.0) }
    }
  }
}

// This finds a spot's region as the textbook does, from its energy, and shares no code with the
// map.
fn textbook_region(axes: Axes, tilt: Int, bearing: Int) -> (Bool, Bool) {
  (i1, i2, i3) = (axes.resistances.least, axes.resistances.middle, axes.resistances.most)
  (down, round) = (F64(tilt).to_radians(), F64(bearing).to_radians())
  (w1, w2, w3) = (down.sin() * round.cos(), down.cos(), down.sin() * round.sin())
  e2 = i1 * w1 * w1 + i2 * w2 * w2 + i3 * w3 * w3
  m2 = (i1 * w1).pow(2.0) + (i2 * w2).pow(2.0) + (i3 * w3).pow(2.0)
  outer = if m2 > e2 * i2 { i3 } else { i1 }
  (outer == i3, (i2 * (e2 * outer - m2) / (outer - i2) / m2).abs().sqrt() > 0.7071)
}

test "few spots are too close to call, and each is within a degree of a border" {
  set_time_limit(120s)
  axes = axes_of(spelled(each(Preset.handle.spelling, Preset.crank.spelling, "b3r3d", "uuuuur")))
  var uncalled = 0
  for tilt in 1..=179 {
    for bearing in 0..=359 {
      if Outlook.of(axes, MapSpot { tilt, bearing }, 150) is not :too_close { continue }
      uncalled += 1
      expect [(1, 0), (-1, 0), (0, 1), (0, -1)].any(((down, round)) => {
        textbook_region(axes, tilt + down, bearing + round) != textbook_region(axes, tilt, bearing)
      })
    }
  }

  expect 0 < uncalled < 179 * 360 / 50
}

// Otherwise the outlook would have to call a throw that the steps could decide.
test "a delicate spot always has a border beside it" (
  additions: List<Addition>,
  near_tie: NearTie,
  start: MapSpot,
) {
  set_time_limit(120s)
  for axes in [axes_of(lump(additions)), near_tie.axes()] {
    if not axes.resistances.has_unstable_axis() { continue }
    for degrees in 0..=90 {
      for spot in [MapSpot { ..start, bearing: degrees }, MapSpot { ..start, tilt: degrees + 1 }] {
        if is_delicate(axes, spot) { expect is_beside_a_border(axes, spot) }
      }
    }
  }
}
