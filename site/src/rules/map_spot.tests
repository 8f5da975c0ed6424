import ./presets { Preset }
import ./samples { Addition, axes_of, lump }

const crank = axes_of(Preset.crank.build())

test "tilt is from B's solid end, and bearing is 0 toward A's and 90 toward C's" {
  (tilt, bearing, toward, degrees) = each(
    (90, 0, crank.least, 0.0),
    (90, 90, crank.most, 0.0),
    (90, 180, -crank.least, 0.0),
    (90, 270, -crank.most, 0.0),
    (90, 20, crank.most, 70.0),
    (10, 123, crank.middle, 10.0),
    (179, 0, crank.least, 89.0),
  )
  expect degrees_between(MapSpot { tilt, bearing }.direction(crank), toward).is_near(degrees, 1e-9)
}

test "a spot is the nearest one to its own direction" (additions: List<Addition>, spot: MapSpot) {
  axes = axes_of(lump(additions))
  expect MapSpot.nearest(axes, spot.direction(axes)) == spot
}

test "a direction is rounded to fit the fields" {
  expect MapSpot.nearest(crank, crank.middle).tilt == 1
  expect MapSpot.nearest(crank, -crank.middle).tilt == 179

  // These are 0.3° and 0.6° short of a full circle.
  expect MapSpot.nearest(crank, crank.least - crank.most.scale(0.005)).bearing == 0
  expect MapSpot.nearest(crank, crank.least - crank.most.scale(0.01)).bearing == 359
}
