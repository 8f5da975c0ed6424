import ./geometry { degrees_between }
import ./presets { Preset }
import ./samples { Addition, NearTie, axes_of, degrees_off, lump }

// Twice the energy over the momentum squared, which is the same all along a path.
fn ease_of(axes: Axes, spin: Vector) -> F64 {
  momentum = axes.momentum_for(spin)
  spin.dot(momentum) / momentum.length_squared()
}

fn expect_closed_path_through(axes: Axes, spot: MapSpot) {
  (path, start) = (path_from(axes, spot), spot.direction(axes))
  expect degrees_off(path, start) < 0.33 and degrees_between(path[0], path[path.size - 1]) < 1e-6
  for spin in path {
    expect (ease_of(axes, spin) / ease_of(axes, start)).is_near(1.0, 1e-6)
  }
}

test "a spot's path is closed, goes through it and keeps its energy" (
  additions: List<Addition>,
  near_tie: NearTie,
  spot: MapSpot,
) {
  expect_closed_path_through(axes_of(lump(additions)), spot)
  expect_closed_path_through(near_tie.axes(), spot)
}

test "a spin at the very end of an axis stays there" {
  (axes, spot) =
    (axes_of(each(Preset.all).build()), MapSpot { tilt: 90, bearing: each(0, 90, 180, 270) })
  expect path_from(axes, spot).all(spin => (spin - spot.direction(axes)).length() < 1e-6)
}

test "so does one between tied axes" {
  (preset, bearing) = each(
    (Preset.wheel, 0),
    (Preset.wheel, 180),
    (Preset.satellite, 90),
    (Preset.satellite, 270),
    (Preset.jack, 33),
  )
  expect path_from(axes_of(preset.build()), MapSpot { tilt: 10, bearing }).size == 1
}
