import ./presets { Preset }
import ./ranking { Role }
import ./samples { Addition, axes_of, heaviest, lump, momentum_of_parts, spelled }
import ./tool { Tool }

fn roles(spelling: Str) -> List<Role> {
  Rank.all.map(rank => axes_of(spelled(spelling)).resistances.role(rank))
}

test "the T-handle has the resistances that were worked out by hand" {
  // Each arm has 10·3² + 5·6² + 10·9² + 100·12² = 15,480 about the first joint.
  // The stem has 36,450, and its 2,160 g·cm moves the center of the whole 395 g. The last two terms
  // are the bolts' and the rods' own resistances.
  shift = 2160.0 * 2160.0 / 395.0
  found = axes_of(Preset.handle.build())
  expect found.resistances.least.is_near(36450.0 - shift + 251.0 + 94.0, 1e-6)
  expect found.resistances.middle.is_near(30960.0 + 251.0 + 123.0, 1e-6)
  expect found.resistances.most.is_near(67410.0 - shift + 251.0 + 210.0, 1e-6)
  expect found.middle == vector(0.0, 1.0, 0.0)
}

expect roles(Preset.crank.spelling) == [:stable, :unstable, :stable]
expect roles(Preset.wheel.spelling) == [:tied, :tied, :stable]
expect roles(Preset.satellite.spelling) == [:stable, :tied, :tied]
expect roles(Preset.jack.spelling) == [:tied, :tied, :tied]
expect roles("") == [:tied, :tied, :tied]

// A tripod's tie lies across the grid, where floats alone would miss it.
expect roles("r3lu3df3") == [:tied, :tied, :stable]
expect roles("ru3dluf3bdfr3lbl3rd3ub3") == [:stable, :tied, :tied]

test "the heaviest and widest tools don't overflow" {
  expect roles(heaviest) == [:stable, :unstable, :stable]
}

fn expect_true_axes(built: Tool) {
  found = axes_of(built)
  expect found.least.dot(found.middle).abs() < 1e-12
  expect found.least.cross(found.middle).dot(found.most).is_near(1.0, 1e-12)
  for rank in Rank.all {
    axis = found.direction(rank)
    error = momentum_of_parts(built, axis) - axis.scale(found.resistances.about(rank))
    expect axis.length().is_near(1.0, 1e-12)
    expect error.length() < 1e-12 * found.resistances.most
  }
}

test "a spin about a natural axis has its momentum along that axis" (additions: List<Addition>) {
  expect_true_axes(lump(additions))
}

// Generated tools seldom tie, but small ones often do, and in every direction.
test "hundreds of small tools have true axes" {
  set_time_limit(120s)
  steps = ["l", "r", "u", "d", "f", "b"].flat_map(way => ["{way}", "{way}3"])
  for second in steps {
    for third in steps {
      for start in ["r", "r3", "3r", "3r3", "u3dr3", "u3df3br3"] {
        expect_true_axes(spelled("{start}{second}{third}"))
      }
    }
  }
}
