import ./geometry { degrees_between }
import ./presets { Preset }
import ./samples { NearTie, axes_of, degrees_off, spelled }

// How many loops stay on the side of each end: A's solid one, its hollow one, and then C's two.
fn loops_around_ends(axes: Axes) -> List<Int> {
  paths = Atlas.of(axes).loops.map(each_loop => each_loop.points())
  [axes.least, -axes.least, axes.most, -axes.most].map(end => {
    paths.count(path => path.all(spin => spin.dot(end) > 0.0))
  })
}

test "a tool with no tie has loops, dividing lines and shading, however nearly it ties" (
  near_tie: NearTie,
) {
  for axes in [
    near_tie.axes(),
    axes_of(spelled("b3r3d")),
    axes_of(Preset.handle.build()),
  ] {
    atlas = Atlas.of(axes)
    expect loops_around_ends(axes) == [4, 4, 4, 4]
    expect atlas.dividers.size == 2 and atlas.shading_edges.size == 4
    for divider in atlas.dividers {
      expect [axes.middle, -axes.middle].all(end => degrees_off(divider.points(), end) < 0.01)
    }
  }
}

test "a two-way tie has only circles about the untied axis, and a three-way tie has no paths" {
  (preset, counts) = each(
    (Preset.wheel, [0, 0, 4, 4]),
    (Preset.satellite, [4, 4, 0, 0]),
    (Preset.jack, [0, 0, 0, 0]),
  )
  axes = axes_of(preset.build())
  atlas = Atlas.of(axes)
  expect loops_around_ends(axes) == counts and atlas.loops.size == counts.sum()
  expect atlas.dividers.is_empty() and atlas.shading_edges.is_empty()
  for circle in atlas.loops {
    radii = circle.points().map(spin => degrees_between(spin, axes.direction(circle.around)))
    expect radii.all(radius => radius.is_near(radii[0], 1e-6))
  }
}

test "the T-handle's dividing lines cross tilt 90 at bearing 18.7, and at its mirror images" {
  axes = axes_of(Preset.handle.build())
  angle = each(18.7, 161.3, 198.7, 341.3).to_radians()
  crossing = axes.least.scale(angle.cos()) + axes.most.scale(angle.sin())
  expect Atlas.of(axes).dividers.count(divider => degrees_off(divider.points(), crossing) < 0.05)
    == 1
}
