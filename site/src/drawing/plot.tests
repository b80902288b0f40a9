import ../rules/fixtures { contour_of }
import ../rules/profile { unroll }

// Whether a path is off the axis a quarter of the way through its points, and three quarters.
fn leaves_axis(path: Str, axis: F64) -> List<Bool> {
  points = path.split('L').list()
  [points.size / 4, points.size * 3 / 4].map(i => not points[i].ends_with(" {axis.to_fixed(2)}"))
}

test "of an S-bend, each half is shaded on its own side" {
  profile = unroll(contour_of("M0 0 a50 50 0 0 0 50 -50 a50 50 0 0 1 50 -50"))
  plot = plot_of(profile)
  expect plot.y(0.02) < plot.y(0.0) < plot.y(-0.02)
  expect leaves_axis(plot.trace(profile).left, plot.y(0.0)) == [true, false]
  expect leaves_axis(plot.trace(profile).right, plot.y(0.0)) == [false, true]
}

test "marks that are 5 mm apart have labels that are" {
  plot = plot_of(unroll(contour_of("M0 0 H50 V50 H0 Z")), 0.6, 64.0)
  expect plot.distance_ticks(Wall { millimeters_per_unit: 10.0 }).map(it => it.label)[..4]
    == ["1.2 m", "1.205 m", "1.21 m", "1.215 m"]
}
