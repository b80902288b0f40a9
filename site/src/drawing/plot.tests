import ../rules/fixtures { contour_of }
import ../rules/profile { unroll }

// Whether a path is off the axis a quarter of the way through its points, and three quarters.
fn leaves_axis(path: Str, axis: F64) -> List<Bool> {
  points = path.split('L').list()
  [points.size / 4, points.size * 3 / 4].map(i => not points[i].ends_with(" {axis.to_fixed(2)}"))
}

test "of an S-bend, each half is shaded on its own side" {
  profile = unroll(contour_of("M0 0 a50 50 0 0 0 50 -50 a50 50 0 0 1 50 -50"))
  plot = plot_of(profile)
  expect plot.y(0.02) < plot.y(0.0) < plot.y(-0.02)
  expect leaves_axis(plot.trace(profile).left, plot.y(0.0)) == [true, false]
  expect leaves_axis(plot.trace(profile).right, plot.y(0.0)) == [false, true]
}
