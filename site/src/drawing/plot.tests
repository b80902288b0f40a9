import ../rules/fixtures { contour_of }
import ../rules/profile { unroll }

// Whether a path is off the axis a quarter of the way through its points, and three quarters.
fn leaves_axis(path: Str, axis: F64) -> List<Bool> {
  points = path.split('L').list()
  [points.size / 4, points.size * 3 / 4].map(i => not points[i].ends_with(" {axis.to_fixed(2)}"))
}

test "of an S-bend, each half is shaded on its own side" {
  profile = unroll(contour_of("M0 0 a50 50 0 0 0 50 -50 a50 50 0 0 1 50 -50"))
  plot = plot_of(profile)
  expect plot.y(0.02) < plot.y(0.0) < plot.y(-0.02)
  expect leaves_axis(plot.trace(profile).left, plot.y(0.0)) == [true, false]
  expect leaves_axis(plot.trace(profile).right, plot.y(0.0)) == [false, true]
}

test "marks that are 5 mm apart have labels that are" {
  plot = plot_of(unroll(contour_of("M0 0 H50 V50 H0 Z")), 0.6, 64.0)
  expect plot.distance_ticks(Wall { millimeters_per_unit: 10.0 }).map(it => it.label)[..4]
    == ["1.2 m", "1.205 m", "1.21 m", "1.215 m"]
}

fn millimeters_in(label: Str) -> F64 {
  (figure, unit) = label.cut(' ')
  (figure.to_float() else panic("no figure")) * (if unit == "m" { 1000.0 } else { 1.0 })
}

test "every label on either axis is at just the size that it gives" (start: u8) {
  contour = contour_of(each("M0 0 h50 a9 9 0 0 1 9 9 v50 Z", "M0 0" + "L9e6 9e6 L0 1".repeat(60)))
  zoom = each(1.0, 8.0, 64.0)
  plot = plot_of(unroll(contour), F64(start) / 255.0 * (1.0 - 1.0 / zoom), zoom)
  wall = Wall { millimeters_per_unit: each(0.001, 0.07, 10.0, 900.0) }
  ticks = plot.distance_ticks(wall)
  expect ticks.size >= 3
  for tick in ticks {
    units = millimeters_in(tick.label) / wall.millimeters_per_unit
    expect tick.position.is_near(plot.x((units * 1e6).round().to_int_clamped()), 0.01)
  }

  for tick in plot.radius_ticks(wall) {
    bend = wall.millimeters_per_unit / millimeters_in(tick.label)
    expect [bend, -bend].any(it => tick.position.is_near(plot.y(it), 0.01))
  }
}
