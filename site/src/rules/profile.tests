import math { pi }
import ./fixtures { Doodle, contour_of, contours_of }
import ./point { point, to_units }

// It starts at the bottom and runs counterclockwise: 200 of line, half a circle of radius 50, 200
// of line, and then 100 straight down.
const tab = "M0 100 H200 A50 50 0 0 0 200 0 H0 Z"

test "lengths add up along the outline" {
  profile = unroll(contour_of(tab))
  expect to_units(profile.length).is_near(500.0 + 50.0 * pi, 0.05)
  expect profile.stop(1) == to_length(200.0)
}

test "an arc has one over its radius for a curvature, and a line has none" {
  profile = unroll(contour_of(tab))
  expect profile.pose(to_length(50.0))
    == Pose { at: point(50.0, 100.0), heading: 0.0, bend: 0.0, turned: pi / 2.0 }

  tip = profile.pose(to_length(200.0 + 25.0 * pi))
  expect tip.at.distance(point(250.0, 50.0)) < 0.05 and tip.heading.is_near(pi / 2.0, 1e-3)
  expect tip.bend.is_near(1.0 / 50.0, 5e-4)
}

test "a closed shape turns once round, the way it's drawn" {
  for (contour, turn) in [(contour_of(tab), 2.0 * pi), (contour_of(tab).reversed(), -2.0 * pi)] {
    expect unroll(contour).pieces.sum(it => it.entry_turn + it.turn()).is_near(turn, 1e-9)
  }
}

test "the nearest place to a point is found, even in the middle of a long line" {
  expect unroll(contour_of(tab)).nearest(point(50.0, 130.0)) == to_length(50.0)
}

test "any outline unrolls to finite numbers at rising distances" (doodle: Doodle) {
  for contour in contours_of(doodle.path_data()) {
    for piece in unroll(contour).pieces {
      expect piece.samples.all(it => it.bend.is_finite() and it.turned.is_finite())
      expect every i in 1..piece.samples.size {
        piece.samples[i - 1].distance < piece.samples[i].distance
      }
    }
  }
}
