import ./fixtures { contours_of }
import ./wordmarks { Wordmark }

test "ordinary letters need no masks" {
  shapes = shapes_of(Wordmark.sondel.contours())
  expect shapes.map(it => Int(it.holes.size)) == [0, 1, 0, 1, 1, 0]
  expect shapes.all(it => it.masked.is_empty())
}

test "nor does a hole in either lobe of a figure 8, where it's turned against its own lobe" {
  eight = "M0 0 L300 200 V0 L0 200 Z M10 90 H30 V110 H10 Z M270 90 H290 V110 H270 Z"
  holes: List<Part> = [Part { index: 1, is_turned: true }, Part { index: 2, is_turned: false }]
  expect shapes_of(contours_of(eight)) == [Shape { ink: 0, holes }]
}

test "a hole that crosses itself is masked, since one of its lobes runs the wrong way" {
  expect shapes_of(contours_of("M0 0 H90 V90 H0 Z M10 10 L80 80 V10 L10 60 Z"))[0].masked == [1]
}

test "a hole in three shapes is cut from all of them" {
  bars = "M0 0 H90 V50 H0 Z M0 0 H50 V90 H0 Z M-40 0 H50 V50 H-40 Z"
  expect shapes_of(contours_of("{bars} M10 10 V40 H40 V10 Z")) == [
    Shape { ink: 0, holes: [Part { index: 3, is_turned: false }] },
    Shape { ink: 1, masked: [3] },
    Shape { ink: 2, masked: [3] },
  ]
}

test "an open contour is neither ink nor a hole, and has nothing inside it" {
  shapes = shapes_of(contours_of("M0 0 H90 V90 H0 M10 10 H80 V80 H10 Z M20 20 H70 V70"))
  expect shapes == [Shape { ink: 1 }]
}

// The O is one contour, with a slit from its edge to its counter.
test "what's in the counter of an O isn't inside the O, even if a groove runs round that counter" {
  o = "M0 0 H90 V90 H0 V0 L30 30 V60 H60 V30 H30 Z"
  shapes = shapes_of(contours_of("{o} M10 10 V80 H80 V10 Z M40 40 H50 V50 H40 Z"))
  expect shapes.map(it => it.ink) == [0]
}

test "of 500 nested squares, each second one is a hole in the one just outside it" {
  squares = List.filled_by(500, i => "M{i} {i} H{1000 - i} V{1000 - i} H{i} Z")
  expect shapes_of(contours_of(squares.join(" "))) == List.filled_by(250, i => Shape {
    ink: 2 * i,
    holes: [Part { index: 2 * i + 1, is_turned: true }],
  })
}

test "a picture of some of the contours keeps their holes and masks" {
  shape = Shape { ink: 0, holes: [Part { index: 1 }, Part { index: 2 }], masked: [1, 2, 3] }
  expect shape.cropped_to(it => it != 2)
    == Shape { ink: 0, holes: [Part { index: 1 }], masked: [1, 3] }
  expect shape.cropped_to(it => it != 0) is none
}
