import ./scanner { Problem }

fn curves_of(text: Str) -> List<Curve> { read_path_data(text).flat_map(it => it) }

fn ends_of(text: Str) -> List<Text> { curves_of(text).map(it => it.end.rounded().written()) }

test "relative and absolute commands reach the same points" {
  ends: List<Text> = ["30 10", "30 40", "5 45", "10 10"]
  expect ends_of("M10 10 H30 V40 L5 45 Z") == ends
  expect ends_of("m10,10h20v30l-25,5z") == ends
  expect ends_of("m10 10 20 0 0 30-25 5z") == ends
}

test "numbers may be run together, or have exponents" {
  expect ends_of("M0 0L1.5.5-2-3+1e2 2.5E-1 4. 5") == ["1.5 0.5", "-2 -3", "100 0.25", "4 5"]
}

test "after Z, drawing goes on from the start of that subpath" {
  expect read_path_data("M5 5h9v9zl1 1M0 0").map(it => it.size) == [3, 1]
  expect ends_of("M5 5h9v9zm1 1h2").last() == "8 6"
}

test "S and T mirror the last handle, but only after a curve of their own kind" {
  expect curves_of("M0 0C0 5 6 10 10 10s10 5 10 10")[1].start_handle == point(14.0, 10.0)
  expect curves_of("M0 0Q6 10 10 10S20 15 20 20")[1].start_handle == point(10.0, 10.0)
  expect curves_of("M0 0Q0 9 9 9t9 9")[1].start_handle == point(15.0, 9.0)
  expect curves_of("M0 0Q0 9 9 9h3T21 18")[2].is_straight()
}

test "an arc's flags choose among the four ways round" {
  expect ends_of("M10 0A10 10 0 0 1 0 10") == ["0 10"]
  expect ends_of("M10 0A10 10 0 1 0 0 10") == ["0 -10", "-10 0", "0 10"]
  expect ends_of("M10 0a10 10 0 11-10 10") == ["20 10", "10 20", "0 10"]
  expect curves_of("M10 0A10 10 0 0 1 0 10")[0].at(0.5).length().is_near(10.0, 1e-9)
  expect curves_of("M10 0A10 10 0 0 0 0 10")[0].at(0.5).length().is_near(4.142, 1e-3)
}

test "an arc may be tilted, too small for its ends, or flat" {
  expect ends_of("M0 0A20 10 90 0 1 0 40") == ["10 20", "0 40"]
  expect ends_of("M0 0A1 1 0 0 1 20 0") == ["10 -10", "20 0"]
  expect curves_of("M0 0A0 5 0 0 1 20 0")[0].is_straight()
}

test "a mistake is reported where it is" {
  expect read_path_data("L 1 1") fails Problem { at: some(0), .. }
  expect read_path_data("M0 0 C1 1 2 2 Z") fails Problem { at: some(14), .. }
  expect read_path_data("M0 0 X1 1") fails Problem { at: some(5), .. }
  expect read_path_data("M0 0 h1 Z 4") fails Problem { at: some(10), .. }
  expect read_path_data("M0 0 h-é") fails Problem { at: some(6), .. }
  expect read_path_data("M0 0 h1e9") fails Problem { at: some(6), .. }
  expect read_path_data("M0 0 a1 1 0 2 0 1 1") fails Problem { at: some(12), .. }
}
