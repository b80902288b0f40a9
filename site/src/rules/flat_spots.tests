import ./fixtures { Doodle, contour_of, contours_of }
import ./profile { unroll }

fn spots(path_data: Str) -> List<Text> {
  found = find_flat_spots(unroll(contour_of(path_data)), Tolerances {})
  found.map(it => "{to_units(it.from).to_fixed(0)} to {to_units(it.to).to_fixed(0)}")
}

test "a short line between two arcs is a flat spot" {
  expect spots("M0 100 a100 100 0 0 1 100 -100 h30 a100 100 0 0 1 100 100") == ["157 to 187"]
}

test "so is a slack curve" {
  expect spots("M0 100 a100 100 0 0 1 100 -100 c10 0 20 0 30 1 c50 5 95 45 95 100").size == 1
}

test "one that spans the start of a closed shape is found once" {
  expect spots("M0 0 h10 a100 100 0 0 1 100 100 a110 110 0 0 1 -220 0 a100 100 0 0 1 100 -100 z")
    == ["670 to 10"]
}

test "the side of a box, an S-bend and a line beside a corner aren't flat spots" {
  expect spots("M0 100 a100 100 0 0 1 100 -100 h100 a100 100 0 0 1 100 100").is_empty()
  expect spots("M0 100 a100 100 0 0 1 100 -100 h30 a100 100 0 0 0 100 -100").is_empty()
  expect spots("M0 100 a100 100 0 0 1 100 -100 h30 a100 100 0 0 1 -100 100").is_empty()
}

test "nor is a short line between a bowl and a small rounded corner" {
  expect spots("M0 100 a100 100 0 0 1 100 -100 h30 a10 10 0 0 1 10 10").is_empty()
}

test "no ellipse has a flat spot" {
  width = each(10..60) * 10
  expect spots("M0 0 a{width} 100 0 0 1 0 200 a{width} 100 0 0 1 0 -200").is_empty()
}

test "a flat spot is always somewhere on the outline" (doodle: Doodle) {
  for contour in contours_of(doodle.path_data()) {
    profile = unroll(contour)
    for spot in find_flat_spots(profile, Tolerances {}) {
      expect profile.ruler().has(spot.from) and profile.ruler().has(spot.to)
    }
  }
}
