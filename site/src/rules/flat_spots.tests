import ./fixtures { Doodle, Move, contour_of, contours_of, driven, sharp_in }
import ./profile { unroll }

fn spots(path_data: Str) -> List<Text> {
  contour = contour_of(path_data)
  found = find_flat_spots(unroll(contour), sharp_in(contour))
  found.map(it => "{to_units(it.from).to_fixed(0)} to {to_units(it.to).to_fixed(0)}")
}

test "a short line between two arcs is a flat spot" {
  expect spots("M0 100 a100 100 0 0 1 100 -100 h30 a100 100 0 0 1 100 100") == ["157 to 187"]
}

test "so is a slack curve" {
  expect spots("M0 100 a100 100 0 0 1 100 -100 c10 0 20 0 30 1 c50 5 95 45 95 100").size == 1
}

test "one that spans the start of a closed shape is found once" {
  expect spots("M0 0 h10 a100 100 0 0 1 100 100 a110 110 0 0 1 -220 0 a100 100 0 0 1 100 -100 z")
    == ["670 to 10"]
}

test "the side of a box, an S-bend and a line beside a corner aren't flat spots" {
  expect spots("M0 100 a100 100 0 0 1 100 -100 h100 a100 100 0 0 1 100 100").is_empty()
  expect spots("M0 100 a100 100 0 0 1 100 -100 h30 a100 100 0 0 0 100 -100").is_empty()
  expect spots("M0 100 a100 100 0 0 1 100 -100 h30 a100 100 0 0 1 -100 100").is_empty()
}

test "nor is a short line between a bowl and a small rounded corner" {
  expect spots("M0 100 a100 100 0 0 1 100 -100 h30 a10 10 0 0 1 10 10").is_empty()
}

test "no ellipse has a flat spot" {
  width = each(10..60) * 10
  expect spots("M0 0 a{width} 100 0 0 1 0 200 a{width} 100 0 0 1 0 -200").is_empty()
}

test "a flat spot is always somewhere on the outline" (doodle: Doodle) {
  for contour in contours_of(doodle.path_data()) {
    profile = unroll(contour)
    for spot in find_flat_spots(profile, sharp_in(contour)) {
      expect profile.ruler().has(spot.from) and profile.ruler().has(spot.to)
    }
  }
}

const bowl = Move.round(100.0, 90.0)

// The length of each flat spot in a bend of radius 100 that has these moves in its middle.
fn notches(moves: [Move], is_closed: Bool = false) -> List<Text> {
  contour = driven([bowl] + moves + [bowl], is_closed)
  profile = unroll(contour)
  found = find_flat_spots(profile, sharp_in(contour))
  found.map(it => to_units(profile.ruler().span(it.from, it.to)).to_fixed(0))
}

// An arc that's 20 long, and bends this share as sharply as the bowl.
fn slack(share: F64) -> Move { :round(100.0 / share, (0.2 * share).to_degrees()) }

test "the bend has to drop below 40%, and the spot lasts until it's back to 60%" {
  expect notches([slack(0.38)]) == ["20"]
  expect notches([slack(0.42)]).is_empty()
  expect notches([slack(0.62), slack(0.1), slack(0.58)]) == ["40"]
}

test "a line that's longer than about 0.7 of the radius is meant to be flat" {
  expect notches([:ahead(68.0)]) == ["68"]
  expect notches([:ahead(76.0)]).is_empty()
}

test "a wide flat spot doesn't hide a narrow one elsewhere" {
  expect notches([:ahead(40.0), bowl, :ahead(10.0)], is_closed: each(false, true)) == ["40", "10"]
}

test "an open contour's two ends don't make a flat spot between them" {
  expect spots("M0 0 h10 a100 100 0 0 1 100 100 a110 110 0 0 1 -220 0 a100 100 0 0 1 100 -100 h5")
    .is_empty()
}

test "a turn of about 115° at one point is a cusp, which ends a bend whatever it's called" {
  (turn, count) = each((114.0, 1), (115.0, 0))
  contour = driven([bowl, :pivot(turn), :round(100.0, 10.0), :ahead(30.0), bowl])
  expect find_flat_spots(unroll(contour), Set()).size == count
}
