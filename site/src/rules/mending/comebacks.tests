import random
import ../contour { Verdict }
import ../fixtures {
  Export, contours_of, doubled_corner, random_boxes, shaky_line, specked_box, terms, two_kinks,
}
import ../reading { write_outline }
import ../shelf { Shelf }
import ../wall { Wall }

fn paste(edit shelf: Shelf, text: Str, chosen: Terms = terms(2.0)) {
  shelf.replace_mended(:pasted, shelf.mend_over(:pasted, contours_of(text), chosen))
}

// Calls about a quarter of the joints that have no call yet.
fn add_calls(edit shelf: Shelf, edit dice: random.Rng) {
  for contour in shelf.contours() {
    for i, node in contour.nodes {
      if contour.is_joint(i) and node.call is none and dice.below(4) == 0 {
        shelf.call(node.number, Verdict.all[dice.below(3)])
      }
    }
  }
}

fn reloaded(shelf: Shelf) -> Shelf {
  json.try_decode<Shelf>(json.encode(shelf)) else panic("it doesn't read back")
}

test "whatever calls she adds, pasting the same text again changes nothing" (
  export: Export,
  seed: u64,
) {
  set_time_limit(120s)
  var dice = random.new(seed), shelf = Shelf {}
  line = shaky_line(edit dice)
  others = [export.contour().path_data(), random_boxes(edit dice).join(" "), line][dice.below(3)]
  (text, chosen) = ("{line} {others}", terms([0.5, 2.0, 10.0, 100.0][dice.below(4)]))

  // Calls that she made before the first mended paste hold some of its joints.
  if dice.below(2) == 0 {
    shelf.replace(:pasted, contours_of(text))
    add_calls(edit shelf, edit dice)
  }

  paste(edit shelf, text, chosen: chosen)
  for _ in 0..2 {
    add_calls(edit shelf, edit dice)
    before = shelf.contours()
    shelf = reloaded(shelf)
    paste(edit shelf, text, chosen: chosen)
    expect write_outline(shelf.contours()) == write_outline(before)
    expect shelf.contours() == before
  }
}

// Each contour's numbers, with a star on those that have a call.
fn summary(shelf: Shelf) -> List<Text> {
  shelf.contours().map(contour => {
    contour.nodes.map(it => "{it.number}{if it.call is none { "" } else { "*" }}").join(" ")
  })
}

fn mended_and_called(text: Str, number: Int) -> Shelf {
  var shelf = Shelf {}
  paste(edit shelf, text)
  shelf.call(number, Verdict.corner)
  shelf
}

test "a contour comes back among new ones, numbered as it's pasted, and they're mended too" {
  var shelf = mended_and_called(doubled_corner, 2)
  paste(edit shelf, "M0 500 H100 v0.1 V600 {doubled_corner}")
  expect summary(shelf) == ["1 2 4", "5 6* 8 9"]
  paste(edit shelf, doubled_corner)
  expect summary(shelf) == ["1 2* 4 5"]
}

test "a scale that's off in its last digit is the same scale" {
  var shelf = mended_and_called(doubled_corner, 2)
  wall = Wall { millimeters_per_unit: 6000.0 / 600.0000000000001 }
  paste(edit shelf, doubled_corner, chosen: Terms { ..terms(2.0), wall })
  expect wall != terms(2.0).wall and summary(shelf) == ["1 2* 4 5"]
}

test "after any other change, the call is carried over first, and holds the speck" {
  var shelf = mended_and_called(doubled_corner, 2), text: Text = doubled_corner, chosen = terms(2.0)
  match each(0..6) {
    0 => chosen.allowance = 3.0
    1 => chosen.wall.millimeters_per_unit = 10.001
    2 => chosen.tolerances.kink_from = 600
    3 => text = text.replace("0.1", "0.15")
    4 => shelf.keep(shelf.contours())
    else => shelf.replace(:pasted, contours_of(write_outline(shelf.contours())))
  }

  paste(edit shelf, text, chosen: chosen)
  expect summary(shelf) == ["1 2* 3 4 5"]
}

test "once she takes back a call that held a speck, the next paste mends it" {
  var shelf = Shelf {}
  shelf.replace(:pasted, contours_of(doubled_corner))
  shelf.call(2, Verdict.corner)
  paste(edit shelf, doubled_corner)
  shelf.call(2, none)
  paste(edit shelf, doubled_corner)
  expect summary(shelf) == ["1 2 4 5"]
}

const stroke = "M0 0 H600 V0.1 V400 H0"

test "of two copies, each keeps its own call, whether or not the other is changed" {
  changed = stroke.replace("H0", "H9")
  var shelf = mended_and_called("{stroke} {stroke}", 7)
  (text, second) = each(("{changed} {stroke}", "6 7* 9 10"), ("{stroke} {changed}", "6 7* 8 9 10"))

  paste(edit shelf, text)
  expect summary(shelf) == ["1 2 4 5", second]
}

test "a copy that's added doesn't get the call too" {
  var shelf = mended_and_called(stroke, 2)
  paste(edit shelf, "{stroke} {stroke}")
  expect summary(shelf) == ["1 2* 4 5", "6 7 9 10"]
}

test "keeping the ink comes first, and then it's pasted like any other contour" {
  var shelf = mended_and_called(specked_box, 5)
  paste(edit shelf, "{specked_box} M600.1 200 L300 100 V300 Z")
  expect summary(shelf) == ["1 2 3 4 5*", "6 7 8"]
}

// The corner of the stem pokes out of the box by a hair. With both mended, it would be a hole.
test "where leaving a new contour unmended keeps the ink, the old one still comes back" {
  box = "M0 0 H600.1 l-0.1 0.1 V400 H0 Z"
  var shelf = mended_and_called(box, 2)
  paste(edit shelf, "{box} M300 100 H600.03 l0.1 0.1 L300 200 Z")
  expect summary(shelf) == ["1 2* 4 5", "6 7 8 9"]
}

test "the dialog counts a call on a joint that's left as it was pasted" {
  again = mended_and_called(two_kinks, 2).mend_over(:pasted, contours_of(two_kinks), terms(2.0))
  expect (again.accidents_at_first(), again.accidents_left()) == (1, 1)
}
