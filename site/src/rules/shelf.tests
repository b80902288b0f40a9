import random
import ./fixtures { Export, contours_of, crowd, shaky_line }
import ./reading { write_outline }
import ./tolerances { Tolerances }
import ./wall { Wall }

fn terms(allowance: F64) -> Terms {
  Terms { allowance, wall: Wall { millimeters_per_unit: 10.0 }, tolerances: Tolerances {} }
}

fn Shelf.paste(edit self, text: Str, chosen: Terms = terms(2.0)) {
  @replace_mended(:pasted, @mend_over(:pasted, contours_of(text), chosen))
}

// Calls about a quarter of the joints that have no call yet.
fn Shelf.add_calls(edit self, edit dice: random.Rng) {
  for contour in @contours() {
    for i, node in contour.nodes {
      if contour.is_joint(i) and node.override is none and dice.below(4) == 0 {
        @call(node.number, Verdict.all[dice.below(3)])
      }
    }
  }
}

fn Shelf.reloaded(self) -> Shelf {
  json.try_decode<Shelf>(json.encode(self)) else panic("it doesn't read back")
}

test "whatever calls she adds, pasting the same text again changes nothing" (
  export: Export,
  seed: u64,
) {
  set_time_limit(120s)
  var dice = random.new(seed), shelf = Shelf {}
  line = shaky_line(edit dice)
  others = [export.contour().path_data(), crowd(edit dice).join(" "), line][dice.below(3)]
  (text, chosen) = ("{line} {others}", terms([0.5, 2.0, 10.0, 100.0][dice.below(4)]))

  // Calls that she made before the first mended paste hold some of its joints.
  if dice.below(2) == 0 {
    shelf.replace(:pasted, contours_of(text))
    shelf.add_calls(edit dice)
  }

  shelf.paste(text, chosen: chosen)
  for _ in 0..2 {
    shelf.add_calls(edit dice)
    before = shelf.contours()
    shelf = shelf.reloaded()
    shelf.paste(text, chosen: chosen)
    expect write_outline(shelf.contours()) == write_outline(before)
    expect shelf.contours() == before
  }
}
