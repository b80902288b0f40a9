import random
import ../drawing/exports { svg_of }
import ../drawing/painter { has_ink, layers_of }
import ./bounds { bounds_of }
import ./fixtures { contours_of, crowd }
import ./joints { classify }
import ./mended_paste { mend_paste }
import ./mending { mend_of }
import ./point { point }
import ./shapes { shapes_of }
import ./tolerances { Tolerances }
import ./wall { Wall }

const terms = Terms {
  allowance: 10.0,
  wall: Wall { millimeters_per_unit: 10.0 },
  tolerances: Tolerances {},
}

// Whether the download has ink in the middle of each of a crowd's cells. No edge comes near those.
fn picture_of(contours: [Contour]) -> Text {
  layers = layers_of(svg_of(contours, shapes_of(contours), bounds_of([])))
  cells = List.filled_by(25, i => point(F64(i % 5 * 100 + 50), F64(i / 5 * 100 + 50)))
  cells.map(it => if has_ink(layers, it) { "#" } else { "." }).join("")
}

test "Mend all and a mended paste leave ink and holes as they were" (seed: u64) {
  set_time_limit(120s)
  var dice = random.new(seed)
  contours = contours_of(crowd(edit dice).join(" "))
  expect picture_of(clean_up_all(contours, terms).map(it => it.contour)) == picture_of(contours)
  expect picture_of(mend_paste(contours, [], terms).contours) == picture_of(contours)
}

test "so does Mend it, on one accident after another" (seed: u64) {
  set_time_limit(120s)
  var dice = random.new(seed), contours = contours_of(crowd(edit dice).join(" "))
  at_first = picture_of(contours)
  for _ in 0..6 {
    place = dice.below(contours.size)
    accidents = classify(contours[place], terms.tolerances).filter(it => it.verdict == :accident)
    if accidents.is_empty() { continue }
    joint = accidents[dice.below(accidents.size)]
    mend = mend_of(contours[place], joint.index, terms.tolerances) else continue
    contours = with_one_mend(contours, place, mend)
    expect picture_of(contours) == at_first
  }
}
