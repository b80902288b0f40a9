// Turns whatever was pasted into contours.
import ./contour { Contour }
import ./curve { Curve }
import ./path_data { read_path_data }
import ./pen { Pen, has_ends_apart, numbers_of }
import ./point_rows { read_point_rows }
import ./scanner { Problem, largest_number }
import ./svg_file { read_svg }

// A wordmark has a few hundred points. Far past that, the page would be too slow to use.
pub const most_nodes = 2000

pub data Reading { contours: List<Contour>, left_out: Int = 0, misplaced: Int = 0 }

// What the paste dialog makes of its text.
pub type Outcome = blank | understood(Reading) | refused(Problem)

pub fn try_to_read(text: Str) -> Outcome {
  if text.is_blank() { return :blank }
  :understood(read_outline(text) catch problem { return :refused(problem) })
}

// The text may be an SVG file, path data or rows of control points.
pub fn read_outline(pasted: Str) -> Reading {
  // A call or a mend finds its joint by number, so no two points may share one.
  claim if succeeds {
    every i, number in numbers_of(result.contours) { number == i + 1 }
  }

  // Loose ends aren't checked, so no contour is left open by a gap that's too small to see.
  claim if succeeds {
    every contour in result.contours { contour.is_closed or has_ends_apart(contour) }
  }

  // A byte order mark gives way to as many bytes of space, so that a fault keeps its offset.
  text = if pasted.strip_prefix("\u{FEFF}") is some(rest) { "   {rest}" } else { pasted }
  if text.has('<') {
    svg = read_svg(text)
    if svg.runs.is_empty() {
      fail Problem {
        reason: "This SVG has no paths. Convert its text and shapes to outlines first.",
      }
    }

    return Reading { contours: join_up(svg.runs), left_out: svg.left_out, misplaced: svg.misplaced }
  }

  is_path_data = text.trim().bytes.first() is some('A'..='Z' | 'a'..='z')
  runs = if is_path_data { read_path_data(text) } else { read_point_rows(text) }
  Reading { contours: join_up(runs) }
}

fn join_up(runs: [List<Curve>]) -> List<Contour> {
  claim if succeeds {
    every i, number in numbers_of(result) { number == i + 1 }
  }

  claim if succeeds {
    every contour in result { contour.is_closed or has_ends_apart(contour) }
  }

  var pen = Pen()
  for run in runs {
    for curve in run {
      if not curve.points()
          .all(it => it.x.abs() <= largest_number and it.y.abs() <= largest_number) {
        fail Problem { reason: "The outline reaches more than ten million units from its origin." }
      }

      pen.draw(curve)
    }

    pen.lift()
    if pen.node_count > most_nodes {
      fail Problem {
        reason: "That's over {most_nodes.with_commas()} points. Try a few letters at a time.",
      }
    }
  }

  contours = pen.finish()
  if contours.is_empty() { fail Problem { reason: "There are no curves here yet." } }
  contours
}

// The contours as path data, which reads back as the same contours.
pub fn write_outline(contours: [Contour]) -> Text {
  contours.map(it => it.path_data()).join("\n\n")
}
