// Reads bare control points, with one curve on each row.
import ./curve { Curve, line, quadratic }
import ./point { Point, point }
import ./scanner { Problem, Scanner }

// The runs of curves. A blank row ends a run.
pub fn read_point_rows(text: Str) -> List<List<Curve>> {
  var runs: List<List<Curve>> = [[]], row_start = 0
  for row in text.split('\n') {
    if row.is_blank() {
      runs.push([])
    } else {
      curve = read_row(row) catch e { fail Problem { ..e, at: row_start + (e.at else 0) } }
      runs[runs.size - 1].push(curve)
    }

    row_start += row.size + 1
  }

  runs
}

fn read_row(row: Str) -> Curve {
  var scanner = Scanner(row), points = List<Point>()
  while scanner.peek() is some(next) {
    if "()[];".has(next) {
      scanner.advance()
    } else {
      x = scanner.number()
      points.push(point(x, scanner.number()))
    }
  }

  match points[..] {
    [start, end] => line(start, end)
    [start, handle, end] => quadratic(start, handle, end)
    [start, start_handle, end_handle, end] => Curve { start, start_handle, end_handle, end }
    else => fail Problem { reason: "A row needs 2, 3 or 4 points, and this has {points.size}." }
  }
}
