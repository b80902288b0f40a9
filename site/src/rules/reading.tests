import ./curve { line }
import ./fixtures { Doodle, Grid, Spot, contours_of, outline_of }
import ./joints { classify }
import ./point { Point, point }
import ./tolerances { Tolerances }

test "rows of two, three and four points are lines, quadratics and cubics" {
  rows = "0,0 30,0\r\n(30, 0) (60, 0) (60, 30)\n60 30 60 50 0 50 0 0"
  expect outline_of(rows) == "M 0 0 L 30 0 C 50 0  60 10  60 30 C 60 50  0 50  0 0 Z"
}

test "a blank row or a jump starts another contour" {
  expect contours_of("0 0 1 0\n1 0 2 0\n\n2 0 3 0\n7 7 8 8").map(it => it.nodes.size) == [3, 2, 2]
}

test "a tiny gap between rows is bridged, unless there's a blank row or an M" {
  expect outline_of("0,0 100,0\n100.01,0 200,5") == "M 0 0 L 100 0 L 100.01 0 L 200 5"
  apart = "M 0 0 L 100 0  M 100.01 0 L 200 5"
  expect outline_of("0,0 100,0\n\n100.01,0 200,5") == apart and outline_of(apart) == apart
  expect outline_of("0,0 100,0\n101,0 200,5") == "M 0 0 L 100 0  M 101 0 L 200 5"
}

test "a tiny gap between a contour's end and its start is closed as Z closes it" {
  text = each(
    "M0 0 H100 V100 L0 0.01",
    "0,0 100,0\n100,0 100,100\n100,100 0,0.01",
    "<path transform='scale(2)' d='M0 0 H50 V50 L0 0.005'/>",
  )
  expect contours_of(text) == contours_of("M0 0 H100 V100 L0 0.01 Z")
  expect not contours_of("M0 0 H100 V100 L0 1")[0].is_closed
}

test "a gap is measured against the longer curve beside it, and exactly 1/300 isn't tiny" {
  for (gap, contours) in [("0.999", 1), ("1", 2)] {
    expect contours_of("-300 0 0 0\n{gap} 0 5 5").size == contours
    expect contours_of("5 5 {gap} 0\n0 0 0 100 100 100 100 0").size == contours
    expect contours_of("M0 0 H300 L9 9 L0 {gap}")[0].is_closed == (contours == 1)
  }

  expect contours_of("30 7 30 15 30 65 30 30\n30 30.31 0 0").size == 2
}

test "a bad row is reported where it is" {
  expect read_outline("0 0 1 0\n1 0 2") fails Problem { at: some(13), .. }
  expect read_outline("0 0 1 0\n1 0") fails Problem { at: some(8), .. }
}

test "an SVG's transforms are applied from the inside out, and end with their group" {
  svg = """
    <?xml version="1.0"?>
    <svg><g transform="translate(100) scale(2, -1)">
      <path transform="rotate(90 1 1)" d="M1 1H4"/>
    </g><path transform="matrix(1 0 0 2 5 6),skewX(45)" d="M0 0V1"></path></svg>
    """
  expect outline_of(svg) == "M 102 -1 L 102 -4  M 5 6 L 6 8"
}

test "what an SVG doesn't draw is skipped, and shapes that aren't paths are counted" {
  reading = read_outline("""
    <svg><defs><path d="M0 0H1"/><rect/></defs><clipPath><path d="M0 0H2"/></clipPath>
    <g style="display: none"><path d="M0 0H3"/></g><circle r="4"/><path d="M0 0H5"/></svg>
    """)
  expect write_outline(reading.contours) == "M 0 0\nL 5 0" and reading.left_out == 1
}

test "a fault in an SVG is reported at its tag" {
  expect read_outline(`<svg> <path d="M0 0H"/></svg>`) fails Problem {
    reason: "In this <path>: A number is missing.",
    at: some(6),
  }
}

test "text with nothing to draw is refused" {
  text = each("", "M 5 5", "M 5 5 L 5 5 Z", "<svg></svg>")
  expect read_outline(text) fails Problem { at: none, .. }
}

test "an outline that's too large or too detailed is refused" {
  expect read_outline("M0 0 h9e6 h9e6") fails Problem { .. }
  expect contours_of("M0 0" + "h1".repeat(1999))[0].nodes.size == 2000
  expect read_outline("M0 0" + "h1".repeat(2000)) fails Problem { .. }
}

test "what's written reads back the same" (doodle: Doodle) {
  contours = contours_of(doodle.path_data())
  expect contours_of(write_outline(contours)) == contours
}

test "no text makes the reader panic" (rest: Text) {
  start = each("", "M", "M0 0", "<path d='M0 0")
  _ = read_outline(start + rest) catch _ { return }
}

// Scaled, its start is halfway between two millionths, and the sums end a hair to one side of it.
test "a path of relative steps that come home exactly is closed, with no stray point" {
  path = "m23.35 0 h113.1 v10 h70.2 v10 h-113.1 h-70.2 v-20 {each("z", "")}"
  [contour] =
    contours_of("<path transform='scale(0.03125)' d='{path}'/>")[..] else panic("it's one contour")
  expect contour.is_closed and contour.nodes.size == 7
}

// A spot in ten-millionths. Each is halfway between two millionths, where rounding is least steady.
fn fine(spot: Spot) -> (Int, Int) {
  (123_456_785 + spot.x % 3 * 1_131_000_000, 5 + spot.y % 3 * 702_000_000)
}

// The curves from the grid's corner, each written as a step or not, and a line back to there.
fn fine_path(curves: [(Spot, Spot, Spot, Bool)], may_step: Bool) -> Text {
  home = Spot { x: 0, y: 0 }
  var text = "M12.3456785 0.0000005 H50", at = (500_000_000, 5)
  for (first, second, end, is_step) in curves + [(home, home, home, true)] {
    from = if is_step and may_step { at } else { (0, 0) }
    text.add(if is_step and may_step { "c" } else { "C" })
    for (x, y) in [first, second, end].map(fine) { text.add(" {x - from.0}e-7 {y - from.1}e-7") }
    at = fine(end)
  }

  text
}

// Whether each contour is closed, and which of its nodes' handles are pulled in.
fn build_of(text: Str) -> List<(Bool, List<(Bool, Bool)>)> {
  contours_of(text).map(contour => {
    (contour.is_closed, contour.nodes.map(it => (it.handle_in == it.at, it.handle_out == it.at)))
  })
}

test "points that coincide do so whether they're written as steps or as places" (
  curves: [(Spot, Spot, Spot, Bool); 6],
) {
  ending = each("", "z")
  expect build_of(fine_path(curves, true) + ending) == build_of(fine_path(curves, false) + ending)
}

// A row starts near the last one's end, and ends on a grid of four points, so it often comes home.
data Row { miss: Grid, handles: (Spot, Spot)?, end: Spot, is_after_blank: Grid }

// A side of the grid is 30, and 1/300 of that is 0.1.
const misses = [0.0, 0.0, 0.000001, 0.011, 0.097, 0.103, 0.143, 0.31, 0.53, 7.0]

fn on_grid(spot: Spot) -> Point { point(F64(spot.x % 2 * 30), F64(spot.y % 2 * 30)) }

fn runs_of(rows: [Row]) -> List<List<Curve>> {
  var runs: List<List<Curve>> = [[line(point(0.0, 0.0), point(30.0, 0.0))]], at = point(30.0, 0.0)
  for row in rows {
    (start, end) = ((at + point(0.0, misses[row.miss])).rounded(), on_grid(row.end))
    if end == at and row.handles is none { continue }

    if row.is_after_blank == 9 { runs.push([]) }
    runs[runs.size - 1].push(match row.handles {
      none => line(start, end)
      some((first, second)) => Curve {
        start,
        start_handle: point(F64(first.x * 10), F64(first.y * 10 + 5)),
        end_handle: point(F64(second.x * 10), F64(second.y * 10 + 5)),
        end,
      }
    })

    at = end
  }

  runs
}

fn as_rows(runs: [List<Curve>]) -> Text {
  runs
    .map(run => run.map(curve => curve.points().map(it => it.written()).join(" ")).join("\n"))
    .join("\n\n")
}

// What has to be drawn to get from one curve to the next, or none if they're too far apart.
fn bridge(from: Curve, to: Curve) -> List<Curve>? {
  if from.end == to.start { return [] }

  // Lengths are in whole millionths, so that a gap of exactly 1/300 is a tie.
  (gap, longer) = (from.end.distance(to.start), max(from.reach(), to.reach()))
  if (gap * 1e6).round() * 300.0 >= (longer * 1e6).round() { return none }
  [line(from.end, to.start)]
}

// Each contour's curves, and whether it's closed.
fn modeled(runs: [List<Curve>]) -> List<(List<Curve>, Bool)> {
  var chains = List<List<Curve>>()
  for run in runs {
    for i, curve in run {
      if i > 0 and bridge(run[i - 1], curve) is some(link) {
        chains[chains.size - 1] += link + [curve]
      } else {
        chains.push([curve])
      }
    }
  }

  chains.map(chain => match bridge(chain[chain.size - 1], chain[0]) {
    some(link) => (chain + link, true)
    none => (chain, false)
  })
}

test "just the tiny gaps are bridged, and every curve that was pasted is kept as it was" (
  rows: [Row; 6],
) {
  runs = runs_of(rows)
  expect contours_of(as_rows(runs)).map(it => (it.curves(), it.is_closed)) == modeled(runs)
}

fn causes_in(runs: [List<Curve>]) -> List<(Text, Text)> {
  found = contours_of(as_rows(runs)).flat_map(contour => {
    classify(contour, Tolerances {})
      .map(it => (contour.nodes[it.index].at.written(), "{it.cause.name}"))
  })

  found.sorted()
}

test "rows with gaps get the same findings when they're pasted backward" (rows: [Row; 6]) {
  runs = runs_of(rows)
  backward = runs.reversed().map(run => run.reversed().map(it => it.reversed()))
  expect causes_in(backward) == causes_in(runs)
}

// What's read, or why it's refused and the text from there on.
fn outcome_of(text: Str) -> Text {
  reading = read_outline(text) catch e { return "{e.reason} {text[e.at else text.size..].trim()}" }
  write_outline(reading.contours)
}

test "any text reads the same after a byte order mark" (doodle: Doodle, rows: [Row; 3]) {
  path = doodle.path_data()
  whole = each(path, "\n{path}", as_rows(runs_of(rows)), "<svg><path d='{path}'/></svg>")
  text = each(whole, whole.replace(" 5 0", " 5 x"), "{whole}\n1")
  expect outcome_of("\u{FEFF}{text}") == outcome_of(text)
}
