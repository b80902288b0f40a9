// Compares the download with a slow model of README.md's rule for ink, on a grid, where whole
// numbers settle what's inside what.
import ../rules/bounds { bounds_of }
import ../rules/fixtures { Grid, Spot, contours_of }
import ../rules/point { Point, point }
import ../rules/shapes { shapes_of }
import ./painter { has_ink, layers_of }

type Figure =
  | box(Spot, Spot)
  // Goes across and then down to each spot, so it often crosses itself.
  | walk(Spot, Spot, Spot, Spot)
  // A square about the grid's middle. These nest, and the largest holds anything else.
  | frame(Grid)
  // An earlier figure, begun at another corner.
  | again(earlier: Grid, start: Grid)

// The corners of a figure. Grid lines are at even numbers, and the middles of cells at odd ones.
data Loop { corners: List<(Int, Int)> }

fn walk(spots: [Spot]) -> Loop {
  var corners = List<(Int, Int)>()
  for i, spot in spots {
    corners.extend([(2 * spot.x, 2 * spot.y), (2 * spots[(i + 1) % spots.size].x, 2 * spot.y)])
  }

  Loop { corners }
}

fn loops_of(figures: [(Figure, Bool)]) -> List<Loop> {
  var loops = List<Loop>()
  for (figure, is_backward) in figures {
    corners = match figure {
      :box(a, b) => walk([a, b]).corners
      :walk(a, b, c, d) => walk([a, b, c, d]).corners
      :frame(size) => {
        (low, high) = (size % 5, 9 - size % 5)
        walk([Spot { x: low, y: low }, Spot { x: high, y: high }]).corners
      }
      :again(earlier, start) => {
        if loops.is_empty() { continue }
        same = loops[earlier % loops.size].corners
        same[start % same.size..] + same[..start % same.size]
      }
    }

    if corners.all(it => it == corners[0]) { continue }
    loops.push(Loop { corners: if is_backward { corners.reversed() } else { corners } })
  }

  loops
}

fn Loop.sides(self) -> List<((Int, Int), (Int, Int))> {
  List.filled_by(@corners.size, i => (@corners[i], @corners[(i + 1) % @corners.size]))
}

// Every whole point along its sides.
fn Loop.border(self) -> List<(Int, Int)> {
  var points = List<(Int, Int)>()
  for ((x, y), (next_x, next_y)) in @sides() {
    for along_x in min(x, next_x)..=max(x, next_x) {
      for along_y in min(y, next_y)..=max(y, next_y) { points.push((along_x, along_y)) }
    }
  }

  points
}

fn Loop.surrounds(self, at: (Int, Int)) -> Bool {
  crossed = @sides().filter(((from, to)) => from.0 > at.0 and (from.1 > at.1) != (to.1 > at.1))
  crossed.sum(((from, to)) => if to.1 > from.1 { 1 } else { -1 }) != 0
}

fn Loop.lies_in(self, other: Loop) -> Bool {
  border = other.border()
  @border().all(it => border.has(it) or other.surrounds(it))
}

const cells: List<(Int, Int)> = List.filled_by(81, i => (i % 9 * 2 + 1, i / 9 * 2 + 1))

fn inked_cells(all: [Loop]) -> List<(Int, Int)> {
  var loops = List<Loop>()
  for next in all {
    if not loops.any(it => it.lies_in(next) and next.lies_in(it)) { loops.push(next) }
  }

  holes = loops.filter(inner => loops.count(it => it != inner and inner.lies_in(it)) % 2 == 1)
  inked = loops.filter(it => not holes.has(it)).flat_map(shape => {
    own = holes.filter(it => it.lies_in(shape))
    cells.filter(cell => shape.surrounds(cell) and not own.any(it => it.surrounds(cell)))
  })

  cells.filter(it => inked.has(it))
}

// Slanting or bending the whole grid changes nothing about what's inside what.
type Warp = flat | slanted | bent

fn Warp.place(self, x: F64, y: F64) -> Point {
  match self {
    :flat => point(x, y)
    :slanted => point(x * 7.0 / 3.0 - y, x / 7.0 + y * 3.0)
    :bent => point(x + (y - 7.0) * (y - 7.0) / 9.0, y + (x + (y - 7.0) * (y - 7.0) / 9.0) / 3.0)
  }
}

fn Loop.path_data(self, warp: Warp) -> Text {
  sides = @sides().map(((a, b)) => {
    (from, to) = (warp.place(F64(a.0), F64(a.1)), warp.place(F64(b.0), F64(b.1)))
    if warp != :bent or a.1 == b.1 { return "L {to.written()}" }
    middle = warp.place(F64(a.0 + b.0) / 2.0, F64(a.1 + b.1) / 2.0)
    "Q {(middle * 2.0 - from.toward(to, 0.5)).written()} {to.written()}"
  })

  "M {warp.place(F64(@corners[0].0), F64(@corners[0].1)).written()} {sides.join(" ")} Z"
}

// Each contour's points and handles, in no particular order or direction.
fn inventory(contours: [Contour]) -> List<List<Text>> {
  contours
    .map(contour => {
      contour.curves().flat_map(it => it.points()).map(it => it.written()).sorted()
    })
    .sorted()
}

test "the download has ink just where the rule says, and keeps every point" (
  figures: [(Figure, Bool); 7],
  warp: Warp,
) {
  set_time_limit(120s)
  loops = loops_of(figures)
  if loops.is_empty() { return }

  as_drawn = contours_of(loops.map(it => it.path_data(warp)).join(" "))
  for contours in [as_drawn, as_drawn.map(it => it.reversed())] {
    svg = svg_of(contours, shapes_of(as_drawn), bounds_of([]))
    layers = layers_of(svg)
    expect cells.filter(((x, y)) => has_ink(layers, warp.place(F64(x), F64(y))))
      == inked_cells(loops)
    expect inventory(contours_of(svg)) == inventory(contours)
  }
}

test "a mask lets through the whole picture, apart from its holes" {
  contours = contours_of("M0 0 H100 V50 H0 Z M0 10 V40 H30 V10 Z")
  svg = svg_of(contours, shapes_of(contours), bounds_of([point(0.0, 0.0), point(100.0, 50.0)]))
  expect svg.contains(`viewBox="-2 -2 104 54"`)
  expect svg.replace("\n", " ").contains(
    `<rect x="-2" y="-2" width="104" height="54" fill="white"/> <path fill="black" d="M 0 10 L 0 40`
  )
}
