// Reads SVG path data, such as "M 0 0 C 50 0 100 50 100 100".
import ./arc { Arc }
import ./curve { Curve, line, quadratic }
import ./point { Point, point }
import ./scanner { Scanner }

// The curves of each subpath.
pub fn read_path_data(text: Str) -> List<List<Curve>> {
  var scanner = Scanner(text), path = Path {}
  if scanner.peek() is not some('M' | 'm') { fail scanner.problem("Path data starts with M.") }

  while scanner.peek() is some(letter) {
    if not "MLHVCSQTAZmlhvcsqtaz".has(letter) {
      fail scanner.problem("A command is needed here: one of M, L, H, V, C, S, Q, T, A and Z.")
    }

    scanner.advance()
    path.follow(letter, edit scanner)
    if letter is 'Z' | 'z' { continue }

    // More numbers repeat the command, except that a move goes on with lines.
    repeated = match letter {
      'M' => u8('L')
      'm' => u8('l')
      else => letter
    }

    while scanner.has_number() { path.follow(repeated, edit scanner) }
  }

  path.subpaths.filter(curves => not curves.is_empty())
}

// S and T take their first handle from the command before, if that was of their own kind.
type LastHandle = absent | cubic(Point) | quadratic(Point)

type Path {
  subpaths: List<List<Curve>> = [],
  start: Point = Point {},
  at: Point = Point {},
  last_handle: LastHandle = :absent,
}

fn Path.follow(edit self, letter: u8, edit scanner: Scanner) {
  origin = if letter is 'a'..='z' { @at } else { Point {} }
  last_handle = replace(edit @last_handle, :absent)
  match letter {
    'M' | 'm' => @move_to(origin + read_point(edit scanner))
    'L' | 'l' => @add(line(@at, origin + read_point(edit scanner)))
    'H' | 'h' => @add(line(@at, point(origin.x + scanner.number(), @at.y)))
    'V' | 'v' => @add(line(@at, point(@at.x, origin.y + scanner.number())))
    'C' | 'c' => @add_cubic(origin + read_point(edit scanner), origin, edit scanner)
    'Q' | 'q' => @add_quadratic(origin + read_point(edit scanner), origin, edit scanner)
    'S' | 's' => {
      handle = if last_handle is :cubic(last) { @at * 2.0 - last } else { @at }
      @add_cubic(handle, origin, edit scanner)
    }
    'T' | 't' => {
      handle = if last_handle is :quadratic(last) { @at * 2.0 - last } else { @at }
      @add_quadratic(handle, origin, edit scanner)
    }
    'A' | 'a' => @add_arc(origin, edit scanner)
    else => {
      if @at != @start { @add(line(@at, @start)) }
      @move_to(@start)
    }
  }
}

fn read_point(edit scanner: Scanner) -> Point {
  x = scanner.number()
  point(x, scanner.number())
}

fn Path.move_to(edit self, start: Point) {
  @subpaths.push([])
  (@start, @at) = (start, start)
}

fn Path.add(edit self, summed: Curve) {
  curve = summed.moved(it => @snapped(it))
  @subpaths[@subpaths.size - 1].push(curve)
  @at = curve.end
}

// Adding up steps can leave a point a hair from the one that it's meant to be. Rounding them both
// isn't enough, since they may lie on either side of half a millionth.
fn Path.snapped(self, target: Point) -> Point {
  [@at, @start].first_where(it => it.distance(target) < 1e-7) else target
}

fn Path.add_cubic(edit self, start_handle: Point, origin: Point, edit scanner: Scanner) {
  end_handle = origin + read_point(edit scanner)
  @add(Curve { start: @at, start_handle, end_handle, end: origin + read_point(edit scanner) })
  @last_handle = :cubic(end_handle)
}

fn Path.add_quadratic(edit self, handle: Point, origin: Point, edit scanner: Scanner) {
  @add(quadratic(@at, handle, origin + read_point(edit scanner)))
  @last_handle = :quadratic(handle)
}

fn Path.add_arc(edit self, origin: Point, edit scanner: Scanner) {
  radii = read_point(edit scanner)
  tilt = scanner.number().to_radians()
  is_large = scanner.flag()
  is_clockwise = scanner.flag()
  end = origin + read_point(edit scanner)
  for curve in Arc { start: @at, end, radii, tilt, is_large, is_clockwise }.curves() { @add(curve) }
}
