// Reads SVG's transform attribute.
import ./point { Point, point }
import ./scanner { Problem, Scanner }

// Where a transform sends a step across, a step down, and the origin.
pub data Transform {
  across: Point = point(1.0, 0.0),
  down: Point = point(0.0, 1.0),
  origin: Point = Point {},
}

pub fn Transform.apply(self, at: Point) -> Point { @origin + @turn(at) }

fn Transform.turn(self, step: Point) -> Point { @across * step.x + @down * step.y }

// The transform that applies `inner` first, and then this one.
pub fn Transform.after(self, inner: Transform) -> Transform {
  Transform { across: @turn(inner.across), down: @turn(inner.down), origin: @apply(inner.origin) }
}

pub fn read_transform(text: Str) -> Transform {
  var whole = Transform {}
  for call in text.split(')') {
    if call.is_blank() or call.trim() == "none" { continue }

    (name, arguments) = call.cut('(')
    var scanner = Scanner(arguments else ""), numbers = List<F64>()
    while scanner.peek() is not none { numbers.push(scanner.number()) }
    whole = whole.after(named(name.replace(",", "").trim(), numbers))
  }

  whole
}

fn named(name: Str, numbers: [F64]) -> Transform {
  match (name, numbers) {
    ("matrix", [a, b, c, d, e, f]) => Transform {
      across: point(a, b),
      down: point(c, d),
      origin: point(e, f),
    }
    ("translate", [x]) => shift(x, 0.0)
    ("translate", [x, y]) => shift(x, y)
    ("scale", [both]) => Transform { across: point(both, 0.0), down: point(0.0, both) }
    ("scale", [x, y]) => Transform { across: point(x, 0.0), down: point(0.0, y) }
    ("rotate", [degrees]) => rotation(degrees)
    ("rotate", [degrees, x, y]) => shift(x, y).after(rotation(degrees)).after(shift(-x, -y))
    ("skewX", [degrees]) => Transform { down: point(degrees.to_radians().tan(), 1.0) }
    ("skewY", [degrees]) => Transform { across: point(1.0, degrees.to_radians().tan()) }
    else => fail Problem { reason: "The transform “{name}” can't be read." }
  }
}

fn shift(x: F64, y: F64) -> Transform { Transform { origin: point(x, y) } }

fn rotation(degrees: F64) -> Transform {
  (sine, cosine) = (degrees.to_radians().sin(), degrees.to_radians().cos())
  Transform { across: point(cosine, sine), down: point(-sine, cosine) }
}
