import json { Json }

// A position or a step in the drawing's own units. As in SVG, y points down.
pub data Point { x: F64 = 0.0, y: F64 = 0.0 }
pub Point is vector
pub Point is Json

pub fn point(x: F64, y: F64) -> Point { Point { x, y } }

pub fn Point.length(self) -> F64 { (@x * @x + @y * @y).sqrt() }
pub fn Point.distance(self, other: Point) -> F64 { (other - self).length() }
pub fn Point.toward(self, other: Point, share: F64) -> Point { self + (other - self) * share }
pub fn Point.along(self, other: Point) -> F64 { @x * other.x + @y * other.y }

// Positive if `other` points to the left of this step, as it's seen on the screen.
pub fn Point.leftward(self, other: Point) -> F64 { @y * other.x - @x * other.y }

// The angle from this step to another, in radians. A turn to the left is positive.
pub fn Point.turn_to(self, other: Point) -> F64 { @leftward(other).atan2(@along(other)) }

// The step's direction in radians, counterclockwise from east.
pub fn Point.heading(self) -> F64 { (-@y).atan2(@x) }

// A step of length one in the given direction.
pub fn step_at(heading: F64) -> Point { point(heading.cos(), -heading.sin()) }

// Rounding to millionths lets points that should coincide do so, after sums such as 0.1 + 0.2.
// Adding zero turns a negative zero into a plain one.
pub fn Point.rounded(self) -> Point { point(@x.round_to(6) + 0.0, @y.round_to(6) + 0.0) }

// The point as path data writes it.
pub fn Point.written(self) -> Text { "{@x.without_exponent()} {@y.without_exponent()}" }

// A length in millionths of a unit. Rules compare and add these, since whole numbers are exact.
pub type Length = Int where 0 <= it <= longest
pub const longest = 1_000_000_000_000_000
const lengths_per_unit = 1e6

pub fn to_length(units: F64) -> Length {
  (units * lengths_per_unit).round().to_int_clamped(0, longest)
}

pub fn to_units(length: Int) -> F64 { F64(length) / lengths_per_unit }
