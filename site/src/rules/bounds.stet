import ./point { Point, point }

// The upright box round some points.
pub data Bounds { low: Point, high: Point }

pub fn bounds_of(points: [Point]) -> Bounds {
  first = points.first() else Point {}
  var low = first, high = first
  for at in points {
    low = point(min(low.x, at.x), min(low.y, at.y))
    high = point(max(high.x, at.x), max(high.y, at.y))
  }

  Bounds { low, high }
}

pub fn Bounds.width(self) -> F64 { @high.x - @low.x }
pub fn Bounds.height(self) -> F64 { @high.y - @low.y }
pub fn Bounds.middle(self) -> Point { @low.toward(@high, 0.5) }

// The longer side. It's never zero, so it's safe to scale by.
pub fn Bounds.size(self) -> F64 { max(max(@width(), @height()), 1e-6) }

// Whether the boxes overlap, or come within `slack` of it.
pub fn Bounds.is_near(self, other: Bounds, slack: F64) -> Bool {
  max(@low.x - other.high.x, other.low.x - @high.x) <= slack
    and max(@low.y - other.high.y, other.low.y - @high.y) <= slack
}

// Whether the other box sticks out of this one by no more than `slack`.
pub fn Bounds.holds(self, other: Bounds, slack: F64) -> Bool {
  max(@low.x - other.low.x, other.high.x - @high.x) <= slack
    and max(@low.y - other.low.y, other.high.y - @high.y) <= slack
}
