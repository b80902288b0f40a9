// Sizes as they'll be on the building.
import json { Json }
import ./bounds { Bounds }
import ./point { Point, to_length, to_units }

pub data Wall { millimeters_per_unit: F64 }
pub Wall is Json

// An outline with no width, such as one upright stroke, goes by its height.
pub fn wall_of(bounds: Bounds, meters_wide: F64) -> Wall {
  width = if bounds.width() * 1000.0 < bounds.size() { bounds.size() } else { bounds.width() }
  Wall { millimeters_per_unit: meters_wide * 1000.0 / width }
}

pub fn Wall.size(self, units: F64) -> Text { metric(units * @millimeters_per_unit) }
pub fn Wall.length(self, length: Int) -> Text { @size(to_units(length)) }

// How far apart two points are on the wall, in millionths of a millimeter.
pub fn Wall.gap(self, a: Point, b: Point) -> Int {
  to_length(a.distance(b) * @millimeters_per_unit)
}

// A size to about three figures.
pub fn metric(millimeters: F64) -> Text {
  if millimeters < 99.95 { return "{millimeters.round_to(1).without_exponent()} mm" }
  if millimeters < 999.5 { return "{millimeters.to_fixed(0)} mm" }
  "{(millimeters / 1000.0).round_to(if millimeters < 100_000.0 { 2 } else { 0 }).without_exponent()} m"
}

// A round size in full, for a mark on a scale, whose neighbor may differ only in a later figure.
pub fn exact_metric(millimeters: F64) -> Text {
  (amount, unit) = if millimeters < 1000.0 {
    (millimeters, "mm")
  } else {
    (millimeters / 1000.0, "m")
  }

  "{amount.round_to(9).without_exponent()} {unit}"
}

// The largest of 1, 2, 5, 10, 20 and so on that fits in `limit`.
pub fn round_number(limit: F64) -> F64 {
  power = 10.0.pow(limit.log10().floor())
  power * (if limit >= 5.0 * power { 5.0 } else if limit >= 2.0 * power { 2.0 } else { 1.0 })
}

expect [0.04, 39.66, 99.96, 999.4, 999.6, 12_345.0].map(metric)
  == ["0 mm", "39.7 mm", "100 mm", "999 mm", "1 m", "12.35 m"]

expect [1.0, 19.0, 20.0, 730.0].map(round_number) == [1.0, 10.0, 20.0, 500.0]
