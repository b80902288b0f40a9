// Lays out the graph. Positions are percentages of its width and height, so CSS can size it.
import ../rules/point { to_units }
import ../rules/profile { Profile }
import ../rules/wall { Wall, exact_metric, round_number }
import ./bend_scale { BendScale, bend_scale }

// The room that's kept above and below the line, for labels.
const top_margin = 16.0
const bottom_margin = 12.0

// It shows `span` of the contour, beginning at the distance `from`.
pub data Plot { from: F64, span: F64, scale: BendScale }

// `start` is the share of the contour that's scrolled off to the left.
pub fn plot_of(profile: Profile, start: F64 = 0.0, zoom: F64 = 1.0) -> Plot {
  length = F64(profile.length)
  Plot { from: start * length, span: length / zoom, scale: bend_scale(profile) }
}

pub fn Plot.x(self, distance: Int) -> F64 { (F64(distance) - @from) / @span * 100.0 }
pub fn Plot.shows(self, distance: Int) -> Bool { -0.001 <= @x(distance) <= 100.001 }

pub fn Plot.distance_at(self, x: F64) -> Int {
  (@from + @span * x / 100.0).round().to_int_clamped()
}

// The axis moves off center for a contour that bends mostly one way, but never to the very edge.
pub fn Plot.y(self, bend: F64) -> F64 {
  least = max(max(@scale.highest, -@scale.lowest), 1.0) / 5.0
  (top, bottom) = (max(@scale.highest, least), min(@scale.lowest, -least))
  top_margin + (top - @scale.height(bend)) / (top - bottom) * (100.0 - top_margin - bottom_margin)
}

// Path data for the line, and for the areas between it and the axis.
pub data Trace { line: Text, left: Text, right: Text }

pub fn Plot.trace(self, profile: Profile) -> Trace {
  pieces =
    profile.pieces.filter(it => @x(it.last().distance) >= 0.0 and @x(it.first().distance) <= 100.0)
  points = pieces.flat_map(piece => piece.samples.map(it => (@x(it.distance), @y(it.bend))))
  axis = @y(0.0)
  Trace {
    line: through(points),
    left: area(points.map(((x, y)) => (x, min(y, axis))), axis),
    right: area(points.map(((x, y)) => (x, max(y, axis))), axis),
  }
}

fn through(points: [(F64, F64)]) -> Text {
  "M{points.map(((x, y)) => "{x.to_fixed(2)} {y.to_fixed(2)}").join("L")}"
}

fn area(points: [(F64, F64)], axis: F64) -> Text {
  (first, _) = points.first() else return ""
  "{through(points)}V{axis.to_fixed(2)}H{first.to_fixed(2)}Z"
}

pub data Tick { position: F64, label: Text }

// Round distances on the wall.
pub fn Plot.distance_ticks(self, wall: Wall) -> List<Tick> {
  per_length = to_units(1) * wall.millimeters_per_unit
  step = round_number(@span * per_length / 4.0)
  first = (@from * per_length / step).ceil()
  ticks = List.filled_by(12, i => {
    millimeters = (first + F64(i)) * step
    Tick {
      position: @x((millimeters / per_length).round().to_int_clamped()),
      label: exact_metric(millimeters),
    }
  })

  ticks.filter(it => it.position <= 96.0)
}

// Round radii on the wall, outward from the axis on each side, with room between their labels.
pub fn Plot.radius_ticks(self, wall: Wall) -> List<Tick> {
  var ticks = List<Tick>()
  for side in [1.0, -1.0] {
    var last = @y(0.0)
    var millimeters = round_number(8.0 * wall.millimeters_per_unit / @scale.typical)
    for _ in 0..8 {
      y = @y(side * wall.millimeters_per_unit / millimeters)
      if (y - last).abs() >= 11.0 and 12.0 <= y <= 86.0 {
        ticks.push(Tick { position: y, label: exact_metric(millimeters) })
        last = y
      }

      millimeters = round_number(millimeters * 0.9)
    }
  }

  ticks
}
