import math { pi, tau }
import ./curve { Curve, line }
import ./point { Point, point }

// Part of an ellipse, as SVG's A command gives it. `tilt` is in radians.
pub data Arc {
  start: Point,
  end: Point,
  radii: Point,
  tilt: F64,
  is_large: Bool,
  is_clockwise: Bool,
}

// The arc as cubic curves of up to a quarter turn, which is how a drawing program would hold it.
pub fn Arc.curves(self) -> List<Curve> {
  if @start == @end { return [] }
  if min(@radii.x.abs(), @radii.y.abs()) < 1e-6 { return [line(@start, @end)] }

  // The work is done on a circle of radius 1, with the chord's middle at the origin. Radii that
  // are too small to span the chord grow until they do.
  tilted = rotated((@start - @end) / 2.0, -@tilt)
  squashed = point(tilted.x / @radii.x.abs(), tilted.y / @radii.y.abs())
  growth = max(squashed.length(), 1.0)
  radii = point(@radii.x.abs(), @radii.y.abs()) * growth
  pieces = unit_arc(squashed / growth, @is_large, @is_clockwise)

  middle = @start.toward(@end, 0.5)
  var curves = pieces.map(piece => piece.moved(it => {
    middle + rotated(point(it.x * radii.x, it.y * radii.y), @tilt)
  }))

  curves[0].start = @start
  curves[curves.size - 1].end = @end
  curves
}

// An arc of radius 1, from `start` to the point opposite it across the origin.
fn unit_arc(start: Point, is_large: Bool, is_clockwise: Bool) -> List<Curve> {
  half_chord = min(start.length(), 1.0)
  if half_chord < 1e-12 { return [line(start, start * -1.0)] }

  side = if is_large == is_clockwise { -1.0 } else { 1.0 }
  center = point(start.y, -start.x) * (side * (1.0 - half_chord * half_chord).sqrt() / half_chord)
  small_sweep = 2.0 * half_chord.asin()
  sweep = if is_large { tau - small_sweep } else { small_sweep }

  // The allowance keeps a quarter turn that's been rounded up in one piece.
  count = (sweep / (pi / 2.0) - 0.01).ceil().to_int_clamped(1, 4)
  step = (if is_clockwise { sweep } else { -sweep }) / F64(count)
  handle = 4.0 / 3.0 * (step / 4.0).tan()
  List.filled_by(count, i => {
    (from, to) =
      (rotated(start - center, step * F64(i)), rotated(start - center, step * F64(i + 1)))
    Curve {
      start: center + from,
      start_handle: center + from + point(-from.y, from.x) * handle,
      end_handle: center + to - point(-to.y, to.x) * handle,
      end: center + to,
    }
  })
}

// Turns a step clockwise on the screen, as SVG's angles do.
fn rotated(step: Point, angle: F64) -> Point {
  point(step.x * angle.cos() - step.y * angle.sin(), step.x * angle.sin() + step.y * angle.cos())
}
