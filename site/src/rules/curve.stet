import ./point { Point }

// A cubic Bézier curve. A straight line is one whose handles sit on its ends.
pub data Curve { start: Point, start_handle: Point, end_handle: Point, end: Point }

pub fn line(start: Point, end: Point) -> Curve {
  Curve { start, start_handle: start, end_handle: end, end }
}

pub fn quadratic(start: Point, handle: Point, end: Point) -> Curve {
  Curve {
    start,
    start_handle: start.toward(handle, 2.0 / 3.0),
    end_handle: end.toward(handle, 2.0 / 3.0),
    end,
  }
}

pub fn Curve.reversed(self) -> Curve {
  Curve { start: @end, start_handle: @end_handle, end_handle: @start_handle, end: @start }
}

pub fn Curve.points(self) -> List<Point> { [@start, @start_handle, @end_handle, @end] }

// The length of the path through the handles, which is never less than the curve's own.
pub fn Curve.reach(self) -> F64 {
  @start.distance(@start_handle) + @start_handle.distance(@end_handle) + @end_handle.distance(@end)
}

// Exports often write a line as a curve, with handles that rounding has left a hair off it. One
// that doubles back anywhere isn't a line, since it covers more than its chord. Merging two
// points can leave a line with no length.
pub fn Curve.is_straight(self) -> Bool {
  if @start == @end { return @start_handle == @start and @end_handle == @end }

  chord = @end - @start
  slack = chord.along(chord) / 5000.0
  chord.leftward(@start_handle - @start).abs() < slack
    and chord.leftward(@end_handle - @start).abs() < slack
    and @keeps_going(chord, slack)
}

// Its speed along `ahead` is a quadratic that's weighted by the three steps between its control
// points. That's never negative if the outer two aren't, and they make up for the middle one.
fn Curve.keeps_going(self, ahead: Point, slack: F64) -> Bool {
  (first, last) = (ahead.along(@start_handle - @start), ahead.along(@end - @end_handle))
  middle = ahead.along(@end_handle - @start_handle)
  min(first, last) > -slack and middle + (max(first, 0.0) * max(last, 0.0)).sqrt() > -slack
}

// The step to its first handle. If that's pulled in, the next control point decides.
fn Curve.first_step(self) -> Point {
  if @start_handle != @start { return @start_handle - @start }
  if @end_handle != @start { return @end_handle - @start }
  @end - @start
}

// The point at `t`, which runs from 0 at the start to 1 at the end.
pub fn Curve.at(self, t: F64) -> Point {
  u = 1.0 - t
  @start * (u * u * u)
    + @start_handle * (3.0 * u * u * t)
    + @end_handle * (3.0 * u * t * t)
    + @end * (t * t * t)
}

// The same curve in two parts, cut where `t` is a half.
pub fn Curve.halves(self) -> List<Curve> {
  (first, last) = (@start.toward(@start_handle, 0.5), @end.toward(@end_handle, 0.5))
  between = @start_handle.toward(@end_handle, 0.5)
  (before, after) = (first.toward(between, 0.5), last.toward(between, 0.5))
  middle = before.toward(after, 0.5)
  [
    Curve { start: @start, start_handle: first, end_handle: before, end: middle },
    Curve { start: middle, start_handle: after, end_handle: last, end: @end },
  ]
}

pub fn Curve.velocity(self, t: F64) -> Point {
  u = 1.0 - t
  (@start_handle - @start) * (3.0 * u * u)
    + (@end_handle - @start_handle) * (6.0 * u * t)
    + (@end - @end_handle) * (3.0 * t * t)
}

fn Curve.acceleration(self, t: F64) -> Point {
  middle = @end_handle - @start_handle
  (middle - (@start_handle - @start)) * (6.0 * (1.0 - t))
    + (@end - @end_handle - middle) * (6.0 * t)
}

// Which way the curve sets off.
pub fn Curve.departure(self) -> Point {
  if @is_straight() { @end - @start } else { @first_step() }
}

pub fn Curve.arrival(self) -> Point { @reversed().departure() * -1.0 }

// The curvature at `t`, which is one over the radius, and positive in a bend to the left. It's
// none where the curve stands still, as it does at a handle that's pulled in.
pub fn Curve.bend(self, t: F64) -> F64? {
  if @is_straight() { return 0.0 }
  velocity = @velocity(t)
  speed = velocity.length()
  if speed <= @reach() * 1e-9 { return none }
  velocity.leftward(@acceleration(t)) / (speed * speed * speed)
}

// The length from one `t` to a nearby one, by Simpson's rule.
pub fn Curve.length_between(self, from: F64, to: F64) -> F64 {
  middle = @velocity((from + to) / 2.0).length()
  (@velocity(from).length() + 4.0 * middle + @velocity(to).length()) * (to - from) / 6.0
}

// The curve with each of its control points moved.
pub fn Curve.moved(self, move: fn(Point) -> Point) -> Curve {
  Curve {
    start: move(@start),
    start_handle: move(@start_handle),
    end_handle: move(@end_handle),
    end: move(@end),
  }
}
