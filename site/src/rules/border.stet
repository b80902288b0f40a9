// How closed contours lie to each other: inside, touching or apart. Curves are only cut into
// smaller spans where they come close to something.
import ./bounds { Bounds, bounds_of }
import ./contour { Contour }
import ./curve { Curve }
import ./point { Point }

// A part of a curve. It stays within `bulge` of its chord, the line between its ends.
data Span { curve: Curve, box: Bounds, bulge: F64 }

// A closed contour. What comes within `slack` of it is touching it.
pub type Border { spans: List<Span>, pub readonly box: Bounds, nodes_box: Bounds, slack: F64 }

pub fn border_of(contour: Contour) -> Border {
  box = bounds_of(contour.curves().flat_map(it => it.points()))

  // Points are rounded to millionths, so the slack has to cover a few of those.
  slack = (box.size() + 4.0) * 1e-6
  Border {
    spans: contour.curves().flat_map(it => span_of(it).without_loops(slack)),
    nodes_box: bounds_of(contour.nodes.map(it => it.at)),
    box,
    slack,
  }
}

// Whether no part of it is outside the other. It may touch it, or run along it.
pub fn Border.lies_in(self, outer: Border) -> Bool {
  @may_fit(outer) and @spans.all(it => it.lies_in(outer, outer.spans))
}

// Whether it's the same shape, wherever each starts and whichever way it runs.
pub fn Border.is_copy_of(self, other: Border) -> Bool {
  other.may_fit(self) and @lies_in(other) and other.lies_in(self)
}

fn Border.may_fit(self, outer: Border) -> Bool { outer.box.holds(@nodes_box, outer.slack) }

// Whether the boxes round them overlap or touch.
pub fn Border.is_near(self, other: Border) -> Bool {
  @box.is_near(other.box, max(@slack, other.slack))
}

pub fn Border.touches(self, other: Border) -> Bool {
  slack = max(@slack, other.slack)
  @is_near(other) and @spans.any(a => other.spans.any(b => a.meets(b, slack)))
}

pub fn Border.touches_itself(self) -> Bool {
  any i in 0..@spans.size { @spans[..i].any(it => it.meets(@spans[i], @slack)) }
}

// How many times it goes round a point, counterclockwise. It surrounds the point unless that's 0.
pub fn Border.winding(self, at: Point) -> Int { @spans.sum(it => it.crossings(at, @slack)) }

// 1 if it runs counterclockwise on the whole, and otherwise -1. That's the sign of its area.
pub fn Border.sense(self) -> Int {
  area = @spans.sum(span => {
    Curve { start: a, start_handle: b, end_handle: c, end: d } =
      span.curve.moved(it => it - @box.low)
    a.leftward(b * 2.0 + c + d / 3.0) + b.leftward(c + d) + c.leftward(d * 2.0)
  })

  if area > 0.0 { 1 } else { -1 }
}

fn span_of(curve: Curve) -> Span {
  bulge = max(from_chord(curve, curve.start_handle), from_chord(curve, curve.end_handle))
  Span { curve, box: bounds_of(curve.points()), bulge }
}

fn Span.is_bent(self, slack: F64) -> Bool { @bulge > slack / 4.0 }

// Its two halves, unless it's as good as straight already.
fn Span.finer(self, slack: F64) -> List<Span> {
  if @is_bent(slack) { @curve.halves().map(span_of) } else { [self] }
}

// Cuts it into spans that each keep heading along their chord, and so can't cross themselves.
fn Span.without_loops(self, slack: F64) -> List<Span> {
  (points, chord) = (@curve.points(), @curve.end - @curve.start)
  is_onward = every i in 1..4 { (points[i] - points[i - 1]).along(chord) >= 0.0 }
  if not @is_bent(slack) or (is_onward and chord != Point {}) { return [self] }
  @finer(slack).flat_map(it => it.without_loops(slack))
}

// How often it crosses the line that runs east from a point: 1 for going up, and -1 for down.
fn Span.crossings(self, at: Point, slack: F64) -> Int {
  if at.y < @box.low.y or at.y > @box.high.y { return 0 }
  if @is_bent(slack) and from_chord(@curve, at) <= @bulge + slack {
    return @finer(slack).sum(it => it.crossings(at, slack))
  }

  (was_below, is_below) = (@curve.start.y > at.y, @curve.end.y > at.y)
  if was_below == is_below or (side_of(@curve, at) > 0.0) != was_below { return 0 }
  if was_below { 1 } else { -1 }
}

fn Span.may_meet(self, other: Span, slack: F64) -> Bool {
  @box.is_near(other.box, slack)
    and between_chords(@curve, other.curve) <= @bulge + other.bulge + slack
}

// Two spans don't count as meeting at the point where one carries on from the other.
fn Span.meets(self, other: Span, slack: F64) -> Bool {
  if not @may_meet(other, slack) { return false }
  if other.bulge > @bulge { return other.meets(self, slack) }
  if @is_bent(slack) { return @finer(slack).any(it => it.meets(other, slack)) }
  @curve.end != other.curve.start and @curve.start != other.curve.end
}

// `spans` has every part of `outer` that this may meet.
fn Span.lies_in(self, outer: Border, spans: [Span]) -> Bool {
  slack = outer.slack
  near = spans.filter(it => @may_meet(it, slack))
  if near.is_empty() { return outer.winding(@curve.start) != 0 }
  if near.any(it => runs_along(@curve, it.curve, slack)) { return true }
  if @is_bent(slack) or near.any(it => it.is_bent(slack)) {
    finer = near.flat_map(it => it.finer(slack))
    return @finer(slack).all(it => it.lies_in(outer, finer))
  }

  // These are all lines now. Between one meeting and the next, this is all inside or all outside.
  stops = (near.flat_map(it => meetings(@curve, it.curve)) + [0.0, 1.0]).sorted()
  var next = 1
  while next < stops.size {
    at = @curve.start.toward(@curve.end, (stops[next - 1] + stops[next]) / 2.0)
    is_on_edge = near.any(it => from_chord(it.curve, at) <= slack)
    layers = if is_on_edge { 1 } else { outer.winding(at).abs() }
    if layers == 0 { return false }

    // It takes a meeting to get out of each layer.
    next += layers
  }

  true
}

// Two curves are never further apart than their control points are.
fn runs_along(curve: Curve, other: Curve, slack: F64) -> Bool {
  [other, other.reversed()].any(it => {
    curve.start.distance(it.start) <= slack
      and curve.start_handle.distance(it.start_handle) <= slack
      and curve.end_handle.distance(it.end_handle) <= slack
      and curve.end.distance(it.end) <= slack
  })
}

// The shares of the way along one chord at which another may join it, cross it or leave it.
fn meetings(curve: Curve, other: Curve) -> List<F64> {
  ends: List<F64> = [share_along(curve, other.start), share_along(curve, other.end)]
  if not straddles(curve, other) { return ends }
  (from, to) = (side_of(other, curve.start), side_of(other, curve.end))
  ends + [from / (from - to)]
}

fn between_chords(a: Curve, b: Curve) -> F64 {
  if straddles(a, b) and straddles(b, a) { return 0.0 }
  from_a = min(from_chord(a, b.start), from_chord(a, b.end))
  min(from_a, min(from_chord(b, a.start), from_chord(b, a.end)))
}

// Whether a curve's ends are on opposite sides of another's chord.
fn straddles(curve: Curve, other: Curve) -> Bool {
  side_of(other, curve.start) * side_of(other, curve.end) < 0.0
}

// Positive if the point is to the left of the curve's chord.
fn side_of(curve: Curve, at: Point) -> F64 { (curve.end - curve.start).leftward(at - curve.start) }

fn from_chord(curve: Curve, at: Point) -> F64 {
  curve.start.toward(curve.end, share_along(curve, at)).distance(at)
}

// Where the chord comes closest to a point, from 0 at its start to 1 at its end.
fn share_along(curve: Curve, at: Point) -> F64 {
  chord = curve.end - curve.start
  (chord.along(at - curve.start) / max(chord.along(chord), 1e-18)).clamp(0.0, 1.0)
}
