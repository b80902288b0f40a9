// Unrolls a contour: what it's doing at each distance from its start.
import ./contour { Contour }
import ./curve { Curve }
import ./point { Point, to_length }
import ./ruler { Ruler }

const steps_per_curve = 32

// `turned` is how far the outline has turned left since its start, in radians.
pub data Sample { distance: Int, t: F64, at: Point, bend: F64, turned: F64 }

// Whether a turn from one sample to the next doubles back, which is no more to the left than the
// right.
pub fn is_cusp(turn: F64) -> Bool { turn.abs() > 2.0 }

// One curve of the contour. `entry_turn` is the break at the joint where it begins.
pub data Piece { curve: Curve, entry_turn: F64, samples: List<Sample> }

pub fn Piece.first(self) -> Sample { @samples[0] }
pub fn Piece.last(self) -> Sample { @samples[@samples.size - 1] }
pub fn Piece.length(self) -> Int { @last().distance - @first().distance }
pub fn Piece.turn(self) -> F64 { @last().turned - @first().turned }

pub data Profile { pieces: List<Piece>, length: Int, is_closed: Bool }

pub fn unroll(contour: Contour) -> Profile {
  var pieces = List<Piece>(), distance = 0, turned = 0.0
  for index, curve in contour.curves() {
    entry_turn = if contour.is_joint(index) {
      contour.curve_after(contour.previous(index)).arrival().turn_to(curve.departure())
    } else {
      0.0
    }

    piece = Piece { curve, entry_turn, samples: sample(curve, distance, turned + entry_turn) }
    (distance, turned) = (piece.last().distance, piece.last().turned)
    pieces.push(piece)
  }

  Profile { pieces, length: distance, is_closed: contour.is_closed }
}

fn sample(curve: Curve, start: Int, turned: F64) -> List<Sample> {
  first = Sample { distance: start, t: 0.0, at: curve.start, bend: bend_near(curve, 0.0), turned }
  if curve.is_straight() {
    length = max(to_length(curve.start.distance(curve.end)), 1)
    return [first, Sample { ..first, distance: start + length, t: 1.0, at: curve.end }]
  }

  var samples: List<Sample> = [first]
  for step in 1..=steps_per_curve {
    (last, t) = (samples[step - 1], F64(step) / F64(steps_per_curve))
    samples.push(Sample {
      distance: last.distance + max(to_length(curve.length_between(last.t, t)), 1),
      t,
      at: curve.at(t),
      bend: bend_near(curve, t),
      turned: last.turned + direction(curve, last.t).turn_to(direction(curve, t)),
    })
  }

  samples
}

// Where a curve stands still its curvature is infinite, so this reads it from just beside there.
fn bend_near(curve: Curve, t: F64) -> F64 { curve.bend(t) else curve.bend(beside(t)) else 0.0 }

fn direction(curve: Curve, t: F64) -> Point {
  if t <= 0.0 or curve.is_straight() { return curve.departure() }
  if t >= 1.0 { return curve.arrival() }
  curve.velocity(if curve.bend(t) is none { beside(t) } else { t })
}

fn beside(t: F64) -> F64 {
  if t < 0.5 { t + 0.02 } else { t - 0.02 }
}

// The distance of a node from the start.
pub fn Profile.stop(self, node: Int) -> Int {
  if node == @pieces.size { @length } else { @pieces[node].first().distance }
}

// The curve that the outline follows onward from this distance.
pub fn Profile.piece_at(self, distance: Int) -> read Piece {
  @pieces[max(@pieces.partition_point(it => it.first().distance <= distance) - 1, 0)]
}

// Where the outline is at some distance, which way it's heading, and how sharply it's bending.
pub data Pose { at: Point, heading: F64, bend: F64, turned: F64 }

pub fn Profile.pose(self, distance: Int) -> Pose { @piece_at(distance).pose(distance) }

pub fn Piece.pose(self, distance: Int) -> Pose {
  next = @samples.partition_point(it => it.distance <= distance).clamp(1, @samples.size - 1)
  (from, to) = (@samples[next - 1], @samples[next])
  share = (F64(distance - from.distance) / F64(to.distance - from.distance)).clamp(0.0, 1.0)
  t = from.t + (to.t - from.t) * share
  Pose {
    at: if @curve.is_straight() { from.at.toward(to.at, share) } else { @curve.at(t) },
    heading: direction(@curve, t).heading(),
    bend: bend_near(@curve, t),
    turned: from.turned + direction(@curve, from.t).turn_to(direction(@curve, t)),
  }
}

// The distance along the outline at which it comes closest to a point.
pub fn Profile.nearest(self, target: Point) -> Int {
  var best = 0, best_gap = F64.infinity()
  for piece in @pieces {
    for i in 1..piece.samples.size {
      (from, to) = (piece.samples[i - 1], piece.samples[i])
      step = to.at - from.at
      share = (step.along(target - from.at) / max(step.along(step), 1e-18)).clamp(0.0, 1.0)
      gap = from.at.toward(to.at, share).distance(target)
      if gap < best_gap {
        best = from.distance + (F64(to.distance - from.distance) * share).to_int_clamped()
        best_gap = gap
      }
    }
  }

  best
}

pub fn Profile.ruler(self) -> Ruler { Ruler { length: @length, is_closed: @is_closed } }
