// Finds where a steady bend briefly slackens. On the graph, that's a narrow notch.
import math { pi }
import ./point { to_units }
import ./profile { Profile, is_cusp }
import ./ruler { Ruler }

// A flat spot is judged against its shoulders, which are the next 30° of turning on each side. The
// allowance keeps rounding errors from settling a turn of exactly that.
const shoulder_turn = pi / 6.0 - 1e-12

// It bends less than this share of what the gentler shoulder does, and lasts until the second.
const deepest_share = 0.4
const edge_share = 0.6

// Both shoulders have to fit within this many of their radii. Otherwise it's the side of an oval
// or a box, which is meant to be flat.
const widest_in_radii = 1.8

// The shoulders have to be parts of one steady bend, and not a bowl and a little rounded corner.
const most_lopsided = 3.0

// This bounds the work on a long ripple that never turns as far as a shoulder.
const longest_walk = 300

// `from` and `to` are distances along the contour, and may lie on either side of its start.
pub data FlatSpot { from: Int, to: Int }

// A sample, with the length and the turn from there to the next one.
data Step { distance: Int, bend: F64, length: F64, turn: F64, is_blocked: Bool }

// `sharp` has the index of each joint that ends a bend.
pub fn find_flat_spots(profile: Profile, sharp: Set<Int>) -> List<FlatSpot> {
  (steps, ruler) = (steps_of(profile, sharp), profile.ruler())
  var spots = List<FlatSpot>()
  for index in 0..steps.size {
    if is_lowest(steps, index) and flat_spot_at(steps, index) is some(found) {
      spot = FlatSpot { from: ruler.place(found.from), to: ruler.place(found.to) }
      if not spots.has(spot) { spots.push(spot) }
    }
  }

  // A notch with several low points is found from each, and maybe with different edges. Keeping the
  // widest, and not the first, gives the same answer in either direction.
  spots.filter(spot => not spots.any(it => it != spot and it.holds(spot, ruler)))
}

fn FlatSpot.holds(self, other: FlatSpot, ruler: Ruler) -> Bool {
  if not ruler.is_closed { return @from <= other.from and other.to <= @to }
  ruler.span(@from, other.from) + ruler.span(other.from, other.to) <= ruler.span(@from, @to)
}

fn steps_of(profile: Profile, sharp: Set<Int>) -> List<Step> {
  var steps = List<Step>()
  for index, piece in profile.pieces {
    for i in 1..piece.samples.size {
      (from, to) = (piece.samples[i - 1], piece.samples[i])
      (length, turn) = (to_units(to.distance - from.distance), to.turned - from.turned)
      is_blocked = is_cusp(turn)
      steps.push(Step { distance: from.distance, bend: from.bend, length, turn, is_blocked })
    }

    // The step across a joint has no length. A corner or a loose end blocks the way, and so does a
    // cusp, whatever it's called.
    next = (index + 1) % profile.pieces.size
    turn = profile.pieces[next].entry_turn
    is_blocked = sharp.has(next) or is_cusp(turn) or (next == 0 and not profile.is_closed)
    steps.push(Step {
      distance: piece.last().distance,
      bend: piece.last().bend,
      length: 0.0,
      turn,
      is_blocked,
    })
  }

  steps
}

fn around(steps: [Step], index: Int) -> Step { steps[index.floor_mod(steps.size)] }

fn is_lowest(steps: [Step], index: Int) -> Bool {
  steps[index].bend.abs()
    <= min(around(steps, index - 1).bend.abs(), around(steps, index + 1).bend.abs())
}

fn flat_spot_at(steps: [Step], index: Int) -> FlatSpot? {
  (behind, ahead) = (try shoulder(steps, index, -1), try shoulder(steps, index, 1))
  if behind.side != ahead.side { return none }

  bend = min(behind.sharpest, ahead.sharpest)
  if max(behind.sharpest, ahead.sharpest) > bend * most_lopsided { return none }
  if steps[index].bend.abs() >= bend * deepest_share { return none }
  if (behind.length + ahead.length) * bend > widest_in_radii { return none }

  limit = bend * edge_share
  FlatSpot {
    from: edge(steps, index, -1, ahead.side, limit),
    to: edge(steps, index, 1, ahead.side, limit),
  }
}

// `side` is 1 for a shoulder that turns left, and -1 for one that turns right.
data Shoulder { side: F64, length: F64, sharpest: F64 }

// Walks forward if `way` is 1, and back if it's -1.
fn shoulder(steps: [Step], start: Int, way: Int) -> Shoulder? {
  var turn = 0.0, length = 0.0, leftmost = 0.0, rightmost = 0.0
  for count in 1..=min(longest_walk, steps.size) {
    reached = start + count * way
    crossed = around(steps, min(reached, reached - way))
    if crossed.is_blocked { return none }

    turn += crossed.turn
    length += crossed.length
    leftmost = max(leftmost, around(steps, reached).bend)
    rightmost = max(rightmost, -around(steps, reached).bend)
    if turn.abs() >= shoulder_turn {
      return Shoulder {
        side: turn.sign(),
        length,
        sharpest: if turn > 0.0 { leftmost } else { rightmost },
      }
    }
  }

  none
}

// The distance at which the bend recovers to `limit`. It does so within the shoulder.
fn edge(steps: [Step], start: Int, way: Int, side: F64, limit: F64) -> Int {
  var index = start
  while around(steps, index).bend * side < limit { index += way }
  around(steps, index).distance
}
