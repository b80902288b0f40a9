// What the two cursors read.
import ./point { Point }
import ./profile { Profile }
import ./ruler { Stretch }

// `turn` is in radians to the left, and leaves out a corner that a cursor is standing on.
pub data Measurement {
  stretches: List<Stretch>,
  along: Int,
  across: F64,
  turn: F64,
  crosses_start: Bool,
}

pub fn measure(profile: Profile, a: Int, b: Int) -> Measurement {
  require profile.ruler().has(a), profile.ruler().has(b)

  // On a closed contour it's the way forward from A to B, and on an open one the way between them.
  claim result.along
    == (if profile.is_closed { (b - a).floor_mod(profile.length) } else { (b - a).abs() })

  // It says "through the start" just when some of that way is on each side of the start.
  claim result.crosses_start == (profile.is_closed and a + result.along > profile.length)

  // What's highlighted is all of that way, once, and nothing else.
  spec from = if profile.is_closed { a } else { min(a, b) }
  claim every part in result.stretches { 0 <= part.from < part.to <= profile.length }
  claim every at in 0..profile.length {
    is_passed = (at - from).floor_mod(profile.length) < result.along
    result.stretches.count(it => it.from <= at < it.to) == Int(is_passed)
  }

  ruler = profile.ruler()
  stretches = ruler.between(a, b).filter(it => it.length() > 0)
  crosses_start = stretches.size == 2
  turn_at_start = if crosses_start { profile.pieces[0].entry_turn } else { 0.0 }
  Measurement {
    along: ruler.span(a, b),
    across: profile.pose(a).at.distance(profile.pose(b).at),
    turn: stretches.sum(it => turn_within(profile, it)) + turn_at_start,
    crosses_start,
    stretches,
  }
}

fn turn_within(profile: Profile, stretch: Stretch) -> F64 {
  profile.piece_at(stretch.to - 1).pose(stretch.to).turned - profile.pose(stretch.from).turned
}

// Points close enough together to draw a stretch with straight lines.
pub fn trace_of(profile: Profile, stretch: Stretch) -> List<Point> {
  var points: List<Point> = [profile.pose(stretch.from).at]
  for piece in profile.pieces {
    for sample in piece.samples {
      if stretch.from < sample.distance < stretch.to { points.push(sample.at) }
    }
  }

  points.push(profile.pose(stretch.to).at)
  points
}
