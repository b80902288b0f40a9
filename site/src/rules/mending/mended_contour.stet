// Makes every mend on one contour that stays within the allowance and spoils no other joint. It
// doesn't look at the ink, so only mended_outline.stet can say whether these mends may be kept.
import ../contour { Contour, Node }
import ../joints { Joint, judge }
import ../point { Point, to_length }
import ../tolerances { Tolerances }
import ./mend { Mend, mend_of, with_mend }
import ./mend_effects { Neighbor, furthest_move, judge_after, neighbors_of }
import ./terms { Terms }

// How far a mend may change a break that isn't its own, in thousandths of a degree.
const most_change = 100

// A contour, and what's been made of it. Each of its nodes stands for a run of the original's,
// which is given by their indexes, and has more than one if they've been merged.
pub type MendedContour {
  pub readonly terms: Terms,
  pub readonly original: Contour,
  pub readonly contour: Contour,
  pub readonly runs: List<List<Int>>,
}
  // No point is lost track of.
  claim @runs.size == @contour.nodes.size and @contour.is_closed == @original.is_closed
  claim every run in @runs { is_run_of(run, @original) }
  claim every k in 0..@original.nodes.size {
    any run in @runs { run.has(k) }
  }
  // Nothing is further than the allowance from where it began.
  claim every i, run in @runs {
    is_within_allowance(run, @original, @contour.nodes[i], @terms)
  }
  // A joint that has a call is just where it was, and still breaks within 0.1° of how it did.
  claim every i, run in @runs { keeps_calls(run, @original, @contour, i, @terms.tolerances) }
  // A smooth joint or a corner is still one, unless it was an end of a line that was removed.
  claim every i, run in @runs { is_unspoiled(run, @original, @contour, i, @terms.tolerances) }

pub spec fn is_run_of(run: [Int], original: Contour) -> Bool {
  run.size > 0 and every k in run { 0 <= k < original.nodes.size }
}

// Distances on the wall are compared to a millionth of a millimeter.
spec fn is_near(from: Point, to: Point, terms: Terms) -> Bool {
  identical(from, to)
    or to_length(from.distance(to) * terms.wall.millimeters_per_unit) <= to_length(terms.allowance)
}

pub spec fn is_within_allowance(run: [Int], original: Contour, now: Node, terms: Terms) -> Bool {
  require is_run_of(run, original)

  is_near(original.nodes[run[0]].handle_in, now.handle_in, terms)
    and is_near(original.nodes[run[run.size - 1]].handle_out, now.handle_out, terms)
    and every k in run { is_near(original.nodes[k].at, now.at, terms) }
}

spec fn keeps_calls(
  run: [Int],
  original: Contour,
  contour: Contour,
  index: Int,
  tolerances: Tolerances,
) -> Bool {
  require is_run_of(run, original), 0 <= index < contour.nodes.size

  k = run[0]
  change = judge(contour, index, tolerances).angle() - judge(original, k, tolerances).angle()
  if run.size > 1 {
    every merged in run { not is_called(original, merged) }
  } else if is_called(original, k) {
    contour.is_joint(index)
      and identical(contour.nodes[index], original.nodes[k])
      and change.abs() <= 100
  } else {
    true
  }
}

spec fn is_called(contour: Contour, index: Int) -> Bool {
  contour.is_joint(index) and contour.nodes[index].call is not none
}

spec fn is_unspoiled(
  run: [Int],
  original: Contour,
  contour: Contour,
  index: Int,
  tolerances: Tolerances,
) -> Bool {
  require is_run_of(run, original), 0 <= index < contour.nodes.size

  was = judge(original, run[0], tolerances).verdict
  if run.size == 1 and original.is_joint(run[0]) and was != :accident {
    contour.is_joint(index) and judge(contour, index, tolerances).verdict == was
  }
}

// What one mend may do to another joint.
spec fn is_no_worse(was: Joint, now: Joint) -> Bool {
  (now.verdict == was.verdict or (was.verdict == :accident and now.verdict == :smooth))
    and ((was.cause != :kink and now.cause != :kink) or now.angle() <= was.angle() + 100)
}

pub fn left_alone(original: Contour, terms: Terms) -> MendedContour {
  claim identical((result.original, result.contour, result.terms), (original, original, terms))

  MendedContour {
    terms,
    original,
    contour: original,
    runs: List.filled_by(original.nodes.size, i => [i]),
  }
}

pub fn mend_contour(original: Contour, terms: Terms) -> MendedContour {
  claim identical((result.original, result.terms), (original, terms))

  var work = left_alone(original, terms)

  // A mend that's refused isn't tried again until something near it changes.
  var turns = List.filled_by(original.nodes.size, i => work.turn_of(i))
  while first_in(turns) is some(index) {
    turns[index] = none
    mend = work.try_mending(index) else continue
    if mend.removed() is some(removed) { _ = turns.remove(removed) }
    for step in -influence..=influence {
      near = (mend.index() + step).floor_mod(turns.size)
      turns[near] = work.turn_of(near)
    }
  }

  work
}

// Whether a joint may be mended depends on nodes this far away: the other end of its line, the
// joint beyond that, and the far end of that joint's other curve.
const influence = 3

// An accident's place in the queue.
data Turn { is_after_strays: Bool, number: Int }
Turn is Ordered

fn MendedContour.turn_of(self, index: Int) -> Turn? {
  if not @contour.is_joint(index) { return none }
  joint = judge(@contour, index, @terms.tolerances)
  if joint.verdict != :accident { return none }
  Turn { is_after_strays: joint.cause != :stray, number: joint.number }
}

fn first_in(turns: [Turn?]) -> Int? {
  var first: (Turn, Int)? = none
  for index, waiting in turns {
    turn = waiting else continue
    if first is some((earliest, _)) and earliest <= turn { continue }
    first = (turn, index)
  }

  first?.1
}

// Makes a joint's mend, if it has one that's allowed.
fn MendedContour.try_mending(edit self, index: Int) -> Mend? {
  claim identical((@original, @terms), old (@original, @terms))
  claim if result is none { identical(self, old self) }

  // No other joint is spoiled, however far away it is.
  claim if result is some(mend) {
    before = old @contour
    mend.fits(before)
      and identical(@contour, with_mend(before, mend))
      and every i in 0..before.nodes.size {
        if before.is_joint(i) and i != mend.first and i != mend.last {
          is_no_worse(
            judge(before, i, @terms.tolerances),
            judge_after(mend, before, i, @terms.tolerances),
          )
        }
      }
  }

  if not @contour.is_joint(index) or @contour.nodes[index].call is not none { return none }

  mend = try mend_of(@contour, index, @terms.tolerances)
  run = if mend.first == mend.last { @runs[index] } else { @runs[mend.first] + @runs[mend.last] }
  if @move_of(run, mend.node) > to_length(@terms.allowance) { return none }
  if not @spares_the_others(mend) { return none }

  prove every i, other in @runs {
    if i != mend.first and i != mend.last {
      (after, moved) = (with_mend(@contour, mend), mend.new_index(i))
      keeps_calls(other, @original, after, moved, @terms.tolerances)
        and is_unspoiled(other, @original, after, moved, @terms.tolerances)
    }
  } by {
    prove keeps_calls(other, @original, @contour, i, @terms.tolerances)
    prove is_unspoiled(other, @original, @contour, i, @terms.tolerances)
  }

  @contour = with_mend(@contour, mend)
  @runs[mend.index()] = run
  if mend.removed() is some(removed) { _ = @runs.remove(removed) }
  mend
}

fn MendedContour.move_of(self, run: [Int], now: Node) -> Int {
  furthest_move(run.map(i => @original.nodes[i]), now, @terms.wall)
}

fn MendedContour.spares_the_others(self, mend: Mend) -> Bool {
  require mend.fits(@contour)

  spec tolerances = @terms.tolerances
  claim every i, run in @runs {
    if result and @contour.is_joint(i) and i != mend.first and i != mend.last {
      now = judge_after(mend, @contour, i, tolerances)
      change = now.angle() - judge(@original, run[0], tolerances).angle()
      with_mend(@contour, mend).is_joint(mend.new_index(i))
        and is_no_worse(judge(@contour, i, tolerances), now)
        and (not is_called(@original, run[0]) or change.abs() <= 100)
    }
  }

  is_spared = not neighbors_of(mend, @contour, @terms.tolerances).any(it => @harms(it))
  prove every i, run in @runs {
    if is_spared and is_called(@original, run[0]) and i != mend.first and i != mend.last {
      now = judge_after(mend, @contour, i, tolerances)
      (now.angle() - judge(@original, run[0], tolerances).angle()).abs() <= 100
    }
  } by {
    spec was = judge(@contour, i, tolerances)
    spec after = judge_after(mend, @contour, i, tolerances)
    prove keeps_calls(run, @original, @contour, i, tolerances)
    prove run.has(run[0])
    prove @contour.is_joint(i) and @contour.nodes[i].call is not none
    prove (was.angle() - judge(@original, run[0], tolerances).angle()).abs() <= 100
    if neighbors_of(mend, @contour, tolerances).has(Neighbor { was, now: after }) {
      prove not @harms(Neighbor { was, now: after })
    } else {
      prove after.angle() == was.angle()
    }
  }

  is_spared
}

fn MendedContour.harms(self, neighbor: Neighbor) -> Bool {
  (was, now) = (neighbor.was, neighbor.now)
  if @contour.nodes[was.index].call is not none {
    at_first = judge(@original, @runs[was.index][0], @terms.tolerances)
    if (now.angle() - at_first.angle()).abs() > most_change { return true }
  }

  if (was.cause == :kink or now.cause == :kink) and now.angle() - was.angle() > most_change {
    return true
  }

  now.verdict != was.verdict and (was.verdict, now.verdict) != (:accident, :smooth)
}

pub fn MendedContour.has_mends(self) -> Bool { @contour != @original }

// The furthest that any point or handle is from where it began.
pub fn MendedContour.furthest_move(self) -> Int {
  var furthest = 0
  for i, run in @runs { furthest = max(furthest, @move_of(run, @contour.nodes[i])) }
  furthest
}

// Where one of the original's nodes is now, or the node that it was merged into.
pub fn MendedContour.new_index(self, index: Int) -> Int {
  @runs.find_where(it => it.has(index)) else panic("every node is in a run")
}

// Where a node was in the original. Of several that were merged, it's the one that stayed.
pub fn MendedContour.old_index(self, index: Int) -> Int {
  number = @contour.nodes[index].number
  @runs[index].first_where(k => @original.nodes[k].number == number) else panic("one of them stays")
}

// Whether a node is just as it was, with no other merged into it.
pub fn MendedContour.is_untouched(self, index: Int) -> Bool {
  @runs[index].size == 1 and @contour.nodes[index] == @original.nodes[@runs[index][0]]
}
