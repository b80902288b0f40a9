// Mend all: makes every mend that stays within the designer's allowance and does no harm.
import ./contour { Contour, Node }
import ./joints { classify, judge }
import ./mend_effects { Neighbor, furthest_move, neighbors_of }
import ./mending { Mend, mend_of, with_mend }
import ./point { to_length }
import ./tolerances { Tolerances }
import ./wall { Wall }

// How far a mend may change a break that isn't its own, in thousandths of a degree.
const most_change = 100

// The allowance is in millimeters on the wall.
pub data Terms { allowance: F64, wall: Wall, tolerances: Tolerances }

// A contour, and what's been made of it. Each of its nodes stands for a run of the original's,
// which is given by their indexes, and has more than one if they've been merged.
pub type Cleanup {
  pub readonly terms: Terms,
  pub readonly original: Contour,
  pub readonly contour: Contour,
  pub readonly runs: List<List<Int>>,
}

pub fn clean_up(original: Contour, terms: Terms) -> Cleanup {
  size = original.nodes.size
  var work = Cleanup { terms, original, contour: original, runs: List.filled_by(size, i => [i]) }

  // A mend that's refused isn't tried again until something near it changes.
  var turns = List.filled_by(size, i => work.turn_of(i))
  while first_in(turns) is some(index) {
    turns[index] = none
    mend = work.try_mending(index) else continue
    if mend.removed() is some(removed) { _ = turns.remove(removed) }
    for step in -influence..=influence {
      near = (mend.index() + step).floor_mod(turns.size)
      turns[near] = work.turn_of(near)
    }
  }

  work
}

// Whether a joint may be mended depends on nodes this far away: the other end of its line, the
// joint beyond that, and the far end of that joint's other curve.
const influence = 3

// An accident's place in the queue.
data Turn { is_after_strays: Bool, number: Int }
Turn is Ordered

fn Cleanup.turn_of(self, index: Int) -> Turn? {
  if not @contour.is_joint(index) { return none }
  joint = judge(@contour, index, @terms.tolerances)
  if joint.verdict != :accident { return none }
  Turn { is_after_strays: joint.cause != :stray, number: joint.number }
}

fn first_in(turns: [Turn?]) -> Int? {
  var first: (Turn, Int)? = none
  for index, waiting in turns {
    turn = waiting else continue
    if first is some((earliest, _)) and earliest <= turn { continue }
    first = (turn, index)
  }

  first?.1
}

// Makes a joint's mend, if it has one that's allowed.
fn Cleanup.try_mending(edit self, index: Int) -> Mend? {
  if not @contour.is_joint(index) or @contour.nodes[index].override is not none { return none }

  mend = try mend_of(@contour, index, @terms.tolerances)
  run = if mend.first == mend.last { @runs[index] } else { @runs[mend.first] + @runs[mend.last] }
  if @move_of(run, mend.node) > to_length(@terms.allowance) { return none }
  if neighbors_of(mend, @contour, @terms.tolerances).any(it => @harms(it)) { return none }

  @contour = with_mend(@contour, mend)
  @runs[mend.index()] = run
  if mend.removed() is some(removed) { _ = @runs.remove(removed) }
  mend
}

fn Cleanup.move_of(self, run: [Int], now: Node) -> Int {
  furthest_move(run.map(i => @original.nodes[i]), now, @terms.wall)
}

fn Cleanup.harms(self, neighbor: Neighbor) -> Bool {
  (was, now) = (neighbor.was, neighbor.now)
  if @contour.nodes[was.index].override is not none {
    at_first = judge(@original, @runs[was.index][0], @terms.tolerances)
    if (now.angle() - at_first.angle()).abs() > most_change { return true }
  }

  if (was.cause == :kink or now.cause == :kink) and now.angle() - was.angle() > most_change {
    return true
  }

  now.verdict != was.verdict and (was.verdict, now.verdict) != (:accident, :smooth)
}

// The furthest that any point or handle is from where it began.
pub fn Cleanup.furthest_move(self) -> Int {
  var furthest = 0
  for i, run in @runs { furthest = max(furthest, @move_of(run, @contour.nodes[i])) }
  furthest
}

pub fn Cleanup.accidents_left(self) -> Int {
  classify(@contour, @terms.tolerances).count(it => it.verdict == :accident)
}

// Where one of the original's nodes is now, or the node that it was merged into.
pub fn Cleanup.new_index(self, index: Int) -> Int {
  @runs.find_where(it => it.has(index)) else panic("every node is in a run")
}
