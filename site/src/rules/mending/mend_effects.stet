// What a mend would do: how far it moves things, and how it leaves the joints beside it.
import ../contour { Contour, Node }
import ../joints { Joint, judge }
import ../tolerances { Tolerances }
import ../wall { Wall }
import ./mend { Mend, with_mend }

// The furthest that any point or handle has gone, now that a run of nodes has become one. The run
// leaves only its two outer handles.
pub fn furthest_move(run: [Node], now: Node, wall: Wall) -> Int {
  require run.size > 0
  claim result >= wall.gap(run[0].handle_in, now.handle_in)
  claim result >= wall.gap(run[run.size - 1].handle_out, now.handle_out)
  claim every was in run { result >= wall.gap(was.at, now.at) }

  var furthest = max(
    wall.gap(run[0].handle_in, now.handle_in),
    wall.gap(run[run.size - 1].handle_out, now.handle_out),
  )

  for was in run { furthest = max(furthest, wall.gap(was.at, now.at)) }
  furthest
}

pub fn size_of(mend: Mend, contour: Contour, wall: Wall) -> Int {
  furthest_move([contour.nodes[mend.first], contour.nodes[mend.last]], mend.node, wall)
}

// Another joint, as it's judged before a mend and after it.
pub data Neighbor { was: Joint, now: Joint }

pub spec fn judge_after(mend: Mend, contour: Contour, index: Int, tolerances: Tolerances) -> Joint {
  require mend.fits(contour), 0 <= index < contour.nodes.size

  judge(with_mend(contour, mend), mend.new_index(index), tolerances)
}

// The joints at the far ends of the curves that a mend reshapes. It can't affect any others.
pub fn neighbors_of(mend: Mend, contour: Contour, tolerances: Tolerances) -> List<Neighbor> {
  require mend.fits(contour)

  // Every other joint is still a joint, and is either listed or judged just as it was.
  claim every i in 0..contour.nodes.size {
    if contour.is_joint(i) and i != mend.first and i != mend.last {
      (was, now) = (judge(contour, i, tolerances), judge_after(mend, contour, i, tolerances))
      with_mend(contour, mend).is_joint(mend.new_index(i))
        and (result.has(Neighbor { was, now }) or now == Joint { ..was, index: now.index })
    }
  }

  after = with_mend(contour, mend)
  (back, ahead) = (contour.previous(mend.first), contour.next(mend.last))
  beside: List<Int> = if back == ahead { [back] } else { [back, ahead] }
  others = beside.filter(i => contour.is_joint(i) and i != mend.first and i != mend.last)
  neighbors = others.map(i => Neighbor {
    was: judge(contour, i, tolerances),
    now: judge(after, mend.new_index(i), tolerances),
  })

  prove every i in 0..contour.nodes.size {
    if contour.is_joint(i) and i != mend.first and i != mend.last {
      (was, now) = (judge(contour, i, tolerances), judge_after(mend, contour, i, tolerances))
      neighbors.has(Neighbor { was, now }) or now == Joint { ..was, index: now.index }
    }
  } by {
    if i == back or i == ahead {
      prove others.has(i)
      if others.find(i) is some(k) {
        prove neighbors[k] == Neighbor {
          was: judge(contour, i, tolerances),
          now: judge_after(mend, contour, i, tolerances),
        }
      }
    } else {
      far_joint_is_unchanged(mend, contour, i, tolerances)
    }
  }

  neighbors
}

// The same two curves meet there afterward.
proof fn far_joint_is_unchanged(mend: Mend, contour: Contour, index: Int, tolerances: Tolerances) {
  require mend.fits(contour), contour.is_joint(index), index != mend.first, index != mend.last
  require index != contour.previous(mend.first), index != contour.next(mend.last)

  spec moved = mend.new_index(index)
  claim judge_after(mend, contour, index, tolerances)
    == Joint { ..judge(contour, index, tolerances), index: moved }

  spec after = with_mend(contour, mend)
  prove after.previous(moved) == mend.new_index(contour.previous(index))
  prove after.next(moved) == mend.new_index(contour.next(index))
  prove identical(after.curve_before(moved), contour.curve_before(index))
  prove identical(after.curve_after(moved), contour.curve_after(index))
}

// The numbers of the other joints that a mend would turn into accidents, in order.
pub fn new_accidents(mend: Mend, contour: Contour, tolerances: Tolerances) -> List<Int> {
  spoiled = neighbors_of(mend, contour, tolerances)
    .filter(it => it.was.verdict != :accident and it.now.verdict == :accident)
  spoiled.map(it => it.was.number).sorted()
}
