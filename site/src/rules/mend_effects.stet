// What a mend would do: how far it moves things, and how it leaves the joints beside it.
import ./contour { Contour, Node }
import ./joints { Joint, judge }
import ./mending { Mend, with_mend }
import ./tolerances { Tolerances }
import ./wall { Wall }

// The furthest that any point or handle has gone, now that a run of nodes has become one. The run
// leaves only its two outer handles.
pub fn furthest_move(run: [Node], now: Node, wall: Wall) -> Int {
  var furthest = max(
    wall.gap(run[0].handle_in, now.handle_in),
    wall.gap(run[run.size - 1].handle_out, now.handle_out),
  )

  for was in run { furthest = max(furthest, wall.gap(was.at, now.at)) }
  furthest
}

pub fn size_of(mend: Mend, contour: Contour, wall: Wall) -> Int {
  furthest_move([contour.nodes[mend.first], contour.nodes[mend.last]], mend.node, wall)
}

// Another joint, as it's judged before a mend and after it.
pub data Neighbor { was: Joint, now: Joint }

// The joints at the far ends of the curves that a mend reshapes. It can't affect any others.
pub fn neighbors_of(mend: Mend, contour: Contour, tolerances: Tolerances) -> List<Neighbor> {
  after = with_mend(contour, mend)
  (back, ahead) = (contour.previous(mend.first), contour.next(mend.last))
  beside: List<Int> = if back == ahead { [back] } else { [back, ahead] }
  others = beside.filter(i => contour.is_joint(i) and i != mend.first and i != mend.last)
  others.map(i => Neighbor {
    was: judge(contour, i, tolerances),
    now: judge(after, mend.new_index(i), tolerances),
  })
}

// The numbers of the other joints that a mend would turn into accidents, in order.
pub fn new_accidents(mend: Mend, contour: Contour, tolerances: Tolerances) -> List<Int> {
  spoiled = neighbors_of(mend, contour, tolerances)
    .filter(it => it.was.verdict != :accident and it.now.verdict == :accident)
  spoiled.map(it => it.was.number).sorted()
}
