// Finds rounded corners: tight runs of curves that join two much flatter sides.
import ./point { Length, to_length, to_units }
import ./profile { Piece, Profile }

// Less than this is a gentle bend, and more is a bowl or the round end of a stroke.
const least_degrees = 25.0
const most_degrees = 170.0

// A corner is over 3 times as tight as its sides. Without the allowance, a radius of 20 beside one
// of 60 would be settled by rounding errors, which depend on the direction and the start.
const contrast = 3.0 + 1e-9

// It runs from the contour's node `first` to its node `last`. `radius` is that of the circular arc
// with the same length and turn.
pub data Rounding { contour: Int, first: Int, last: Int, radius: Length }

// `sharp` has the index of each joint that ends a bend.
pub fn find_roundings(contour: Int, profile: Profile, sharp: Set<Int>) -> List<Rounding> {
  var found = List<Rounding>()
  for first in 0..profile.pieces.size {
    if transition(profile, first, sharp) != :tightens { continue }

    var end = first + 1
    while transition(profile, end, sharp) == :continues { end += 1 }
    if transition(profile, end, sharp) != :loosens { continue }

    pieces = List.filled_by(end - first, i => profile.pieces[(first + i) % profile.pieces.size])
    turn = pieces.sum(it => it.turn()).abs()
    if least_degrees <= turn.to_degrees() <= most_degrees {
      radius = to_length(to_units(pieces.sum(it => it.length())) / turn)
      found.push(Rounding { contour, first, last: end % profile.pieces.size, radius })
    }
  }

  found
}

type Transition = tightens | continues | loosens | breaks

// What happens at a node. On a closed contour, the count may go on past the start.
fn transition(profile: Profile, node: Int, sharp: Set<Int>) -> Transition {
  count = profile.pieces.size
  if not profile.is_closed and node % count == 0 { return :breaks }
  if sharp.has(node % count) { return :breaks }

  before = mean_bend(profile.pieces[(node - 1).floor_mod(count)])
  after = mean_bend(profile.pieces[node % count])
  if after.abs() > before.abs() * contrast { return :tightens }
  if before.abs() > after.abs() * contrast { return :loosens }
  if before * after > 0.0 { :continues } else { :breaks }
}

fn mean_bend(piece: Piece) -> F64 { piece.turn() / to_units(piece.length()) }
