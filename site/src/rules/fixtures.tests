// The outlines, generators and helpers that tests share. views/helpers.tests has those for the
// page.
import random
import ./contour { Contour, Verdict }
import ./joints { sharp_joints }
import ./mending/terms { Terms }
import ./point { Point, point, step_at }
import ./reading { read_outline, write_outline }
import ./tolerances { Tolerances }
import ./wall { Wall }

// These outlines are about 600 units wide, so on a wall of 6 m each unit is 10 mm.

// A box whose joints 2 and 3 are stray points, 1 mm apart.
pub const doubled_corner = "M0 0 H600 V0.1 V400 H0 Z"

// The same, but merging its joints 2 and 3 pulls the top of its right side in by 1 mm.
pub const specked_box = "M0 0 H600 h0.1 V400 H0 Z"

// A stroke with a speck of 1.5 mm after joint 2. Merging that uncovers a kink.
pub const speck_before_kink = "M0 0 H100 H100.15 C110.15 0.15 600 100 600 200"

// A stroke with kinks at joints 2 and 3. Mending either would widen the other.
pub const two_kinks = "M0 0 H200 L400 10 L600 40"

// A stroke with kinks at joints 2 and 4, whose mends have sizes of 1.5 mm and 30 mm.
pub const slight_and_plain_kinks =
  "M0 0 H100 C110 0.15 200 100 300 100 H400 C450 103 600 150 600 200"

// Mend all's terms, at the usual tolerances.
pub fn terms(allowance: F64, millimeters_per_unit: F64 = 10.0) -> Terms {
  Terms { allowance, wall: Wall { millimeters_per_unit }, tolerances: Tolerances {} }
}

pub fn contours_of(text: Str) -> List<Contour> {
  read_outline(text).contours catch e { panic("{e.reason}") }
}

pub fn contour_of(text: Str) -> Contour { contours_of(text)[0] }

// What the text is read as, written out on one line.
pub fn outline_of(text: Str) -> Text { write_outline(contours_of(text)).replace("\n", " ") }

pub fn sharp_in(contour: Contour, tolerances: Tolerances = Tolerances {}) -> Set<Int> {
  Set.of(sharp_joints(contour, tolerances))
}

// Points on a small grid often coincide or line up, which is where geometry goes wrong.
pub type Grid = Int where 0 <= it <= 9
pub data Spot { x: Grid, y: Grid }
pub type Stroke = line(Spot) | cubic(Spot, Spot, Spot) | smooth(Spot, Spot) | arc(Spot, Bool, Spot)
pub data Doodle { strokes: List<Stroke>, is_closed: Bool }

fn Spot.written(self) -> Text { "{@x * 10} {@y * 10}" }

pub fn Doodle.path_data(self) -> Text {
  commands = @strokes.map(stroke => match stroke {
    :line(end) => "L {end.written()}"
    :cubic(first, second, end) => "C {first.written()} {second.written()} {end.written()}"
    :smooth(handle, end) => "S {handle.written()} {end.written()}"
    :arc(radii, is_large, end) =>
      "A {radii.written()} 30 {if is_large { 1 } else { 0 }} 1 {end.written()}"
  })

  "M 0 0 L 5 0 {commands.join(" ")} {if @is_closed { "Z" } else { "" }}"
}

// A doodle is mostly corners. A track's stages meet in line, as lettering's curves do, so it has
// flat spots and rounded corners. Its sizes are round ones, which often tie with a rule's limit.
pub type Stage =
  | run(length: Grid)
  | bend(radius: Grid, turn: Grid)
  | bend_back(radius: Grid, turn: Grid)
  | sweep(first_handle: Grid, second_handle: Grid, turn: Grid)
  | swerve(turn: Grid)

pub data Track { stages: [(Stage, Stage); 5], is_closed: Bool }

const lengths = [2.0, 5.0, 10.0, 15.0, 20.0, 30.0, 45.0, 60.0, 100.0, 300.0]
const bend_radii = [20.0, 100.0, 60.0, 21.0, 23.0, 101.0, 115.0, 20.2, 300.0, 180.0]
const turns = [90.0, 45.0, 30.0, 60.0, 15.0, 25.0, 10.0, 5.0, 120.0, 170.0]
const swerves = [1.0, -1.0, 4.0, -4.0, 10.0, -10.0, 12.0, 30.0, 90.0, -90.0]

pub fn Track.contour(self) -> Contour {
  moves = @stages.flat_map(((first, second)) => [first, second]).map(stage => match stage {
    :run(length) => Move.ahead(lengths[length])
    :bend(radius, turn) => Move.round(bend_radii[radius], turns[turn])
    :bend_back(radius, turn) => Move.round(bend_radii[radius], -turns[turn])
    :sweep(first, second, turn) => Move.sweep(F64(first * 12), F64(second * 12), turns[turn])
    :swerve(turn) => Move.pivot(swerves[turn])
  })

  driven([Move.ahead(50.0)] + moves, @is_closed)
}

// Turns are in degrees to the left. A sweep is a cubic whose ends are 100 apart.
pub type Move =
  | ahead(length: F64)
  | round(radius: F64, turn: F64)
  | sweep(first_handle: F64, second_handle: F64, turn: F64)
  | pivot(turn: F64)

// What's drawn by making these moves, heading east at first. A straight line closes it.
pub fn driven(moves: [Move], is_closed: Bool = false) -> Contour {
  var path_data = "M 0 0", at = Point {}, heading = 0.0
  for move in moves {
    (start, ahead) = (at, step_at(heading))
    match move {
      :ahead(length) => {
        at += ahead * length
        path_data.add(" L {at.written()}")
      }
      :round(radius, turn) => {
        half = turn.to_radians() / 2.0
        at += step_at(heading + half) * (2.0 * radius * half.sin().abs())
        heading += 2.0 * half
        path_data.add(" A {radius} {radius} 0 0 {Int(turn < 0.0)} {at.written()}")
      }
      :sweep(first, second, turn) => {
        at += step_at(heading + turn.to_radians() / 2.0) * 100.0
        heading += turn.to_radians()
        handles = [start + ahead * first, at - step_at(heading) * second]
        path_data.add(" C {handles.map(it => it.written()).join(" ")} {at.written()}")
      }
      :pivot(turn) => heading += turn.to_radians()
    }
  }

  contour_of(path_data + (if is_closed { " Z" } else { "" }))
}

// An outline as an export leaves it. Its sides nearly meet in line, with specks between some of
// them, and its handles may be tiny or a little askew.
pub type Side =
  | line(length: Grid)
  | curve(first_handle: Grid, second_handle: Grid, bend: Grid)
  | speck(x: Grid, y: Grid)

pub data Leg { turn: Grid, side: Side, call: Grid }
pub data Export { legs: [(Leg, Leg); 5], is_closed: Bool, gap: (Grid, Grid) }

const slight_turns = [0.0, 0.3, 0.6, -0.6, 1.0, -2.0, 5.0, 11.9, 90.0, 178.0]
const handle_lengths = [30.0, 0.0, 0.01, 0.5, 1.5, 5.0, 10.0, 30.0, 40.0, 60.0]
const specks = [0.0, 0.01, -0.01, 0.05, -0.05, 0.1, -0.1, 0.15, 0.2, 0.3]

// A closed one comes back to within a speck of its start. About one joint in seven has a call.
pub fn Export.contour(self) -> Contour {
  legs = @legs.flat_map(((first, second)) => [first, second])
  var path_data = "M 0 0 h 0.1 H 100", at = point(100.0, 0.0), heading = 0.0
  for leg in legs {
    start = at
    heading += slight_turns[leg.turn].to_radians()
    match leg.side {
      :line(length) => at += step_at(heading) * lengths[length] * 3.0
      :speck(x, y) => at += point(specks[x], specks[y])
      :curve(first, second, bend) => {
        out = start + step_at(heading) * handle_lengths[first]
        turn = swerves[bend].to_radians()
        at += step_at(heading + turn / 2.0) * 100.0
        heading += turn
        back = at - step_at(heading) * handle_lengths[second]
        path_data.add(" C {out.written()} {back.written()} {at.written()}")
        continue
      }
    }

    path_data.add(" L {at.written()}")
  }

  if @is_closed { path_data.add(" L {specks[@gap.0]} {specks[@gap.1]} Z") }
  var contour = contour_of(path_data)
  for i, leg in legs {
    if contour.is_joint(i + 1) and leg.call >= 8 and (leg.call == 9 or i % 2 == 0) {
      contour.nodes[i + 1].call = Verdict.all[(i + leg.turn) % 3]
    }
  }

  contour
}

// The path data of a line with slight kinks and clusters of specks. It may be closed.
pub fn shaky_line(edit dice: random.Rng) -> Text {
  steps = List.filled_by(14, _ => {
    length = [0.02, 0.05, 0.1, 5.0, 20.0, 40.0, 60.0][dice.below(7)]
    "l {length} {(length * (dice.float() - 0.5) * 0.03).round_to(6).without_exponent()}"
  })

  "M0 0 {steps.join(" ")} {["", "Z", "V50 L-0.1 0 Z"][dice.below(3)]}"
}

// The path data of some boxes on a grid of 5 by 5 cells, each 100 wide. They often nest, share an
// edge or are copies, which may run backward or start elsewhere, and most have a speck or a kink.
pub fn random_boxes(edit dice: random.Rng) -> List<Text> {
  var boxes = List<List<Point>>()
  for _ in 0..2 + dice.below(5) {
    if boxes.is_empty() or dice.below(3) > 0 {
      boxes.push(flawed_box(edit dice))
      continue
    }

    same = boxes[dice.below(boxes.size)]
    start = [0, 0, dice.below(same.size)][dice.below(3)]
    turned = same[start..] + same[..start]
    boxes.push(if dice.below(2) == 0 { turned } else { turned.reversed() })
  }

  boxes.map(box => "M {box.map(it => it.written()).join(" L ")} Z")
}

fn flawed_box(edit dice: random.Rng) -> List<Point> {
  (left, top) = (F64(dice.below(3) * 100), F64(dice.below(3) * 100))
  (right, bottom) = (F64(500 - dice.below(3) * 100), F64(500 - dice.below(3) * 100))
  corners = [point(left, top), point(right, top), point(right, bottom), point(left, bottom)]
  var points = List<Point>()
  for i, corner in corners {
    points.push(corner)
    ahead = step_at((-90.0 * F64(i)).to_radians())
    aside = step_at((-90.0 * F64(i) + [90.0, -90.0][dice.below(2)]).to_radians())
    match dice.below(6) {
      0 => points.push((corner + aside * 0.1).rounded())
      1 => points.push((corner + ahead * 40.0 + aside * 0.5).rounded())
      else => {}
    }
  }

  points
}

// The same closed contour, begun at another of its nodes.
pub fn started_at(contour: Contour, index: Int) -> Contour {
  Contour { ..contour, nodes: contour.nodes[index..] + contour.nodes[..index] }
}
