import ./contour { Contour }
import ./joints { sharp_joints }
import ./point { Point, step_at }
import ./reading { read_outline }
import ./tolerances { Tolerances }

pub fn contours_of(text: Str) -> List<Contour> {
  read_outline(text).contours catch e { panic("{e.reason}") }
}

pub fn contour_of(text: Str) -> Contour { contours_of(text)[0] }

pub fn sharp_in(contour: Contour, tolerances: Tolerances = Tolerances {}) -> Set<Int> {
  Set.of(sharp_joints(contour, tolerances))
}

// Points on a small grid often coincide or line up, which is where geometry goes wrong.
pub type Grid = Int where 0 <= it <= 9
pub data Spot { x: Grid, y: Grid }
pub type Stroke = line(Spot) | cubic(Spot, Spot, Spot) | smooth(Spot, Spot) | arc(Spot, Bool, Spot)
pub data Doodle { strokes: List<Stroke>, is_closed: Bool }

fn Spot.written(self) -> Text { "{@x * 10} {@y * 10}" }

pub fn Doodle.path_data(self) -> Text {
  commands = @strokes.map(stroke => match stroke {
    :line(end) => "L {end.written()}"
    :cubic(first, second, end) => "C {first.written()} {second.written()} {end.written()}"
    :smooth(handle, end) => "S {handle.written()} {end.written()}"
    :arc(radii, is_large, end) =>
      "A {radii.written()} 30 {if is_large { 1 } else { 0 }} 1 {end.written()}"
  })

  "M 0 0 L 5 0 {commands.join(" ")} {if @is_closed { "Z" } else { "" }}"
}

// A doodle is mostly corners. A track's stages meet in line, as lettering's curves do, so it has
// flat spots and rounded corners. Its sizes are round ones, which often tie with a rule's limit.
pub type Stage =
  | run(length: Grid)
  | bend(radius: Grid, turn: Grid)
  | bend_back(radius: Grid, turn: Grid)
  | sweep(first_handle: Grid, second_handle: Grid, turn: Grid)
  | swerve(turn: Grid)

pub data Track { stages: [(Stage, Stage); 5], is_closed: Bool }

const lengths = [2.0, 5.0, 10.0, 15.0, 20.0, 30.0, 45.0, 60.0, 100.0, 300.0]
const bend_radii = [20.0, 100.0, 60.0, 21.0, 23.0, 101.0, 115.0, 20.2, 300.0, 180.0]
const turns = [90.0, 45.0, 30.0, 60.0, 15.0, 25.0, 10.0, 5.0, 120.0, 170.0]
const swerves = [1.0, -1.0, 4.0, -4.0, 10.0, -10.0, 12.0, 30.0, 90.0, -90.0]

pub fn Track.contour(self) -> Contour {
  moves = @stages.flat_map(((first, second)) => [first, second]).map(stage => match stage {
    :run(length) => Move.ahead(lengths[length])
    :bend(radius, turn) => Move.round(bend_radii[radius], turns[turn])
    :bend_back(radius, turn) => Move.round(bend_radii[radius], -turns[turn])
    :sweep(first, second, turn) => Move.sweep(F64(first * 12), F64(second * 12), turns[turn])
    :swerve(turn) => Move.pivot(swerves[turn])
  })

  driven([Move.ahead(50.0)] + moves, @is_closed)
}

// Turns are in degrees to the left. A sweep is a cubic whose ends are 100 apart.
pub type Move =
  | ahead(length: F64)
  | round(radius: F64, turn: F64)
  | sweep(first_handle: F64, second_handle: F64, turn: F64)
  | pivot(turn: F64)

// What's drawn by making these moves, heading east at first. A straight line closes it.
pub fn driven(moves: [Move], is_closed: Bool = false) -> Contour {
  var path_data = "M 0 0", at = Point {}, heading = 0.0
  for move in moves {
    (start, ahead) = (at, step_at(heading))
    match move {
      :ahead(length) => {
        at += ahead * length
        path_data.add(" L {at.written()}")
      }
      :round(radius, turn) => {
        half = turn.to_radians() / 2.0
        at += step_at(heading + half) * (2.0 * radius * half.sin().abs())
        heading += 2.0 * half
        path_data.add(" A {radius} {radius} 0 0 {Int(turn < 0.0)} {at.written()}")
      }
      :sweep(first, second, turn) => {
        at += step_at(heading + turn.to_radians() / 2.0) * 100.0
        heading += turn.to_radians()
        handles = [start + ahead * first, at - step_at(heading) * second]
        path_data.add(" C {handles.map(it => it.written()).join(" ")} {at.written()}")
      }
      :pivot(turn) => heading += turn.to_radians()
    }
  }

  contour_of(path_data + (if is_closed { " Z" } else { "" }))
}

// The same closed contour, begun at another of its nodes.
pub fn started_at(contour: Contour, index: Int) -> Contour {
  Contour { ..contour, nodes: contour.nodes[index..] + contour.nodes[..index] }
}
