import ./contour { Contour }
import ./point { Point, step_at }
import ./reading { read_outline }

pub fn contours_of(text: Str) -> List<Contour> {
  read_outline(text).contours catch e { panic("{e.reason}") }
}

pub fn contour_of(text: Str) -> Contour { contours_of(text)[0] }

// Points on a small grid often coincide or line up, which is where geometry goes wrong.
pub type Grid = Int where 0 <= it <= 9
pub data Spot { x: Grid, y: Grid }
pub type Stroke = line(Spot) | cubic(Spot, Spot, Spot) | smooth(Spot, Spot) | arc(Spot, Bool, Spot)
pub data Doodle { strokes: List<Stroke>, is_closed: Bool }

fn Spot.written(self) -> Text { "{@x * 10} {@y * 10}" }

pub fn Doodle.path_data(self) -> Text {
  commands = @strokes.map(stroke => match stroke {
    :line(end) => "L {end.written()}"
    :cubic(first, second, end) => "C {first.written()} {second.written()} {end.written()}"
    :smooth(handle, end) => "S {handle.written()} {end.written()}"
    :arc(radii, is_large, end) =>
      "A {radii.written()} 30 {if is_large { 1 } else { 0 }} 1 {end.written()}"
  })

  "M 0 0 L 5 0 {commands.join(" ")} {if @is_closed { "Z" } else { "" }}"
}

// A doodle is mostly corners. A track's stages meet in line, as lettering's curves do, so it has
// flat spots and rounded corners. Its sizes are round ones, which often tie with a rule's limit.
pub type Stage =
  | run(length: Grid)
  | bend(radius: Grid, turn: Grid)
  | bend_back(radius: Grid, turn: Grid)
  | sweep(first_handle: Grid, second_handle: Grid, turn: Grid)
  | swerve(turn: Grid)

pub data Track { stages: [(Stage, Stage); 5], is_closed: Bool }

const lengths = [2.0, 5.0, 10.0, 15.0, 20.0, 30.0, 45.0, 60.0, 100.0, 300.0]
const bend_radii = [20.0, 100.0, 60.0, 21.0, 23.0, 101.0, 115.0, 20.2, 300.0, 180.0]
const turns = [90.0, 45.0, 30.0, 60.0, 15.0, 25.0, 10.0, 5.0, 120.0, 170.0]
const swerves = [1.0, -1.0, 4.0, -4.0, 10.0, -10.0, 12.0, 30.0, 90.0, -90.0]

pub fn Track.contour(self) -> Contour {
  var path_data = "M -50 0 H 0", at = Point {}, heading = 0.0
  for stage in @stages.flat_map(((first, second)) => [first, second]) {
    (start, ahead) = (at, step_at(heading))
    match stage {
      :run(length) => {
        at += ahead * lengths[length]
        path_data.add(" L {at.written()}")
      }
      :bend(size, turn) | :bend_back(size, turn) => {
        (radius, angle) = (bend_radii[size], turns[turn].to_radians())
        (side, flag) = if stage is :bend(_, _) { (1.0, 0) } else { (-1.0, 1) }
        at += step_at(heading + side * angle / 2.0) * (2.0 * radius * (angle / 2.0).sin())
        heading += side * angle
        path_data.add(" A {radius} {radius} 0 0 {flag} {at.written()}")
      }
      :sweep(first, second, turn) => {
        at += step_at(heading + turns[turn].to_radians() / 2.0) * 100.0
        heading += turns[turn].to_radians()
        handles = [start + ahead * F64(first * 12), at - step_at(heading) * F64(second * 12)]
        path_data.add(" C {handles.map(it => it.written()).join(" ")} {at.written()}")
      }
      :swerve(turn) => heading += swerves[turn].to_radians()
    }
  }

  contour_of(path_data + (if @is_closed { " Z" } else { "" }))
}

// The same closed contour, begun at another of its nodes.
pub fn started_at(contour: Contour, index: Int) -> Contour {
  Contour { ..contour, nodes: contour.nodes[index..] + contour.nodes[..index] }
}
