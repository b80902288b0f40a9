import ./contour { Contour }
import ./reading { read_outline }

pub fn contours_of(text: Str) -> List<Contour> {
  read_outline(text).contours catch e { panic("{e.reason}") }
}

pub fn contour_of(text: Str) -> Contour { contours_of(text)[0] }

// Points on a small grid often coincide or line up, which is where geometry goes wrong.
pub type Grid = Int where 0 <= it <= 9
pub data Spot { x: Grid, y: Grid }
pub type Stroke = line(Spot) | cubic(Spot, Spot, Spot) | smooth(Spot, Spot) | arc(Spot, Bool, Spot)
pub data Doodle { strokes: List<Stroke>, is_closed: Bool }

fn Spot.written(self) -> Text { "{@x * 10} {@y * 10}" }

pub fn Doodle.path_data(self) -> Text {
  commands = @strokes.map(stroke => match stroke {
    :line(end) => "L {end.written()}"
    :cubic(first, second, end) => "C {first.written()} {second.written()} {end.written()}"
    :smooth(handle, end) => "S {handle.written()} {end.written()}"
    :arc(radii, is_large, end) =>
      "A {radii.written()} 30 {if is_large { 1 } else { 0 }} 1 {end.written()}"
  })

  "M 0 0 L 5 0 {commands.join(" ")} {if @is_closed { "Z" } else { "" }}"
}
