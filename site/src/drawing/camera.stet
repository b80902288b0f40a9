// Projects the outline into a picture. Doing that here, and not with an SVG transform, keeps the
// numbers small however far it's zoomed in, and keeps markers the same size.
import ../rules/bounds { Bounds }
import ../rules/contour { Contour }
import ../rules/point { Point, point }

// The picture's origin is its middle, which shows `center`.
pub data Camera { center: Point, scale: F64 }

pub fn fitting(bounds: Bounds, width: F64, height: F64) -> Camera {
  units_per_pixel = max(bounds.width() / width, bounds.height() / height)
  Camera { center: bounds.middle(), scale: 1.0 / max(units_per_pixel, 1e-12) }
}

pub fn Camera.project(self, at: Point) -> Point { (at - @center) * @scale }

// The point of the outline under the pointer, in an <svg> whose viewBox has this size.
pub fn Camera.under(self, event: PointerEvent, width: F64, height: F64) -> Point {
  stretch = max(min(event.width / width, event.height / height), 1e-6)
  @center + point(event.x - event.width / 2.0, event.y - event.height / 2.0) / (stretch * @scale)
}

pub fn pair(at: Point) -> Text { "{at.x.to_fixed(2)} {at.y.to_fixed(2)}" }

pub fn Camera.path(self, contour: Contour) -> Text {
  var path = "M{pair(@project(contour.nodes[0].at))}"
  for curve in contour.curves() {
    path.add("C{curve.points()[1..].map(it => pair(@project(it))).join(" ")}")
  }

  if contour.is_closed { path.add("Z") }
  path
}

pub fn Camera.paths(self, contours: [Contour]) -> Text { contours.map(it => @path(it)).join("") }

pub fn Camera.polyline(self, points: [Point]) -> Text {
  "M{points.map(it => pair(@project(it))).join("L")}"
}

pub fn Camera.translation(self, at: Point) -> Text { "translate({pair(@project(at))})" }
