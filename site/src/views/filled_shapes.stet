// An outline's ink, in its parent's fill. exports.stet writes the same paths and masks.
import ../drawing/camera { Camera }
import ../rules/contour { Contour }
import ../rules/shapes { Shape }

// `name` keeps one picture's masks apart from another's.
pub view FilledShapes(name: Literal, shapes: [Shape], contours: [Contour], camera: Camera) {
  for shape in shapes key shape.ink {
    if not shape.masked.is_empty() {
      <mask id="{name}-holes-{shape.ink}">
        <rect x="-500%" y="-500%" width="1000%" height="1000%" fill="white"/>
        for index in shape.masked { <path fill="black" d={camera.path(contours[index])}/> }
      </mask>
    }
    <path
      d={camera.paths(shape.path(contours))}
      mask={if shape.masked.is_empty() { none } else { "url(#{name}-holes-{shape.ink})" }}
    />
  }
}
