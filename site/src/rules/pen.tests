import ./curve { line }
import ./point { point }

fn draw_through(edit pen: Pen, corners: [(F64, F64)]) {
  for i in 1..corners.size {
    pen.draw(line(point(corners[i - 1].0, corners[i - 1].1), point(corners[i].0, corners[i].1)))
  }
}

test "a run that comes home is closed, and a jump starts another contour" {
  var pen = Pen()
  draw_through(edit pen, [(0.0, 0.0), (4.0, 0.0), (4.0, 0.0), (4.0, 3.0), (0.0, 0.0)])
  draw_through(edit pen, [(9.0, 0.0), (9.0, 5.5)])
  contours = pen.finish()
  expect contours.map(it => it.path_data()) == ["M 0 0\nL 4 0\nL 4 3\nL 0 0\nZ", "M 9 0\nL 9 5.5"]
  expect contours.flat_map(it => it.nodes.map(node => node.number)) == [1, 2, 3, 4, 5]
}

test "reversing keeps a closed contour's starting point, and swaps an open one's ends" {
  var pen = Pen()
  draw_through(edit pen, [(0.0, 0.0), (4.0, 0.0), (4.0, 3.0), (0.0, 0.0)])
  draw_through(edit pen, [(9.0, 0.0), (9.0, 5.0), (7.0, 5.0)])
  reversed = pen.finish().map(it => it.reversed())
  expect reversed.map(it => it.nodes.map(node => node.number)) == [[1, 3, 2], [6, 5, 4]]
}
