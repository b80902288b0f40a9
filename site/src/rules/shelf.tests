import ./fixtures { contours_of, doubled_corner }

test "an outline that was saved with no origin still opens" {
  contours = json.encode(contours_of(doubled_corner))
  saved = "\{\"open\":\"pasted\",\"versions\":[\{\"source\":\"pasted\",\"contours\":{contours}}]}"
  expect json.try_decode<Shelf>(saved)?.contours() == contours_of(doubled_corner)
}
