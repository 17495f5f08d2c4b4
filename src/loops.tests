test "a join is sharp if the pen turns by over 30 degrees, either way" {
  degrees = each(0.0, 29.9, -29.9, 30.1, -30.1, 180.0)
  (x, y) = (degrees.to_radians().cos(), degrees.to_radians().sin())
  pieces = design.parse("line -1,0 0,0\nline 0,0 {x},{y}")
  expect is_sharp_join(pieces, 1, 2) == (degrees.abs() > 30)
}
