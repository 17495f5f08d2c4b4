import ./geometry { point }
import ./shapes { Shape }

test "a track's ink goes from none to all, and never back" (first: Shape, rest: List<Shape>) {
  spans = ([first] + rest.first_items(4)).flat_map(shape => shapes.spans_of(shape, point(0, 0)))
  path = along(spans)
  if path.is_dot() { return }
  around_marks = path.marks.flat_map(mark => [-1, 0, 1].map(step => mark.of_stroke + step))
  shares = around_marks.filter(ink => 0 <= ink <= whole).sorted().map(ink => path.share_at(ink))
  expect shares.is_sorted() and shares.first() == 0 and shares.last() == whole
}

test "a stroke that's too small to write is a dot" {
  expect along([Span.line(point(5, 5), point(5.004, 5))]).is_dot()
  expect along(geometry.arc(point(5, 5), 0.04, 0, 360)).is_dot()
  expect not along(geometry.arc(point(5, 5), 0.06, 0, 360)).is_dot()
}
