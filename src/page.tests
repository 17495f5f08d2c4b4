fn fit_text(text: Str) -> Page { fit(design.parse(text)) }

test "the longer side is always the same size, whatever the units" {
  page = fit_text(each("line 0,0 2,1", "line -8e299,0 8e299,8e299", "line 0,0 2e-310,1e-310"))
  expect geometry.distance(page.size, point(1200, 700)) < 1e-6
  expect page.pieces[0].spans[0].start == point(100, 100)
}

test "a curve is fitted by its ink, and not by its control points" {
  page = fit_text("curve 0,0 5,4 10,0")
  expect geometry.distance(page.size, point(1200, 400)) < 1e-6
  expect page.length_of(1) == 100
}

test "a single dot sits in the middle of its margins" {
  page = fit_text("circle 7,7 0")
  expect page.size == point(200, 200)
  expect geometry.flatten(page.pieces[0].spans).all(dot => dot == point(100, 100))
}

test "neither the order nor the direction of the pieces shows on the page" {
  one = fit_text("line 0,0 4,1\ncurve 1,1 2,5 3,0\nline -0,0 1,3")
  other = fit_text("line 1,3 0,0\ncurve 3,0 2,5 1,1\nline 4,1 -0,0")
  expect one.pieces.map(piece => piece.spans) == other.pieces.map(piece => piece.spans)
}
