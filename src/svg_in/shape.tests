import ../design { typed }
import ../geometry { Bounds, distance }

fn drawn(tag: Str) -> List<List<Span>> {
  element = document.read("<svg><{tag}/></svg>")[1]
  kind = Kind.from_name(element.name) else panic("it's a shape")
  segments_of(kind, element).map(segment => segment.spans())
}

fn starts(tag: Str) -> Text {
  drawn(tag).map(spans => "{spans[0].start.x},{spans[0].start.y}").join(" ")
}

test "a rectangle goes clockwise from its top side" {
  expect drawn("rect x='1' y='2' width='4' height='3' {each("", "rx='0' ry='1'", "rx='auto'")}")
    == typed("line 1,2 5,2\nline 5,2 5,5\nline 5,5 1,5\nline 1,5 1,2")
}

test starts {
  "rect width='10' height='6' rx='2' ry='1'" => "2,0 8,0 10,1 10,5 8,6 2,6 0,5 0,1"
  "rect width='10' height='6' ry='2'"        => "2,0 8,0 10,2 10,4 8,6 2,6 0,4 0,2"
  "rect width='10' height='6' rx='4'"        => "4,0 6,0 10,3 6,6 4,6 0,3"
  "rect width='10' height='6' rx='99'"       => "5,0 10,3 5,6 0,3"
}

test "a rounded corner is a quarter of an ellipse, and bulges outward" {
  [corner] = drawn("rect width='10' height='6' rx='2' ry='1'")[1] else panic("it's one span")
  expect distance(corner.at(0.5), point(8, 1) + point(2, -1) * (0.5).sqrt()) < 1e-9
}

test "corners that meet leave no sliver of a side, whatever the rounding" (x: i16, width: u8) {
  side = (F64(width) + 3) * each(0.1, 1.0 / 7)
  expect drawn("rect x='{F64(x) / 10}' width='{side}' height='99' rx='{side / 2}' ry='1'").size == 6
}

test "a circle is just the one that would be typed" {
  expect drawn(each("circle cx='1' cy='2' r='3'", "ellipse cx='1' cy='2' ry='3'"))
    == typed("circle 1,2 3")
}

test "an ellipse is one piece, which starts and ends at its top" {
  [spans] = drawn("ellipse cx='70' cy='45' rx='8' ry='4'") else panic("it's one piece")
  points = geometry.flatten(spans)
  expect distance(points[0], point(70, 41)) < 1e-9 and points.last() == points[0]
  expect points.all(at => (at - point(70, 45)).over(point(8, 4)).length().is_near(1, 4e-4))
  Bounds { low, high } = Bounds.around(points)
  expect distance(low, point(62, 41)) < 1e-9 and distance(high, point(78, 49)) < 1e-9
}

test "a shape that SVG doesn't draw has no pieces" {
  tag = each("circle", "circle r='0'", "ellipse rx='0' ry='1'", "rect width='5'", "rect height='5'")
  expect drawn(tag).is_empty()
}

test "a size can't be negative" {
  tag = each("circle r='-1'", "ellipse rx='1' ry='-1'", "rect width='-1'", "rect rx='-1'")
  expect drawn(tag) fails Problem.negative_size
}
