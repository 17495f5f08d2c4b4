import ../design { typed }
import ../geometry { Span }

fn drawn(text: Str) -> List<List<Span>> { read(text).map(segment => segment.spans()) }

test "each segment is the piece that would be typed" {
  (data, pieces) = each(
    ("M1 2L3 4H5V6", "line 1,2 3,4; line 3,4 5,4; line 5,4 5,6"),
    ("m1 2l2 2h2v2", "line 1,2 3,4; line 3,4 5,4; line 5,4 5,6"),
    ("M1 2 3 4 5 6", "line 1,2 3,4; line 3,4 5,6"),
    ("m1 2 2 2m1 1 1 0h1 1", "line 1,2 3,4; line 4,5 5,5; line 5,5 6,5; line 6,5 7,5"),
    ("M1 1C2 3 4 5 6 1S9 0 9 1", "curve 1,1 2,3 4,5 6,1; curve 6,1 8,-3 9,0 9,1"),
    ("m1 1c1 2 3 4 5 0s3-1 3 0", "curve 1,1 2,3 4,5 6,1; curve 6,1 8,-3 9,0 9,1"),
    ("M1 1Q2 3 3 1T5 1 7 1", "curve 1,1 2,3 3,1; curve 3,1 4,-1 5,1; curve 5,1 6,3 7,1"),
    ("m1 1q1 2 2 0t2 0 2 0", "curve 1,1 2,3 3,1; curve 3,1 4,-1 5,1; curve 5,1 6,3 7,1"),
    ("M1 1Q2 3 3 1S4 4 5 1T7 1", "curve 1,1 2,3 3,1; curve 3,1 3,1 4,4 5,1; curve 5,1 5,1 7,1"),
    ("M1 1H5V4zl0 2", "line 1,1 5,1; line 5,1 5,4; line 5,4 1,1; line 1,1 1,3"),
    ("M1 1H5Zm1 1h1", "line 1,1 5,1; line 5,1 1,1; line 2,2 3,2"),
    (" M-.5.5-1e1+2.,\n3E-1 , 4\t", "line -0.5,0.5 -10,2; line -10,2 0.3,4"),
    ("m0.1 100.1l0.2-100", "line 0.1,100.1 0.3,0.1"),
  )

  expect drawn(data) == typed(pieces)
}

test "a segment with no length is left out, and a subpath with only those is one dot" {
  (data, pieces) = each(
    ("M0 0h0h1l0 0c0 0 0 0 0 0q0 0 0 0", "line 0,0 1,0"),
    ("M1 1h0v0zM2 2zM3 3M4 4t0 0M5 5", "line 1,1 1,1; line 2,2 2,2; line 4,4 4,4"),
    ("M0 0C5 0 0 5 0 0zz", "curve 0,0 5,0 0,5 0,0"),
    ("", ""),
    ("none", ""),
  )

  expect drawn(data) == typed(pieces)
}

test "a Z under a ten-thousandth of its own subpath's length closes the loop with no piece" {
  scale = each("", "e200", "e-200")
  square = "M0 0H9000{scale}M0 0H25{scale}V25{scale}H0"
  expect drawn("{square}V0.0099{scale}Z")[4..] == typed("line 0,25{scale} 0,0")
  expect drawn("{square}V0.0101{scale}Z")[4..]
    == typed("line 0,25{scale} 0,0.0101{scale}; line 0,0.0101{scale} 0,0")
}

test "a curve is closed likewise, and the next subpath goes on from its start" {
  expect drawn("M0 0C50 0 0 50 0 0.001zh1") == typed("curve 0,0 50,0 0,50 0,0; line 0,0 1,0")
  expect drawn("M0 0H9Q5 5 0.001 0z") == typed("line 0,0 9,0; curve 9,0 5,5 0,0")
}

test "path data has to follow SVG's grammar" {
  expect read(
    each(
      "L1 1",
      "0 0",
      "M",
      "M0",
      "M0 0L",
      "M0 0 1",
      "M0 0C1 1 2 2",
      "M0 0X1",
      "M0 0Z1 1",
      "M,0 0",
      "M0,,0",
      "M0 0,L1 1",
      "M0 0 1 1,",
      "M0 0 1px 1",
      "M0 0 1e 1",
      "M0 0é",
      "z",
    )
  ) fails :bad_path
}

test "an arc is one piece, and its flags need no space after them" {
  expect drawn("M20 35a10 10 0 0120 0") == drawn("M20,35 A -10,10 0 0,1 40,35")
  [spans] = drawn("M20 35a10 10 0 0120 0") else panic("it's one piece")
  expect geometry.distance(spans[0].end, point(30, 25)) < 1e-9
  expect read(each("M0 0A1 1 0 2 0 1 1", "M0 0A1 1 0 0 -1 1 1", "M0 0A1 1 0 0 1 1")) fails :bad_path
}

test "an arc with no radius is a line, and one that ends at its start has no length" {
  expect drawn("M0 0A0 5 0 1 1 3 4a5 5 0 1 1 0 0") == typed("line 0,0 3,4")
  expect drawn("M3 4a5 5 0 1 1 0 0") == typed("line 3,4 3,4")
}

test "an arc that all but closes is still a whole circle after its Z" {
  [spans] = drawn("M0 0a10 10 0 1 1 0.001 0z") else panic("it's one piece")
  expect spans.last()?.end == point(0, 0)
  expect geometry.flatten(spans).all(at => geometry.distance(at, point(0, -10)).is_near(10, 0.01))
  expect spans[spans.size - 1].reversed().direction_at_start().x > 0.9999
}

type Offset = Int where -20 <= it <= 20

test "a loop that ends near its start has just the pieces of one that ends on it" (
  corners: List<(Offset, Offset)>,
  across: Offset,
  down: Offset,
) {
  sides = corners.first_items(3).map(((x, y)) => "L{x} {y}").join("") + "L100 0L0 100"
  end = "{across}e-4 {down}e-4"
  last = each("L{end}", "Q0 0 {end}", "C0 0 {end} {end}", "A9 9 0 0 1 {end}")

  // The last segment either stops just short of the start, or goes on from it.
  expect drawn("M0 0{sides}L{end}Z") == drawn("M0 0{sides}Z")
  expect drawn("M0 0{sides}L0 0{last}Z") == drawn("M0 0{sides}Z")
}

test "a last segment that goes round from the start and back is still a piece after a short Z" {
  last = each("C50 0 0 50", "Q50 50", "A20 20 0 1 1", "A0.001 50 0 0 1")
  [_, _, _, spans] = drawn("M0 0H100V100L0 0{last} 0.002 0Z") else panic("there are four pieces")
  expect geometry.polyline_length(geometry.flatten(spans)) > 40
}
