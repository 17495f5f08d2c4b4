import ./geometry { point }

// Two arms, each 100 steps long, with a turn between them.
fn bent_by(degrees: F64) -> Pace {
  radians = degrees.to_radians()
  along([point(-300, 0), point(0, 0), point(radians.cos(), radians.sin()) * 299.99])
}

fn circle_of(radius: F64) -> List<Point> {
  geometry.flatten(geometry.arc(point(0, 0), radius, 0, 360))
}

test "the pen slows at a corner, and more at a sharper one" {
  at_corner = [0.0, 15.0, 45.0, 90.0, 135.0].map(degrees => bent_by(degrees).step_times[100])
  expect at_corner.is_sorted()
  expect at_corner[1] > 2 * at_corner[0]
  expect at_corner[3] > 6 * at_corner[0]
  expect bent_by(180).step_times[100] > 6 * at_corner[0]
}

test "the pen slows at a corner wherever it falls between two steps" (offset: u8) {
  x = 300 + F64(offset) / 64
  times = along([point(0, 0), point(x, 0), each(point(x, 300), point(0, 0))]).step_times
  expect times[95..106].any(time => time > 5 * times[50])
}

test "the pen speeds up and brakes smoothly" {
  times = bent_by(90).step_times
  expect times[..50].reversed().is_sorted() and times[50..100].is_sorted()
  expect times[0] > 5 * times[50] and times[199] > 5 * times[150]
}

test "a tight curve is drawn more slowly than a wide one" {
  expect along(circle_of(40)).step_times[40] > along(circle_of(320)).step_times[40] * 19 / 10
}

test "a circle of short lines is paced like a true one" {
  smooth = circle_of(200)
  traced = smooth.chunks(2).map(pair => pair[0]) + [smooth[0]]
  expect (F64(along(traced).time()) / F64(along(smooth).time())).is_near(1, 0.1)
}

test "a dot takes a moment, and so does a lift that goes nowhere" {
  expect along([point(1, 1), point(1, 1)]).time() == dot_time
  expect 0 < lift_time(point(1, 1), point(1, 1)) < lift_time(point(1, 1), point(9, 9))
}

test "keyframes follow the pace, and are thinned for a short stroke" {
  pace = Pace { step_times: [50, 10, 10, 30] }
  expect pace.keyframes(100).map(key => (key.time / 10_000, key.ink / 10_000))
    == [(0, 0), (50, 25), (60, 50), (70, 75), (100, 100)]
  expect pace.keyframes(1).map(key => key.time / 10_000) == [0, 50, 100]
  expect pace.keyframes(0).size == 2
}

type Turn = Int where 55 <= it <= 175

test "a zigzag goes at under half speed, whatever its teeth's size, sharpness or place" (
  degrees: Turn,
  lead_in: u8,
  slant: u8,
) {
  straight = along([point(0, 0), point(1000, 0)])
  half_turn = F64(each(90, degrees)).to_radians() / 2
  for tenths in 30..=100 {
    side = F64(tenths) / 10
    var corners: List<Point> = [point(0, 0)]
    for at in 0..100 {
      heading = F64(slant) + if at % 2 == 0 { half_turn } else { -half_turn }
      length = if at == 0 or at == 99 { side * F64(lead_in % 8) / 8 } else { side }
      corners.push(corners[at] + point(heading.cos(), heading.sin()) * length)
    }

    speed = geometry.polyline_length(corners) / F64(along(corners).time())
    expect speed < 1000 / F64(straight.time()) / 2
  }
}

// A circle of short lines, whose ends are rounded to a tenth.
fn traced_circle(radius: F64, lines: Int) -> List<Point> {
  List.filled_by(lines + 1, at => {
    radians = (360 * F64(at) / F64(lines)).to_radians()
    point((radius * radians.cos()).round_to(1), (radius * radians.sin()).round_to(1))
  })
}

test "lone corners and smooth curves have their usual times" {
  expect [30.0, 50.0, 55.0, 90.0, 180.0].map(degrees => bent_by(degrees).time() / 1000)
    == [1336, 1384, 1395, 1490, 1738]
  expect [2.0, 5.0, 40.0, 500.0].map(radius => along(circle_of(radius)).time() / 1000)
    == [382, 741, 937, 5110]
  expect [40, 400, 4000].map(lines => along(traced_circle(300, lines)).time() / 1000)
    == [4635, 3456, 3511]
}
