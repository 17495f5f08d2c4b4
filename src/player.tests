// Reads an SVG back, so that tests can see what it shows without a browser. It knows just the
// elements that svg.stet writes, one on each line. test/play.py asks a real browser.
//
// A path has to be all straight lines, for the reason that track.stet gives. `read_path` accepts
// nothing else, so a curve would fail every test that reads an SVG.
import ./geometry { Bounds, Point, point }

// Times are in microseconds. Each key is a share of the duration, and the value then.
pub data Animation { begin: Int, end: Int, keys: List<(F64, Point)> }

fn Animation.is_on(self, now: Int) -> Bool { @begin <= now < @end }

// A spline is played as a straight line, which is right at the keys.
fn Animation.value_at(self, now: Int) -> Point {
  share = F64(now - @begin) / F64(@end - @begin)
  next = @keys.find_where(key => key.0 > share) else return @keys[@keys.size - 1].1
  ((from_time, from), (to_time, to)) = (@keys[next - 1], @keys[next])
  geometry.between(from, to, (share - from_time) / (to_time - from_time))
}

pub data Trail { points: List<Point>, shown_at: Int? = none, dashes: Animation? = none }

// With a track, the values are shares of its length. Otherwise they're positions.
pub data Motion { animation: Animation, track: List<Point>?, is_kept: Bool }

pub data Film {
  paths: List<Trail> = [],
  motions: List<Motion> = [],
  heights: List<Animation> = [],
  opacities: List<Animation> = [],
}

pub fn read(svg: Str) -> Film {
  var film = Film {}
  for line in svg.lines() {
    if line.starts_with("<path ") {
      expect attribute(line, "pathLength") == "1"
      film.paths.push(Trail { points: read_path(attribute(line, "d")) })
    } else if line.starts_with(`<set attributeName="visibility" to="visible" `) {
      expect not line.contains(" dur=") and not line.contains(" end=")
      film.paths[film.paths.size - 1].shown_at = microseconds(line, "begin")
    } else if line.starts_with(`<animate attributeName="stroke-dasharray" `) {
      film.paths[film.paths.size - 1].dashes = read_animation(line, "values")
    } else if line.starts_with(`<animate attributeName="opacity" `) {
      film.opacities.push(read_animation(line, "values"))
    } else if line.starts_with(`<animateTransform href="#raised" `) {
      film.heights.push(read_animation(line, "values"))
    } else if line.starts_with("<animateMotion ") {
      has_track = line.contains(" path=")
      film.motions.push(Motion {
        animation: read_animation(line, if has_track { "keyPoints" } else { "values" }),
        track: if has_track { read_path(attribute(line, "path")) } else { none },
        is_kept: line.contains(` fill="freeze"`),
      })
    } else {
      expect not line.contains("<animate") and not line.contains("<set")
    }
  }

  film
}

// The part of the plane that's in a window of this size. The view box is scaled to fit, and
// centered.
pub fn seen_in(svg: Str, window: Point) -> Bounds {
  root = svg.lines()[0]
  expect root.count("=") == 2  // Beside the namespace, a size or an alignment would change this.
  [x, y, width, height] =
    attribute(root, "viewBox").words().map(read_number) else panic("it isn't a box")
  center = point(x + width / 2, y + height / 2)
  half = window * max(width / window.x, height / window.y) / 2
  Bounds { low: center - half, high: center + half }
}

// All that's under the ink is one rectangle that never changes, so it's one shade at all times.
pub fn paper(svg: Str) -> Bounds {
  [_root, style, rect] = svg.cut_text(`<g id="ink"`).0.lines() else panic("there's more to it")
  expect style.starts_with("<style>") and rect.starts_with("<rect ") and rect.ends_with("/>")
  low = point(length_in(rect, "x"), length_in(rect, "y"))
  Bounds { low, high: low + point(length_in(rect, "width"), length_in(rect, "height")) }
}

// As in a browser, a length that's left out is 0.
fn length_in(element: Str, name: Str) -> F64 {
  if element.contains(" {name}=") { read_number(attribute(element, name)) } else { 0 }
}

// The share of the path that shows. Outside its animation, a path has no dashes.
pub fn Trail.ink_at(self, now: Int) -> F64 {
  if not (@shown_at is some(begin) and begin <= now) { return 0 }
  if @dashes is some(dashes) and dashes.is_on(now) {
    dash = dashes.value_at(now)
    expect dash.x + dash.y > 1  // Otherwise a second dash would show.
    return dash.x
  }

  1
}

// The point on the paper that's under the pen.
pub fn Film.pen_at(self, now: Int) -> Point {
  motion = @motions.last_where(one => one.animation.begin <= now) else return point(0, 0)
  if not motion.animation.is_on(now) and not motion.is_kept { return point(0, 0) }
  value = motion.animation.value_at(now)
  if motion.track is some(points) { point_along(points, value.x) } else { value }
}

pub fn Film.height_at(self, now: Int) -> F64 {
  -(@heights.last_where(one => one.is_on(now)) else return 0).value_at(now).y
}

pub fn Film.opacity_at(self, now: Int) -> F64 {
  (@opacities.last_where(one => one.is_on(now)) else return 0).value_at(now).x
}

pub fn Film.end(self) -> Int { @motions.map(motion => motion.animation.end).max() else 0 }

pub fn point_along(points: [Point], share: F64) -> Point {
  var left = share * geometry.polyline_length(points)
  for at in 1..points.size {
    chord = geometry.distance(points[at - 1], points[at])
    if left < chord {
      return geometry.between(points[at - 1], points[at], left / chord)
    }

    left -= chord
  }

  points[points.size - 1]
}

// A browser ignores an animation that breaks one of these rules.
fn read_animation(element: Str, name: Str) -> Animation {
  values = attribute(element, name).split(';').map(value => {
    numbers = value.replace(",", " ").words().map(read_number)
    point(numbers[0], numbers[numbers.size - 1])
  })

  times = if element.contains(" keyTimes=") {
    attribute(element, "keyTimes").split(';').map(read_number)
  } else {
    List.filled_by(values.size, at => F64(at) / F64(values.size - 1))
  }

  (begin, duration) = (microseconds(element, "begin"), microseconds(element, "dur"))
  expect duration > 0 and times.size == values.size
  expect times[0] == 0 and times[times.size - 1] == 1 and times.is_sorted()
  if element.contains(`calcMode="spline"`) {
    expect attribute(element, "keySplines").count(";") == times.size - 2
  }

  Animation {
    begin,
    end: begin + duration,
    keys: List.filled_by(times.size, at => (times[at], values[at])),
  }
}

pub fn attribute(element: Str, name: Str) -> Text {
  (_, some(rest)) = element.cut_text(" {name}=\"") else panic("there's no such attribute")
  rest.cut('"').0
}

pub fn microseconds(element: Str, name: Str) -> Int {
  seconds = attribute(element, name).trim_suffix("s").to_float() else panic("it isn't a time")
  (seconds * 1e6).round().to_int() else panic("it's too long")
}

fn read_number(text: Str) -> F64 { text.to_float() else panic("it isn't a number") }

fn read_point(text: Str) -> Point {
  (x, some(y)) = text.cut(',') else panic("it isn't a point")
  point(read_number(x), read_number(y))
}

fn read_path(data: Str) -> List<Point> {
  corners = data.strip_prefix("M") else panic("a path starts with a move")
  expect corners.bytes.all(byte => byte.is_digit() or byte is 'L' | ',' | '.' | '-')
  points = corners.split('L').map(read_point)
  expect points.size >= 2
  points
}
