// Reads an SVG back, so that tests can see what it shows without a browser. It knows just the
// elements that svg.stet writes, one on each line. test/play.py asks a real browser.
import ./geometry { Point, Span, point }

pub data Trail { spans: List<Span> }

pub data Film { paths: List<Trail> }

pub fn read(svg: Str) -> Film {
  var film = Film { paths: [] }
  for line in svg.lines() {
    if line.starts_with("<path ") {
      film.paths.push(Trail { spans: read_path(attribute(line, "d")) })
    }
  }

  film
}

pub fn attribute(element: Str, name: Str) -> Text {
  (_, some(rest)) = element.cut_text(" {name}=\"") else panic("there's no such attribute")
  rest.cut('"').0
}

pub fn microseconds(element: Str, name: Str) -> Int {
  seconds = attribute(element, name).trim_suffix("s").to_float() else panic("it isn't a time")
  (seconds * 1e6).round().to_int() else panic("it's too long")
}

fn read_number(text: Str) -> F64 { text.to_float() else panic("it isn't a number") }

fn read_point(text: Str) -> Point {
  (x, some(y)) = text.cut(',') else panic("it isn't a point")
  point(read_number(x), read_number(y))
}

fn read_path(data: Str) -> List<Span> {
  commands = data.replace("L", ";L").replace("C", ";C").split(';').list()
  var pen = read_point(commands[0].strip_prefix("M") else panic("a path starts with a move"))
  var spans = List<Span>()
  for command in commands[1..] {
    span = match (command[0], command[1..].words().map(read_point)) {
      ('L', [end]) => Span.line(pen, end)
      ('C', [start_handle, end_handle, end]) => Span { start: pen, start_handle, end_handle, end }
      else => panic("a path has only lines and curves")
    }

    spans.push(span)
    pen = span.end
  }

  spans
}
