// Reads the `d` of a path.
import ../geometry { Point, point }
import ./arcs { Bend }
import ./decimals { add, add_points }
import ./mistakes { Problem }
import ./numbers { Numbers }
import ./segments { Segment }
import ./tracer { Tracer }

// The last control point of the previous command, which S or T mirrors if it's of the same kind.
type Control = other | cubic(Point) | quadratic(Point)

pub fn read(text: Str) -> List<Segment> {
  if text.trim() == "none" { return [] }
  var input = Numbers(text, :bad_path), tracer = Tracer(), control = Control.other
  if not input.is_at_end() and input.peek() is not 'M' | 'm' { fail Problem.bad_path }
  while not input.is_at_end() {
    letter = input.eat_letter()
    var command = letter.lower_ascii()
    is_relative = command == letter

    // A command is repeated for as long as numbers follow it, and a move's repeats are lines.
    loop {
      control = follow(command, is_relative, control, edit input, edit tracer)
      if command == 'z' or not input.has_number() { break }
      if command == 'm' { command = 'l' }
    }
  }

  tracer.finish()
}

fn follow(
  command: u8,
  is_relative: Bool,
  previous: Control,
  edit input: Numbers,
  edit tracer: Tracer,
) -> Control {
  pen = tracer.pen
  origin = if is_relative { pen } else { point(0, 0) }
  match command {
    'm' => tracer.move_to(add_points(origin, input.point()))
    'l' => tracer.line_to(add_points(origin, input.point()))
    'h' => tracer.line_to(point(add(origin.x, input.number()), pen.y))
    'v' => tracer.line_to(point(pen.x, add(origin.y, input.number())))
    'c' | 's' => {
      implied = if previous is :cubic(control) { mirrored(control, pen) } else { pen }
      first = if command == 'c' { add_points(origin, input.point()) } else { implied }
      second = add_points(origin, input.point())
      tracer.cubic_to(first, second, add_points(origin, input.point()))
      return :cubic(second)
    }
    'q' | 't' => {
      implied = if previous is :quadratic(control) { mirrored(control, pen) } else { pen }
      only = if command == 'q' { add_points(origin, input.point()) } else { implied }
      tracer.quadratic_to(only, add_points(origin, input.point()))
      return :quadratic(only)
    }
    'a' => {
      radii = input.point().abs()
      degrees = input.number()
      is_large = input.flag()
      bend = Bend { radii, degrees, is_large, is_clockwise: input.flag() }
      tracer.arc_to(bend, add_points(origin, input.point()))
    }
    'z' => tracer.close()
    else => fail Problem.bad_path
  }

  :other
}

fn mirrored(control: Point, pen: Point) -> Point {
  if control == pen { pen } else { add_points(pen * 2.0, -control) }
}
