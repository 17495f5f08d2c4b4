// Reads a design, plans how a hand would draw it, and writes that as an animated SVG.
import cli
import colors { Color }
import io
import system
import ./design
import ./ends
import ./listing
import ./page
import ./plan
import ./svg
import ./svg_in/artwork
import ./svg_in/encoding
import ./timeline { Timeline }

// Turns line segments and curves, in any order, into an SVG of a pen drawing them.
//
// A design is an SVG from a drawing program, or is typed with one piece on each line.
// There y grows downward, and # starts a comment.
//   line X,Y X,Y
//   curve X,Y X,Y X,Y [X,Y]   a start, one or two control points, and an end
//   arc X,Y RADIUS FROM TO    in degrees, clockwise from three o'clock
//   circle X,Y RADIUS
data Options {
  design: cli.FileOrDash?,  // the design, or else standard input
  out: cli.FileOrDash?,  // where to save, or else standard output
  time: Duration?,  // the running time, such as 20s or 1m30s
  frames: Frames?,  // the running time in frames, in place of --time
  fps: svg.FrameRate = 30,  // frames a second
  lift: Duration?,  // the pause between two strokes, such as 1s, as part of the running time
  gap: Gap?,  // join ends this far apart, in the design's units
  ink: Color = colors.rgb(0x5a, 0x2e, 0x1b),  // any CSS color
  paper: Color = colors.rgb(0xf6, 0xec, 0xdc),  // any CSS color, or transparent
  width: Width = 4,  // of the ink, in thousandths of the design's size
  plan: Bool,  // list the strokes and their frames, in place of the SVG
} where (time is none) != (frames is none), "give the running time by either --time or --frames"

Options is cli.Cli {
  design as "DESIGN",
  out as "-o --out FILE",
  time as "-t --time TIME",
  lift as "--lift TIME",
  gap as "--gap DISTANCE",
  ink as "--ink COLOR",
  paper as "--paper COLOR"
}

type Frames = u32 where it >= 1, "has to be at least 1"
type Gap = F64 where it >= 0, "can't be negative"
type Width = F64 where 0 < it <= 200, "has to be above 0, and at most 200 to stay on the page"

// Each case holds the message for the user.
type Failure = bad_design(Text) | bad_request(Text) | write_failed(Text)

const would_overwrite = "--out would overwrite the design"

fn frame_count(options: Options) -> Frames {
  if options.frames is some(frames) { return frames }
  time = options.time else panic("Options has one or the other")
  u32.of(to_frames(time, options.fps, "--time")) else fail Failure.bad_request("--time is too long")
}

// `option` is the one that gave the time.
fn to_frames(time: Duration, fps: svg.FrameRate, option: Str) -> Size {
  nearest = (time.float_seconds() * F64(fps)).round()
  if nearest < 1 {
    fail Failure.bad_request("{option} is shorter than one frame")
  }

  nearest.to_int() else panic("a Duration has fewer frames than microseconds")
}

fn refuse_same_file(source: io.Stat?, output: Path?) {
  path = output else return
  target = io.stat(path) catch e { fail Failure.write_failed("{e}") }
  if source is some(from) and target is some(to) and from.is_same_file(to) {
    fail Failure.bad_request(would_overwrite)
  }
}

// A pipe doesn't name its file, so the design is also known by its bytes. Only an ordinary file is
// read, and one that can't be read isn't a match.
fn holds_exactly(path: Path, bytes: [u8]) -> Bool {
  target = (io.stat(path) catch _ { none }) else return false
  if target.kind is not :file or target.size != bytes.size { return false }
  (io.read(path) catch _ { return false }) == bytes
}

// Reads standard input if there's no path. That can be a file too, as in `selfdraw < pots.txt`.
fn read_unless_output(input: Path?, output: Path?) -> List<u8> {
  if input is some(path) {
    refuse_same_file(io.stat(path), output)
    return io.reader(path).read_all()
  }

  file = io.open_stdin() else return io.read_stdin()
  refuse_same_file(file.stat(), output)
  file.read_all()
}

fn parse_typed(bytes: [u8]) -> List<design.Piece> {
  text = bytes.utf8() else fail Failure.bad_design("the design isn't UTF-8 text")
  design.parse(text) catch bad {
    fail Failure.bad_design("line {bad.line_number}: {bad.problem.message}")
  }
}

fn parse_svg(text: Str) -> List<design.Piece> {
  found = artwork.read(text) catch mistake {
    fail Failure.bad_design("line {mistake.line}: {mistake.message}")
  }

  for warning in found.warnings { io.print_error("selfdraw: warning: {warning}") }
  found.pieces
}

// Returns the pieces, and what their numbers count.
fn parse_design(bytes: [u8]) -> (List<design.Piece>, Text) {
  (pieces, noun) = match encoding.svg_text(bytes) {
    some(text) => (parse_svg(text), "piece")
    none => (parse_typed(bytes), "line")
  }

  if pieces.is_empty() { fail Failure.bad_design("the design has no pieces") }
  (pieces, noun)
}

fn run(options: Options) {
  frames = frame_count(options)
  lift = options.lift.map(time => to_frames(time, options.fps, "--lift"))
  (input, output) = (options.design?.path(), options.out?.path())
  source = read_unless_output(input, output) catch io.Error(e) { fail Failure.bad_request("{e}") }
  (pieces, noun) = parse_design(source)
  fitted = page.fit(pieces)
  gap = options.gap.map(length => fitted.length_of(length)) else ends.default_gap
  drawing = plan.make(fitted, gap, frames, lift)
  style = svg.Style {
    ink: options.ink,
    paper: options.paper,
    width: options.width,
    fps: options.fps,
  }

  text = if options.plan { listing.render(drawing, noun) } else { svg.render(drawing, style) }

  // This comes last, since planning can be slow, and the file may have changed meanwhile.
  if output is some(path) and holds_exactly(path, source) {
    fail Failure.bad_request(would_overwrite)
  }

  io.save_or_print(output, add => add(text)) catch e { fail Failure.write_failed("{e}") }
  note_if_hurried(drawing.timeline)
}

fn note_if_hurried(timeline: Timeline) {
  needed = timeline.frames_needed
  if timeline.shortened_pause is some(frames) {
    given = frames.with_noun("frame", "frames")
    io.print_error("selfdraw: note: --lift is cut to {given}, as it needs {needed} frames in all")
  }

  if timeline.has_instant_move() {
    io.print_error("selfdraw: note: with under {needed} frames, some strokes or lifts are instant")
  }
}

fn main() -> u8 {
  options = cli.read<Options>("selfdraw") catch e { return cli.report(e) }
  run(options) catch failure {
    (exit_code, message): (u8, Text) = match failure {
      :bad_design(message) => (1, message)
      :bad_request(message) => (2, message)
      :write_failed(message) => (3, message)
    }

    return io.report(exit_code, "selfdraw: {system.unquoted_line(message)}")
  }

  0
}
