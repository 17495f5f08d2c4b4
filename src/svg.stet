// Writes a plan as an SVG that's animated by SMIL. Only numbers and parsed colors go into it, so
// nothing needs escaping.
//
// Without its animations and its one style rule, the file is the finished drawing, for viewers that
// know neither. A browser needs the rule because it may paint before the animations start, and the
// whole drawing would flash up and vanish.
import colors { Color }
import ./geometry { Point, point }
import ./pace { Keyframe, Pace }
import ./plan { Plan }
import ./timeline { Slot }
import ./track { Track }

pub type FrameRate = Int where 1 <= it <= 1000, "has to be from 1 to 1000"

pub data Style { ink: Color, paper: Color, width: F64, fps: FrameRate }

pub fn render(plan: Plan, style: Style) -> Text {
  (width, height) = (number(plan.page.size.x), number(plan.page.size.y))
  var svg = """
    <svg xmlns="http://www.w3.org/2000/svg" viewBox="0 0 {width} {height}">
    <style>@supports (animation-name: none) \{ #ink \{ visibility: hidden } }</style>
    {paper(plan.page.size, style.paper)}
    <g id="ink" fill="none" stroke="{style.ink}" stroke-width="{style.width}" stroke-linecap="round" stroke-linejoin="round">

    """

  var pen_moves = ""
  var last_end: Point? = none
  for index, stroke in plan.strokes {
    path = track.along(stroke.spans(plan.page.pieces))
    slot = plan.timeline.slot_of(index)
    keyframes = keyframes_on(path, plan.paces[index], slot)
    svg.add(ink(index, path, keyframes, slot, style.fps))
    pen_moves.add(lift(last_end, path.points[0], plan.timeline.lift_before(index), style.fps))
    pen_moves.add(follow_ink(path, keyframes, slot, style.fps))
    last_end = path.points.last()
  }

  pen_moves.add(lift(last_end, none, plan.timeline.last_lift(), style.fps))
  svg.add("</g>\n<g id=\"pen\" opacity=\"0\">\n")
  svg.add(pen_picture(style.ink))
  svg.add(fades(plan.timeline.lift_before(0), plan.timeline.last_lift(), style.fps))
  svg.add(pen_moves)
  svg.add("</g>\n</svg>\n")
  svg
}

// The paper fills a window that's up to this many times as wide as it's tall, or the reverse.
const longest_window = 20.0

// A viewer centers the page in its window, and also shows what lies beside the page. So the paper
// reaches far past it. A CSS background would do in a browser, but not in every viewer.
fn paper(page_size: Point, color: Color) -> Text {
  reach = page_size.max_abs_component() * longest_window / 2
  corner = number(-reach)
  (width, height) = (number(page_size.x + 2 * reach), number(page_size.y + 2 * reach))
  "<rect x=\"{corner}\" y=\"{corner}\" width=\"{width}\" height=\"{height}\" fill=\"{color}\"/>"
}

// A browser goes by shares of the path as it's written.
fn keyframes_on(path: Track, stroke_pace: Pace, slot: Slot) -> List<Keyframe> {
  stroke_pace.keyframes(slot.frames).map(one => Keyframe { ..one, ink: path.share_at(one.ink) })
}

// The path is hidden until its turn, since a round cap shows even with no length. Then its one dash
// grows until it covers the path.
fn ink(index: Size, path: Track, keyframes: [Keyframe], slot: Slot, fps: FrameRate) -> Text {
  var svg = "<path id=\"s{index + 1}\" pathLength=\"1\" d=\"{path_data(path)}\">\n"
  begin = millionths(microseconds_at(slot.first, fps))
  svg.add("<set attributeName=\"visibility\" to=\"visible\" begin=\"{begin}s\"/>\n")
  if slot.frames > 0 and not path.is_dot() {
    dashes = keyframes.map(keyframe => "{millionths(keyframe.ink)} 2").join(";")
    svg.add("<animate attributeName=\"stroke-dasharray\" {timing(slot, fps)} ")
    svg.add("keyTimes=\"{key_times(keyframes)}\" values=\"{dashes}\"/>\n")
  }

  svg + "</path>\n"
}

// The tip is at the origin. The shadow stays on the paper when the pen itself is raised.
fn pen_picture(ink_color: Color) -> Text {
  """
    <polygon points="0,0 30,-7 176,-9 180,0 176,9 30,7" opacity="0.13" transform="rotate(-14)"/>
    <g id="raised"><g transform="rotate(-56)">
    <polygon points="0,0 34,-8 34,8" fill="#e3c08d"/>
    <polygon points="-1,0 0,-1.5 14,-3.6 14,3.6 0,1.5" fill="{ink_color}"/>
    <rect x="40" y="-8" width="130" height="16" rx="6" fill="#2f6f73"/>
    <rect x="48" y="-5" width="114" height="3" rx="1.5" fill="#fff" opacity="0.35"/>
    <rect x="33" y="-8.5" width="13" height="17" rx="2" fill="#c9973f"/>
    </g></g>

    """
}

// The pen fades in as it arrives and out as it leaves, so that it doesn't cover the finished
// drawing.
fn fades(entrance: Slot, exit: Slot, fps: FrameRate) -> Text {
  working = Slot { first: entrance.end(), frames: exit.first - entrance.end() }
  var svg = ""
  for (slot, values) in [(entrance, "0;1;1"), (working, "1;1"), (exit, "1;1;0")] {
    if slot.frames == 0 { continue }
    svg.add("<animate attributeName=\"opacity\" {timing(slot, fps)} values=\"{values}\"/>\n")
  }

  svg
}

// The tip takes the same path and keyframes as the ink, so the two can't drift apart.
fn follow_ink(path: Track, keyframes: [Keyframe], slot: Slot, fps: FrameRate) -> Text {
  if slot.frames == 0 { return "" }
  if path.is_dot() { return glide(path.points[0], path.points[0], slot, fps) }
  points = keyframes.map(keyframe => millionths(keyframe.ink)).join(";")
  """
    <animateMotion {timing(slot, fps)} fill="freeze" calcMode="linear" keyTimes="{key_times(keyframes)}" keyPoints="{points}" path="{path_data(path)}"/>

    """
}

// Carries the pen through the air. It has no `from` as it arrives, and no `to` as it leaves.
fn lift(from: Point?, to: Point?, slot: Slot, fps: FrameRate) -> Text {
  if slot.frames == 0 { return "" }
  on_paper = from else to else panic("a lift is next to a stroke")
  aside = on_paper + point(90, 30)
  (start, end) = (from else aside, to else aside)

  // A longer reach goes higher.
  height = min(14 + geometry.distance(start, end) / 8, 45.0)
  raised = coordinates(point(0, -height))
  first = if from is none { raised } else { "0,0" }
  last = if to is none { raised } else { "0,0" }
  glide(start, end, slot, fps) + """
    <animateTransform href="#raised" attributeName="transform" type="translate" {timing(slot, fps)} calcMode="spline" keyTimes="0;0.5;1" keySplines="0.2 0.6 0.5 1;0.5 0 0.8 0.4" values="{first};{raised};{last}"/>

    """
}

fn glide(from: Point, to: Point, slot: Slot, fps: FrameRate) -> Text {
  """
    <animateMotion {timing(slot, fps)} fill="freeze" calcMode="spline" keyTimes="0;1" keySplines="0.45 0 0.4 1" values="{coordinates(from)};{coordinates(to)}"/>

    """
}

fn path_data(path: Track) -> Text { "M" + path.points.map(coordinates).join("L") }

// Both ends of the slot are rounded, and not its length, so that the next slot starts exactly here.
fn timing(slot: Slot, fps: FrameRate) -> Text {
  (begin, end) = (microseconds_at(slot.first, fps), microseconds_at(slot.end(), fps))
  "begin=\"{millionths(begin)}s\" dur=\"{millionths(end - begin)}s\""
}

fn microseconds_at(frame: Size, fps: FrameRate) -> Int { frame * 1_000_000 / fps }

fn key_times(keyframes: [Keyframe]) -> Text {
  keyframes.map(keyframe => millionths(keyframe.time)).join(";")
}

fn millionths(count: Int) -> Text { F64.from_decimal(count, -6).without_exponent() }

fn number(length: F64) -> Text { length.round_to(2).without_exponent() }

fn coordinates(at: Point) -> Text { "{number(at.x)},{number(at.y)}" }
