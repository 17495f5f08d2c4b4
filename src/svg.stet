// Writes a plan as an SVG that's animated by SMIL. Only numbers and parsed colors go into it, so
// nothing needs escaping.
//
// Without its animations the file is the finished drawing. So that's what stays when they end, and
// what a viewer shows if it can't play them.
import colors { Color }
import ./geometry { Point, Span }
import ./pace { Keyframe }
import ./plan { Plan }
import ./timeline { Slot }

pub type FrameRate = Int where 1 <= it <= 1000, "has to be from 1 to 1000"

pub data Style { ink: Color, paper: Color, width: F64, fps: FrameRate }

pub fn render(plan: Plan, style: Style) -> Text {
  (width, height) = (number(plan.page.size.x), number(plan.page.size.y))
  var svg = """
    <svg xmlns="http://www.w3.org/2000/svg" viewBox="0 0 {width} {height}">
    <rect width="{width}" height="{height}" fill="{style.paper}"/>
    <g fill="none" stroke="{style.ink}" stroke-width="{style.width}" stroke-linecap="round" stroke-linejoin="round">

    """

  for index, stroke in plan.strokes {
    slot = plan.slot_of(index)
    keyframes = plan.paces[index].keyframes(slot.frames)
    svg.add(ink(index, stroke.spans(plan.page.pieces), keyframes, slot, style.fps))
  }

  svg.add("</g>\n</svg>\n")
  svg
}

// The path is hidden until its turn, since a round cap shows even with no length. Then its one dash
// grows until it covers the path.
fn ink(index: Size, spans: [Span], keyframes: [Keyframe], slot: Slot, fps: FrameRate) -> Text {
  var svg = "<path id=\"s{index + 1}\" pathLength=\"1\" d=\"{path_data(spans)}\">\n"
  if slot.first > 0 {
    before = timing(Slot { first: 0, frames: slot.first }, fps)
    svg.add("<set attributeName=\"visibility\" to=\"hidden\" {before}/>\n")
  }

  if slot.frames > 0 and not is_dot(spans) {
    dashes = keyframes.map(keyframe => "{millionths(keyframe.ink)} 2").join(";")
    svg.add("<animate attributeName=\"stroke-dasharray\" {timing(slot, fps)} ")
    svg.add("keyTimes=\"{key_times(keyframes)}\" values=\"{dashes}\"/>\n")
  }

  svg + "</path>\n"
}

// A browser can't measure its way along a path that's written with no length.
fn is_dot(spans: [Span]) -> Bool {
  spans.all(
    span => span.controls().all(control => geometry.distance(control, spans[0].start) < 0.1)
  )
}

fn path_data(spans: [Span]) -> Text {
  var pen = coordinates(spans[0].start)
  var data = "M{pen}"
  for span in spans {
    start = coordinates(span.start)
    if start != pen { data.add("L{start}") }  // This closes the gap between two joined ends.
    pen = coordinates(span.end)
    if span.is_line() {
      data.add("L{pen}")
    } else {
      data.add("C{coordinates(span.start_handle)} {coordinates(span.end_handle)} {pen}")
    }
  }

  data
}

// Both ends of the slot are rounded, and not its length, so that the next slot starts exactly here.
fn timing(slot: Slot, fps: FrameRate) -> Text {
  (begin, end) = (slot.first * 1_000_000 / fps, slot.end() * 1_000_000 / fps)
  "begin=\"{millionths(begin)}s\" dur=\"{millionths(end - begin)}s\""
}

fn key_times(keyframes: [Keyframe]) -> Text {
  keyframes.map(keyframe => millionths(keyframe.time)).join(";")
}

fn millionths(count: Int) -> Text { F64.from_decimal(count, -6).without_exponent() }

fn number(length: F64) -> Text { length.round_to(2).without_exponent() }

fn coordinates(at: Point) -> Text { "{number(at.x)},{number(at.y)}" }
