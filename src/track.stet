// A stroke as it's written in the SVG, which is all in straight lines.
//
// A browser only measures curves roughly, and not the same way for the ink as for the pen. Over
// many small ones, the two would drift apart. Straight lines leave it no choice.
import ./geometry { Point, Span, distance }
import ./pace { whole }

// In page units. A line strays from its curve by a fifteenth of a pixel at most, at 3840×2160.
const tolerance = 0.02

// How much of the stroke is done at the end of a span, in millionths of its true length and of its
// track's. They differ, since cutting corners and rounding shorten some spans and lengthen others.
data Mark { of_stroke: Int, of_track: Int }

pub type Track { pub readonly points: List<Point>, marks: List<Mark> }

pub fn along(spans: [Span]) -> Track {
  var pen = spans[0].start, points: List<Point> = [rounded(pen)]
  var stroke_length = 0.0, track_length: F32 = 0
  var lengths: List<(F64, F64)> = [(0.0, 0.0)]
  for span in spans {
    last = points.size - 1

    // This closes the gap between two joined ends.
    if rounded(span.start) != points[last] { points.push(rounded(span.start)) }
    chords = span.chords_within(tolerance)
    for chord in 1..chords { points.push(rounded(span.at(F64(chord) / F64(chords)))) }
    points.push(rounded(span.end))

    stroke_length += distance(pen, span.start) + geometry.polyline_length(geometry.flatten([span]))
    for at in last + 1..points.size { track_length += as_measured(points[at - 1], points[at]) }
    lengths.push((stroke_length, F64(track_length)))
    pen = span.end
  }

  marks = lengths.map(((on_stroke, on_track)) => Mark {
    of_stroke: millionths_of(on_stroke, stroke_length),
    of_track: millionths_of(on_track, F64(track_length)),
  })

  Track { points, marks }
}

// Coordinates are written to a hundredth.
fn rounded(at: Point) -> Point { at.map(coordinate => coordinate.round_to(2)) }

// Chromium measures a path in single precision. Over thousands of scallops, that rounding adds up
// to several times the ink's width, so it has to be allowed for.
fn as_measured(from: Point, to: Point) -> F32 {
  (F32(to.x) - F32(from.x)).hypot(F32(to.y) - F32(from.y))
}

fn millionths_of(part: F64, total: F64) -> Int {
  if part == total { return whole }
  (part / total * F64(whole)).round().to_int() else panic("it's less than the total")
}

// A browser can't measure its way along a path that's written with no length.
pub fn Track.is_dot(self) -> Bool { @points.all(at => distance(at, @points[0]) < 0.1) }

// How much of the track is inked when this much of the stroke is. Both are in millionths.
pub fn Track.share_at(self, ink: Int) -> Int {
  require 0 <= ink <= whole

  if ink == 0 or ink == whole { return ink }
  next = @marks.partition_point(mark => mark.of_stroke <= ink)
  (from, to) = (@marks[next - 1], @marks[next])
  from.of_track
    + (to.of_track - from.of_track) * (ink - from.of_stroke) / (to.of_stroke - from.of_stroke)
}
