// Collects a shape's segments as it's traced, a subpath at a time.
import ../geometry { Point, Span, point }
import ./arcs { Arc, Bend }
import ./segments { Segment }

// A Z that's under this share of its subpath's length only makes up for rounding.
const rounding_share = 1e-4

pub type Tracer {
  pub readonly pen: Point = point(0, 0),
  segments: List<Segment> = [],
  start: Point = point(0, 0),  // of this subpath
  first: Size = 0,             // where this subpath's segments begin
  state: Subpath = :moved,
}

type Subpath = moved | drawing | closed

pub fn Tracer.new() -> Tracer { Tracer {} }

pub fn Tracer.move_to(edit self, start: Point) {
  @end_subpath()
  @pen = start
  @start = start
  @state = :moved
}

pub fn Tracer.line_to(edit self, end: Point) { @add(:cubic(Span.line(@pen, end)), end) }

pub fn Tracer.quadratic_to(edit self, control: Point, end: Point) {
  @add(:quadratic(@pen, control, end), end)
}

pub fn Tracer.cubic_to(edit self, start_handle: Point, end_handle: Point, end: Point) {
  @add(:cubic(Span { start: @pen, start_handle, end_handle, end }), end)
}

pub fn Tracer.arc_to(edit self, bend: Bend, end: Point) {
  if bend.radii.x == 0 or bend.radii.y == 0 or end == @pen { return @line_to(end) }
  @add(:arc(Arc.between(@pen, end, bend)), end)
}

pub fn Tracer.close(edit self) {
  if @state is :closed { return }
  gap = geometry.distance_at_any_scale(@pen, @start)
  if gap > 0 and gap < rounding_share * (gap + @segments[@first..].sum(one => one.length())) {
    last = @segments.pop() else panic("the pen has left the start")
    if last.ending_at(@start) is some(closing) { @segments.push(closing) }
  } else {
    @line_to(@start)
  }

  @move_to(@start)
  @state = :closed
}

pub fn Tracer.finish(take self) -> List<Segment> {
  @end_subpath()
  @segments
}

fn Tracer.add(edit self, segment: Segment, end: Point) {
  if segment.has_length() { @segments.push(segment) }
  @pen = end
  @state = :drawing
}

// A subpath that was drawn, and never left its start, is a dot.
fn Tracer.end_subpath(edit self) {
  if @state is :drawing and @segments.size == @first {
    @segments.push(:cubic(Span.line(@start, @start)))
  }

  @first = @segments.size
}
