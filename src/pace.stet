// How fast a hand moves when nobody hurries it. The timeline scales this to the running time.
// Lengths are in page units, speeds in page units a second, and times in microseconds.
import ./geometry { Point, between, distance }

const top_speed = 650.0
const least_speed = 22.0
const acceleration = 2200.0
const gentle_radius = 350.0  // A curve that's this wide is drawn at top speed.

const step_length = 3.0
const least_steps = 6

// A bend is measured over this many steps on each side. That spans a flattened curve's chords, so a
// curve that was traced with many short lines gets the same pace as a true one.
const bend_steps = 3

// Over that many steps, the turns of a fine zigzag can cancel out. So wherever the line turns by
// this many degrees within one step on each side, there's a limit on the speed too. A lone corner
// that's as sharp is already slower than that.
const corner_degrees = 50.0
const corner_speed = 170.0

const dot_time = 120_000

pub type Time = Int where it >= 1

// The time that the pen takes over each of a stroke's steps, which are all of the same length.
pub data Pace { step_times: List<Time> } where step_times.size > 0

pub fn Pace.time(self) -> Time { @step_times.sum() }

pub fn along(polyline: [Point]) -> Pace {
  length = geometry.polyline_length(polyline)
  steps = max((length / step_length).ceil().to_int() else panic("it's on the page"), least_steps)
  if length < 1 { return Pace { step_times: [dot_time] } }

  step = length / F64(steps)
  speeds = speeds_along(resample(polyline, step, steps), step, corners(polyline, step))
  Pace {
    step_times: List.filled_by(steps, at => to_time(2 * step / (speeds[at] + speeds[at + 1]))),
  }
}

// A hand's reach takes a moment to start, and then grows more slowly than the distance.
pub fn lift_time(from: Point, to: Point) -> Time { to_time(0.09 + distance(from, to).sqrt() / 65) }

fn to_time(seconds: F64) -> Time {
  (seconds * 1e6).ceil().to_int(1) else panic("moving takes time")
}

// A place on a polyline that only moves forward. It's on the line that ends at point `next`.
type Walk { next: Size = 1, passed: F64 = 0 }

// Returns the point that's this far along the polyline, or its end if it's not so long.
fn Walk.go_to(edit self, polyline: [Point], length: F64) -> Point {
  while @next < polyline.size {
    (from, to) = (polyline[@next - 1], polyline[@next])
    chord = distance(from, to)
    if length < @passed + chord { return between(from, to, (length - @passed) / chord) }
    @passed += chord
    @next += 1
  }

  polyline[polyline.size - 1]
}

// Returns `steps + 1` points, each `step` farther along the polyline.
fn resample(polyline: [Point], step: F64, steps: Int) -> List<Point> {
  var points = List<Point>(), walk = Walk {}
  for at in 0..steps { points.push(walk.go_to(polyline, F64(at) * step)) }
  points.push(polyline[polyline.size - 1])
  points
}

// Returns how many steps along the polyline each corner is, to the nearest step.
fn corners(polyline: [Point], step: F64) -> List<Size> {
  cosine = corner_degrees.to_radians().cos()
  var found = List<Size>(), behind = Walk {}, ahead = Walk {}, passed = 0.0
  for at in 1..polyline.size - 1 {
    here = polyline[at]
    passed += distance(polyline[at - 1], here)
    arriving = here - behind.go_to(polyline, max(passed - step, 0.0))
    leaving = ahead.go_to(polyline, passed + step) - here
    if arriving.dot(leaving)
        < cosine * (arriving.length_squared() * leaving.length_squared()).sqrt() {
      found.push((passed / step).round().to_int() else panic("it's on the page"))
    }
  }

  found
}

// The pen starts and ends almost at rest, and brakes in time for each bend and each corner.
fn speeds_along(points: [Point], step: F64, at_corners: [Size]) -> List<F64> {
  last = points.size - 1
  var speeds = List.filled_by(points.size, at => {
    around = min(bend_steps, min(at, last - at))
    if around == 0 { return least_speed }
    bend = angle_between(points[at] - points[at - around], points[at + around] - points[at])
    speed_at_bend(bend, F64(around) * step)
  })

  for at in at_corners { speeds[at] = min(speeds[at], corner_speed) }

  for at in 1..=last {
    speeds[at] = min(speeds[at], speed_after(speeds[at - 1], step))
  }

  for at in reverse 0..last {
    speeds[at] = min(speeds[at], speed_after(speeds[at + 1], step))
  }

  speeds
}

fn angle_between(a: Point, b: Point) -> F64 { a.cross(b).abs().atan2(a.dot(b)) }

// People draw at a speed that goes as the cube root of a curve's radius (the two-thirds power law).
// They all but stop at a corner, so the speed also falls away with the angle itself.
fn speed_at_bend(radians: F64, length: F64) -> F64 {
  tightness = max(radians / length * gentle_radius, 1.0)
  max(top_speed / tightness.cbrt() * (radians / 2).cos().powi(4), least_speed)
}

fn speed_after(speed: F64, length: F64) -> F64 {
  (speed * speed + 2 * acceleration * length).sqrt()
}

pub const whole = 1_000_000

// How much of a stroke is inked after some of its time. Both are in millionths.
pub data Keyframe { time: Int, ink: Int }

// Returns about two keyframes for each frame, or fewer if the stroke has fewer steps.
pub fn Pace.keyframes(self, frames: Size) -> List<Keyframe> {
  // The stroke starts with no ink, and has it all when its time is up.
  claim result.size >= 2 and result[0] == Keyframe { time: 0, ink: 0 }
  claim result[result.size - 1] == Keyframe { time: whole, ink: whole }

  // Ink never disappears.
  claim only_grows(result)

  // At each keyframe, the ink is just where the pace has got to.
  claim every keyframe in result { @passes_through(keyframe) }

  total = @time()
  interval = total / (2 * frames + 1)
  var keyframes: List<Keyframe> = [Keyframe { time: 0, ink: 0 }]
  var elapsed = 0, kept_at = 0
  for at, step_time in @step_times {
    invariant elapsed == @step_times[..at].sum() and 0 <= elapsed <= total
    invariant only_grows(keyframes) and every keyframe in keyframes { @passes_through(keyframe) }
    invariant keyframes[keyframes.size - 1].time <= elapsed * whole / total
    invariant keyframes[keyframes.size - 1].ink <= at * whole / @step_times.size

    if at > 0 and elapsed - kept_at >= interval {
      keyframes.push(Keyframe { time: elapsed * whole / total, ink: at * whole / @step_times.size })
      kept_at = elapsed
    }

    elapsed += step_time
  }

  keyframes.push(Keyframe { time: whole, ink: whole })
  keyframes
}

spec fn only_grows(keyframes: [Keyframe]) -> Bool {
  every at in 1..keyframes.size {
    keyframes[at - 1].time <= keyframes[at].time and keyframes[at - 1].ink <= keyframes[at].ink
  }
}

spec fn Pace.passes_through(self, keyframe: Keyframe) -> Bool {
  any done in 0..=@step_times.size {
    keyframe.ink == done * whole / @step_times.size
      and keyframe.time == @step_times[..done].sum() * whole / @step_times.sum()
  }
}
