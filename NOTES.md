# Notes

## Open questions
None.

## Rules that must always hold
1. Every piece of my design is drawn, and none is drawn twice.
2. Ink never disappears.
3. Pieces that touch are joined, and at a crossing the straightest pair of unused pieces is joined
   first. A tiny piece stays in its line, down to the limit that README.md gives.
4. A big outline is drawn before the details near it, and before those inside it, even if they reach
   from edge to edge. Strokes never wait for each other in a ring.
5. The strokes and the pen lifts add up to exactly the number of frames that I asked for.
6. In the picture, the pen is on the end of its ink, slows where the corners are, and lifts between
   strokes.
7. The order in which I list the pieces makes no difference to the animation. Lines and curves give
   the same animation from an SVG as when I type them, however they're ordered or grouped.
8. The paper fills the window, and the whole drawing is in view.
9. Saving never replaces a file that holds exactly my design.
10. Each shape in my SVG, and each copy, is drawn once, where its transforms put it, unless README.md
    says that it's left out.
11. Reading an SVG never opens another file.
12. With `--lift`, the pause is the same between any two strokes, in the plan and in the animation.
    It changes only when things are drawn, and never what's drawn or in what order.

## Other rules
These are the ones that neither SPEC.md nor README.md gives. A design's size is its longer side.

### Joining
- No piece is cut where something meets its middle. It carries straight on.
- A piece that's listed twice is two pieces.
- Two ends touch if each is within the other's reach, or exactly at it. An end reaches across the gap,
  but no farther than half the length of the shortest piece that ends at the same point, so that fine
  detail isn't joined up by accident. A longer piece's end that touches a tiny piece's counts as being
  at the same point. A piece is tiny if it's under a hundred-thousandth of the design's size.
- To allow for rounding, ends may also touch if they're beyond their reach by up to four millionths of
  the design's size. But a tiny piece never reaches past half its length by more than a ten-billionth.
- Ends that touch are joined however sharp the corner is, and a piece's two ends may join each other.
  The pen inks straight across the gap between them, except where it closes a loop.
- Straightness goes by the directions at the very ends, to a hundredth of a degree. In a tie, the
  pair that keeps its curve wins, and then the pair with the smaller gap.
- In judging straightness, a control point that's almost on its end is passed over, and the curve is
  taken to head for its next point. That's if it's within a hundredth of the distance from that end
  to the curve's farthest point, counting control points. If a curve has only one control point, the
  limit is 1.5 hundredths of the distance between its ends.

### Order
- A stroke's size is the longer side of the box around it. It's the outline of another stroke in any
  of three ways.
  1. It's at least 1.5 times the size, and the boxes come within a tenth of its size of each other.
  2. Its box has the longer diagonal, and the other's fits in it, or sticks out on any side by no more
     than a hundredth of its size.
  3. The boxes are the same, it's closed, and the other is open or encloses less. That goes by the
     size of the signed (shoelace) area. Of two open strokes, or two equal areas, neither is the outline.
- Boxes are measured in steps of 1/100,000 of the design's size. The limits above allow a step for
  rounding, so exactly 1.5 times, exactly a tenth and exactly a hundredth all count.
- After the first stroke, the details of the latest outline come next, nearest first, and then
  whatever else is nearest.
- An open stroke starts at the end nearer to the pen. A closed one goes counterclockwise, from its
  highest join that turns by over 30 degrees, or from its highest join if none does.

### Timing
- The pen's arrival and its exit count as lifts, so they're inside the running time. The last frame is
  always the exit's, so that it shows the finished drawing.
- Pauses keep their length whenever they fit before the last frame. Otherwise they get the most whole
  frames that leave one each for the arrival, the strokes and the exit, which may be none. Times in the
  SVG are written to a microsecond, so two pauses of the same frames can differ by one.
- A `--time` or `--lift` that's exactly halfway between two numbers of frames may get either. At 100
  frames a second, 145ms is 14 frames and 155ms is 16.
- While the pen draws, its tip is within the usual ink's width of the ink's end, in windows from
  800×600 to 3840×2160.
- A zigzag whose sides are from 0.3% to 1% of the design's size, and whose turns are from 55 to 175
  degrees, goes at no more than half a long straight line's speed.

### Files
- A line of a design ends with LF, CR LF or CR alone.
- If `--out` is the very file that the design is read from, by name, by a link or by `< FILE`, it's
  refused before the design is read. A file that only has the same bytes is refused just before
  saving, so a mistake in the design is reported first.

### An SVG's shapes
- A circle or an ellipse starts at its highest point on the page, as a typed circle does.
- A `Z` is compared with its subpath's length, itself included, before any transform. If it's too
  short for a piece, the last segment's end moves to the subpath's start. If that segment began there
  too, a curve stays a piece unless all its control points are then on the start, and an arc stays if
  it was over twice as long as the `Z`. A polygon closes likewise.
- A `line` with no length is a dot, and so is `M5 5Z`. A move alone, or a second `Z`, adds nothing.
- If a `rect` or an `ellipse` has only one of `rx` and `ry`, the other is the same. A negative radius
  in a path's arc counts as positive.
- Relative moves and transforms are exact for decimals of up to 13 digits, so `m0.1 0 l0.2 0` ends
  just where a typed 0.3 does.
- A transform that flattens the page, such as `scale(0)` or `scale(1 0)`, draws nothing, as in SVG.
- Path data, points and transforms have to follow SVG's grammar, so a stray comma is a mistake. So is
  a unit that CSS doesn't have.

### An SVG's structure
- An `svg` with no namespace is read as SVG. An element that SVG doesn't have is left out silently,
  with all that's inside it, but Inkscape's `flowRoot` text gets a warning.
- The outer `svg`'s own `transform` and `display` count, as a group's do. A `display` in an element's
  `style` wins over its attribute.
- A `switch` passes over a child with even an empty `requiredExtensions`, and ignores `systemLanguage`
  and `requiredFeatures`. If its chosen child is hidden or can't be read, the next doesn't take its
  place. A `use` can still copy a child that it leaves out.
- In a `use`, `href` wins over `xlink:href`. If two elements have the same `id`, the first is copied.
- A `use` whose `x` or `y` has a unit other than `px` is left out with a warning. For that, and for a
  copy of a `symbol`, the warning names the `use`.
- The limit of a million only applies if a `use` is drawn. It then counts the whole drawing, and an
  element that's left out counts as one, whatever is inside it.
- Warnings come in the file's order. They're given even if no piece is left, but not with a mistake.
- If XML is broken between tags or in an end tag, the line is that of the element that's still open.
- selfdraw's own output is an SVG like any other, so as a design it's drawn with its paper and pen.
