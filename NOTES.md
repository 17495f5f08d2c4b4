# Notes

## Open questions
None.

## Rules that must always hold
1. Every piece of my design is drawn, and none is drawn twice.
2. Ink never disappears.
3. Pieces that touch are joined, and at a crossing the straightest pair of unused pieces is joined
   first.
4. A big outline is drawn before the details near it, and before those inside it, even if they reach
   from edge to edge.
5. The strokes and the pen lifts add up to exactly the number of frames that I asked for.
6. The pen slows at corners, and lifts between strokes.
7. The order in which I list the pieces makes no difference to the animation.
8. Strokes never wait for each other in a ring.
9. The paper fills the window, and the whole drawing is in view.
10. Saving never replaces a file that holds exactly my design.
11. Each shape in my SVG, and each copy, is drawn once, where its transforms put it, unless README.md
    says that it's left out.
12. Lines and curves give the same animation from an SVG as when I type them, however they're ordered
    or grouped.
13. Reading an SVG never opens another file.
14. With `--lift`, the pause is the same between any two strokes, in the plan and in the animation.
15. `--lift` changes only when things are drawn, and never what's drawn or in what order.
16. In the picture, the pen is on the end of its ink, and slows where the corners are.
17. A tiny piece stays in its line, down to the limit that README.md gives.

## Other rules
- No piece is cut where something meets its middle. It carries straight on.
- With more strokes and lifts than frames, the running time wins. Some of them then happen between
  two frames, and the command says so.
- With `--lift`, each lift between two strokes takes that long, to the nearest frame. The pen's
  arrival, the strokes and its exit share the rest. If that's under a frame each, the pauses still
  keep their length, and some of the others happen between two frames.
- The last frame is always the exit's, so that it shows the finished drawing. Pauses that don't fit
  before it are all shortened, to the most whole frames that leave one each for the arrival, the
  strokes and the exit. That may be none.
- While the pen draws, its tip is within the usual ink's width of the ink's end, in windows from
  800×600 to 3840×2160.
- Times in the SVG are written to a microsecond, so two pauses of the same frames can differ by one.
- An end reaches across the gap, but no farther than half the length of the shortest piece that ends
  at the same point. So fine detail isn't joined up by accident.
- Ends that are exactly their reach apart are joined. To allow for rounding, so may ends that are
  farther apart by up to four millionths of the design's longer side.
- A piece is tiny if it's under a hundred-thousandth of the design's longer side. Its reach is never
  over half its length by more than a ten-billionth of that side. A longer piece's end that
  touches a tiny one counts as being at the same point, and so reaches no farther than it does.
- The pen inks straight across the gap between two joined ends, except where it closes a loop.
- Ends that touch are joined however sharp the corner is, and a piece's two ends may join each other.
- Straightness goes by the directions at the very ends, to a hundredth of a degree. In a tie, the
  pair that keeps its curve wins, and then the pair with the smaller gap.
- In judging straightness, a control point that's almost on its end is passed over, and the curve is
  taken to head for its next point. That's if it's within a hundredth of the distance from that end
  to the curve's farthest point, counting control points. If a curve has only one control point, the
  limit is 1.5 hundredths of the distance between its ends.
- A piece with no length is drawn as a dot, in a stroke of its own. A piece that's listed twice is
  two pieces.
- A stroke's size is the longer side of the box around it. It's an outline of a smaller stroke if
  it's at least 1.5 times the size and the boxes come within a tenth of its size of each other.
- A stroke is also the outline of another if that one's box fits in its own, and its own has the
  longer diagonal. A box still fits if it sticks out, on any side, by up to a hundredth of the
  outline's size.
- Where two boxes are the same, a closed stroke is the outline of an open one. Of two closed strokes,
  the one that encloses more area is the outline. Of two open ones, or two equal areas, neither is.
- A stroke's area is the size of its signed (shoelace) area. So if it crosses itself, a part that it
  goes round twice counts twice, and parts that it goes round in opposite directions cancel.
- Boxes are measured in steps of 1/100,000 of the design's longer side. The limits above allow a step
  for rounding, so exactly 1.5 times, exactly a tenth and exactly a hundredth all count.
- The biggest stroke that has no outline is first. The details of the latest outline come next,
  nearest first, and then whatever else is nearest.
- An open stroke starts at the end nearer to the pen. A closed one starts at its highest corner, or
  at its highest join if it has no corner, and goes counterclockwise.
- A zigzag of right angles, with sides from 0.3% to 1% of the design's longer side, goes at no more
  than half a long straight line's speed. So does one whose turns are anywhere from 55 to 175 degrees.
- The pen's arrival and its exit count as lifts, so they're inside the running time.
- `--time` is rounded to the nearest frame. The frame rate is a whole number from 1 to 1,000, there
  are fewer than 2^32 frames, and the ink is at most 200 wide, so that it fits in the margins.
- A `--time` or `--lift` that's exactly halfway between two numbers of frames may get either. At 100
  frames a second, 145ms is 14 frames and 155ms is 16.
- A line of a design ends with LF, CR LF or CR alone.
- A number in a design can't be beyond ±1e300, and an empty design is refused.
- If `--out` is the very file that the design is read from, by name, by a link or by `< FILE`, it's
  refused before the design is read. A file that only has the same bytes is refused just before
  saving, so a mistake in the design is reported first.

## Other rules for an SVG
- A circle or an ellipse starts at its highest point on the page, as a typed circle does.
- A `Z` is compared with its subpath's length, itself included, before any transform. If it's too
  short for a piece, the last segment's end moves to the subpath's start. A polygon closes likewise.
- If that last segment began at the start too, a curve stays a piece unless all its control points are
  then on the start. An arc stays if it was over twice as long as the `Z`.
- A `line` with no length is a dot, and so is `M5 5Z`. A move alone, or a second `Z`, adds nothing.
- Relative moves and transforms are exact for decimals of up to 13 digits, so `m0.1 0 l0.2 0` ends
  just where a typed 0.3 does.
- A transform that flattens the page, such as `scale(0)` or `scale(1 0)`, draws nothing, as in SVG.
- A `display` in an element's `style` wins over its attribute.
- A `switch` is a group that draws one child: the first with no `requiredExtensions`, even an empty
  one, that's of a kind that can show. If that child is hidden or can't be read, the next doesn't
  take its place. `systemLanguage` and `requiredFeatures` are ignored.
- A `use` can copy a child that its `switch` leaves out.
- The outer `svg`'s own `transform` and `display` count, as a group's do.
- If a `rect` or an `ellipse` has only one of `rx` and `ry`, the other is the same. A negative radius
  in a path's arc counts as positive.
- Path data, points and transforms have to follow SVG's grammar, so a stray comma is a mistake. So is
  a unit that CSS doesn't have, and a number that's written beyond ±1e300.
- An `svg` with no namespace is read as SVG. An element that SVG doesn't have is left out silently,
  with all that's inside it, but Inkscape's `flowRoot` text gets a warning.
- A `use` whose `x` or `y` has a unit other than `px` is left out with a warning. For that, and for a
  copy of a `symbol`, the warning names the `use`.
- `href` wins over `xlink:href`. If two elements have the same `id`, the first is copied.
- The limit of a million only applies if a `use` is drawn. It then counts the whole drawing, and an
  element that's left out counts as one, whatever is inside it.
- Warnings come in the file's order. They're given even if no piece is left, but not with a mistake.
- If XML is broken between tags or in an end tag, the line is that of the element that's still open.
- selfdraw's own output is an SVG like any other, so as a design it's drawn with its paper and pen.
- An SVG is UTF-8, or UTF-16 with a byte order mark, or Latin-1 if it says so.
- Entities that the DOCTYPE spells out are filled in, up to 10 MB in all. More is a mistake.
