# Notes

## Open questions
None.

## Rules that must always hold
1. Every piece of my design is drawn, and none is drawn twice.
2. Ink never disappears.
3. Pieces that touch are joined, and at a crossing the straightest pair of unused pieces is joined
   first.
4. A big outline is drawn before the details near it, and before those inside it, even if they reach
   from edge to edge.
5. The strokes and the pen lifts add up to exactly the number of frames that I asked for.
6. The pen slows at corners, and lifts between strokes.
7. The order in which I list the pieces makes no difference to the animation.
8. Strokes never wait for each other in a ring.
9. The paper fills the window, and the whole drawing is in view.
10. Saving never replaces a file that holds exactly my design.

## Other rules
- No piece is cut where something meets its middle. It carries straight on.
- With more strokes and lifts than frames, the running time wins. Some of them then happen between
  two frames, and the command says so.
- An end reaches across the gap, but no farther than half the length of the shortest piece that ends
  at the same point. So fine detail isn't joined up by accident.
- Ends that are exactly their reach apart are joined. To allow for rounding, so may ends that are
  farther apart by up to four millionths of the design's longer side. A piece that's shorter than
  that may be drawn as a speck of its own.
- The pen inks straight across the gap between two joined ends, except where it closes a loop.
- Ends that touch are joined however sharp the corner is, and a piece's two ends may join each other.
- Straightness goes by the directions at the very ends, to a hundredth of a degree. In a tie, the
  pair that keeps its curve wins, and then the pair with the smaller gap.
- In judging straightness, a control point that's almost on its end is passed over, and the curve is
  taken to head for its next point. That's if it's within a hundredth of the distance from that end
  to the curve's farthest point, counting control points. If a curve has only one control point, the
  limit is 1.5 hundredths of the distance between its ends.
- A piece with no length is drawn as a dot, in a stroke of its own. A piece that's listed twice is
  two pieces.
- A stroke's size is the longer side of the box around it. It's an outline of a smaller stroke if
  it's at least 1.5 times the size and the boxes come within a tenth of its size of each other.
- A stroke is also the outline of another if that one's box fits in its own, and its own has the
  longer diagonal. A box still fits if it sticks out, on any side, by up to a hundredth of the
  outline's size.
- Where two boxes are the same, a closed stroke is the outline of an open one. Of two closed strokes,
  the one that encloses more area is the outline. Of two open ones, or two equal areas, neither is.
- A stroke's area is the size of its signed (shoelace) area. So if it crosses itself, a part that it
  goes round twice counts twice, and parts that it goes round in opposite directions cancel.
- Boxes are measured in steps of 1/100,000 of the design's longer side. The limits above allow a step
  for rounding, so exactly 1.5 times, exactly a tenth and exactly a hundredth all count.
- The biggest stroke that has no outline is first. The details of the latest outline come next,
  nearest first, and then whatever else is nearest.
- An open stroke starts at the end nearer to the pen. A closed one starts at its highest corner, or
  at its highest join if it has no corner, and goes counterclockwise.
- The pen's arrival and its exit count as lifts, so they're inside the running time.
- `--time` is rounded to the nearest frame. The frame rate is a whole number from 1 to 1,000, there
  are fewer than 2^32 frames, and the ink is at most 200 wide, so that it fits in the margins.
- A line of a design ends with LF, CR LF or CR alone.
- A number in a design can't be beyond ±1e300, and an empty design is refused.
- If `--out` is the very file that the design is read from, by name, by a link or by `< FILE`, it's
  refused before the design is read. A file that only has the same bytes is refused just before
  saving, so a mistake in the design is reported first.
