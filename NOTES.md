# Notes

## Open questions
- **What does the teacher's design look like as a file?** The spec doesn't say. It's read as plain
  text, with one piece on each line. SVG files aren't read.
- **What if there are more strokes and lifts than frames?** The running time wins. Some of them
  then happen between two frames, and the command says so.

## Rules that must always hold
1. Every piece of my design is drawn, and none is drawn twice.
2. Ink never disappears.
3. Pieces that touch are joined, and at a crossing the straightest pair of unused pieces is joined
   first.
4. A big outline is drawn before the details near it.
5. The strokes and the pen lifts add up to exactly the number of frames that I asked for.
6. The pen slows at corners, and lifts between strokes.
7. The order in which I list the pieces makes no difference to the animation.
