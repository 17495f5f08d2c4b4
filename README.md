# Drawing That Draws Itself

`selfdraw` turns a heap of line segments and curves, in any order, into an animated SVG of a pen
drawing them. It joins pieces that touch, goes straight through crossings, and draws big outlines
before the details inside or near them. The pen slows at corners and lifts between strokes.

    stet build -o tmp/selfdraw
    tmp/selfdraw examples/pots.txt --time 30s -o tmp/pots.svg

Open tmp/pots.svg in a browser. It plays once, fills the window, and ends on the finished drawing.
To put it in a video, record the window, or use it as a browser source.

## Designs
A design is a text file with one piece on each line. Use any units, since it's scaled to fit. y
grows downward, commas count as spaces, and `#` starts a comment.

| Piece | Meaning |
|-|-|
| `line 0,0 10,0` | from one point to another |
| `curve 0,0 5,8 10,0` | a Bézier curve: a start, one or two control points, and an end |
| `arc 5,0 5 0 180` | a center, a radius, and two angles in degrees, clockwise from three o'clock |
| `circle 5,2 1` | a center and a radius |

## Outlines
A pot comes before its band, a tile before its diagonals, and a plate's rim before its spokes. But
`selfdraw` goes by the box around each stroke, and boxes can only guess at what's an outline.
NOTES.md has the exact rules.
- A band may stick out of its pot's box by up to a hundredth of the pot's longer side. A line that
  sticks out farther can still come first.
- So can one that sticks out less, if that gives its box the longer diagonal. That happens with a
  band that overshoots a very flat dish, or a diagonal that overshoots its tile's corners.
- Where two boxes are the same, a closed stroke comes before an open one, and more area before less.
  In a stroke that crosses itself, a part that it goes round twice counts twice, and the two halves
  of a figure of eight cancel.

## Options
| Option | Meaning |
|-|-|
| `--time 30s` or `--frames 900` | the running time. One of the two is needed |
| `--fps 30` | frames a second |
| `-o FILE` | where to save. Otherwise it prints |
| `--gap DISTANCE` | how far apart two ends can be and still touch, in the design's units. It's 0.4% of the design's longer side by default |
| `--ink COLOR`, `--paper COLOR` | any CSS color. `--paper transparent` suits an overlay |
| `--width 4` | the ink's width, in thousandths of the design's longer side |
| `--plan` | list the strokes and their frames, in place of the SVG |

With no file, it reads standard input. Here four arms of a cross become two straight strokes:

    $ printf 'line 0,0 0,-5\nline 0,0 9,0\nline 0,5 0,0\nline -9,0 0,0\n' | tmp/selfdraw --frames 60 --plan
     start frames  move
         0      6  lift
         6     23  stroke 1: lines 4 2
        29      7  lift
        36     15  stroke 2: lines 1 3
        51      9  lift

It exits with 1 for a mistake in the design, 2 for a wrong option or a file that it can't read, and
3 if it can't save.

There's no limit on a design's size, but the time grows with the square of the number of strokes,
and of ends at one crossing. 10,000 strokes take about a second, and 60,000 about half a minute.

## What's proved
These are about the plan that the SVG is written from.
- Every piece is in exactly one stroke, once. Reading the pieces from the file is only tested.
- Strokes and lifts follow each other with no gap, and add up to exactly the number of frames. If
  there are enough frames, each gets at least one. Turning `--time` into frames is only tested.
- A stroke's keyframes go from no ink to all of it, and never back.
- At a crossing, two ends that touch are only left apart if one of them was joined to something at
  least as straight. Deciding which ends touch, and measuring their directions, is only tested.
- In the order that's chosen for the strokes' boxes, no detail comes before its outline (NOTES.md
  says what counts as one). A stroke waits for any bigger box that holds its own, even edge to edge,
  and for a closed stroke with the same box, unless it encloses as much. Measuring the boxes and the
  areas, how far a box may stick out, and drawing in that order, are only tested.
- No stroke is the outline of its own outline, directly or through others, so there's no ring of
  strokes that wait for each other.

## What's only tested
- The pen slows at corners, and each stroke's share of the frames suits its length and its bends.
- The pen never lifts where two pieces are joined, unless it has just closed a loop.
- The first stroke is the biggest one that has no outline.
- Shuffling or reversing the pieces doesn't change the animation.
- The SVG itself. test/play.py plays the example in Chromium, and checks at every half frame that no
  ink disappears, that the pen stays on the end of the ink, and that it's raised between strokes. No
  other browser has been tried.
- That the command finishes without a panic, on awkward numbers and on up to 100,000 pieces.
