# Drawing That Draws Itself

`selfdraw` turns a heap of line segments and curves, in any order, into an animated SVG of a pen
drawing them. It joins pieces that touch, goes straight through crossings, and draws big outlines
before the details inside or near them. The pen slows at corners and lifts between strokes.

    stet build -o tmp/selfdraw
    tmp/selfdraw examples/pots.txt --time 30s -o tmp/pots.svg

Open tmp/pots.svg in a browser. It plays once, and ends on the finished drawing. To put it in a
video, record the window, or use it as a browser source.

The drawing is centered and scaled to fit. The paper fills any window that's up to 20 times as wide
as it's tall, or as tall as it's wide. A viewer that doesn't animate shows the finished drawing on
its paper.

## Designs
A design is a text file with one piece on each line. Use any units, since it's scaled to fit. y
grows downward, commas count as spaces, and `#` starts a comment.

| Piece | Meaning |
|-|-|
| `line 0,0 10,0` | from one point to another |
| `curve 0,0 5,8 10,0` | a Bézier curve: a start, one or two control points, and an end |
| `arc 5,0 5 0 180` | a center, a radius, and two angles in degrees, clockwise from three o'clock |
| `circle 5,2 1` | a center and a radius |

An arc covers the angles between its two, in either order. So `350 10` is an arc of 340 degrees. For
a short one across three o'clock, write `350 370` or `-10 10`.

Ends within the gap are joined, even if their lines run side by side. So fine hatching needs a
smaller `--gap` than the space between its lines, or the pen inks across their ends.

## Outlines
A pot comes before its band, a tile before its diagonals, and a plate's rim before its spokes. But
`selfdraw` goes by the box around each stroke, and boxes can only guess at what's an outline.
NOTES.md has the exact rules.
- A band may stick out of its pot's box by up to a hundredth of the pot's longer side. A line that
  sticks out farther can still come first.
- So can one that sticks out less, if that gives its box the longer diagonal. That happens with a
  band that overshoots a very flat dish, such as a band of 101 across a dish of 100 by 10, or a
  diagonal that overshoots its tile's corners.
- If a pot's sides don't touch each other, they're separate strokes, and a band can come between them.
- Where two boxes are the same, a closed stroke comes before an open one, and more area before less.
  In a stroke that crosses itself, a part that it goes round twice counts twice, and the two halves
  of a figure of eight cancel.

## Options
| Option | Meaning |
|-|-|
| `--time 30s` or `--frames 900` | the running time. One of the two is needed |
| `--fps 30` | frames a second |
| `-o FILE` | where to save. Otherwise it prints |
| `--gap DISTANCE` | how far apart two ends can be and still touch, in the design's units. It's 0.4% of the design's longer side by default. An end reaches no farther than half its piece's length |
| `--ink COLOR`, `--paper COLOR` | a CSS color, such as `navy` or `#5a2e1b`. `--paper transparent` leaves the whole window clear, for an overlay |
| `--width 4` | the ink's width, in thousandths of the design's longer side |
| `--plan` | list the strokes and their frames, in place of the SVG |

With no file, it reads standard input. Here four arms of a cross become two straight strokes:

    $ printf 'line 0,0 0,-5\nline 0,0 9,0\nline 0,5 0,0\nline -9,0 0,0\n' | tmp/selfdraw --frames 60 --plan
     start frames  move
         0      6  lift
         6     23  stroke 1: lines 4 2
        29      7  lift
        36     15  stroke 2: lines 1 3
        51      9  lift

It exits with 1 for a mistake in the design, 2 for a wrong option or a file that it can't read, and
3 if it can't save.

`--out` is refused, with 2, if it's the design's own file, or an ordinary file that holds exactly the
bytes that were read as the design. So `cat pot.txt | selfdraw -t 2s -o pot.txt` keeps pot.txt, and
an exact copy is kept too. But a design that's changed on its way through the pipe, even by one byte,
can't be recognized: `sort pot.txt | selfdraw -t 2s -o pot.txt` can replace pot.txt. A copy that the
command isn't allowed to read can't be recognized either.

There's no limit on a design's size, but the time grows with the square of the number of strokes,
and of ends at one crossing. 10,000 strokes take about a second, and 60,000 about half a minute. A
very wide `--gap` is slow too: up to 20 seconds for 100,000 pieces.

## What's proved
The proofs start from the pieces that were read, and stop at the plan that the SVG is written from.
- Every piece is in exactly one stroke, once.
- Anywhere on the page, two ends that touch are only left apart if one of them was joined to
  something at least as straight. Ends that don't touch are never joined. Measuring each end's
  position, direction and reach is only tested. So is how a tie is settled, and which pieces are
  dots, which join nothing.
- A stroke only goes from one piece to another where they're joined. It runs from one loose end to
  another, or all the way round a loop, so the pen lifts at no other join.
- No stroke is drawn before its outline. What counts as an outline is just what NOTES.md says,
  overshoot included. So a stroke waits for any bigger box that holds its own, even edge to edge. A
  level or upright band that overshoots by a hundredth waits too, if its pot's shorter side is at
  least a quarter of its longer one. No stroke waits for one that's far away, or plainly smaller.
  All this is about boxes and areas. Measuring those is only tested.
- Strokes never wait for each other in a ring, and one is always ready. Choosing their order always
  finishes without a panic, and so does pairing the ends at one crossing.
- In the order that's chosen for the boxes, the first is the biggest that has no outline. That the
  plan starts with that one is only tested.
- Strokes and lifts follow each other with no gap, and add up to exactly the number of frames. If
  there are enough frames, each gets one. The rest are shared in proportion to the time that each
  would take unhurried, to within a frame. Working out those times is only tested.
- The last lift always has a frame, so every stroke is done before the last frame starts.
- A stroke's keyframes go from no ink to all of it, and never back, and each is where its pace has
  got to by then. That there are enough of them to show the pace is only tested.

## What's only tested
- Reading the pieces from the file, scaling them to the page, and turning `--time` into frames.
- `--out` never replaces the design or an exact copy, whether the design is named, linked to, read by
  `< FILE` or piped in unchanged.
- The pen slows at corners, and a stroke's time suits its length and its bends.
- Which of the ready strokes comes next, and where it starts. The order is compared with a slow
  model of the rules.
- Shuffling or reversing the pieces doesn't change the animation.
- The SVG itself. For generated designs, src/svg.tests reads it back, and checks that its paths draw
  each piece once and join the straightest pairs. It also plays it, and checks that no ink
  disappears, that the ink keeps to the plan's frames and pace, that the pen stays on the end of the
  ink, and that it's raised between strokes. That needs no browser, but uses a simple player of its
  own, src/player.tests.
- How a browser shows it. test/play.py plays the example, dots, gaps, cusps and too short a running
  time in Chromium, and checks the ink and the pen at every half frame. Only that script checks that
  nothing shows while the file loads, and it's skipped where there's no Chromium. No other browser
  has been tried.
- The paper fills the window, and the whole drawing is in view. src/svg.tests works that out for
  generated designs and windows. test/paper.py checks pictures of Chromium's window, with solid,
  half-transparent and transparent paper, and with the animations taken out. It's skipped where
  there's no Chromium too.
- That the whole command finishes without a panic, on awkward numbers and on up to 100,000 pieces.

Some steps also check as they run that their numbers make sense, such as that a point is on the
page, and panic if they don't. None of the rules above relies on checking its own answer.
