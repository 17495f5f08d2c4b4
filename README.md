# Drawing That Draws Itself

`selfdraw` turns a heap of line segments and curves, in any order, into an animated SVG of a pen
drawing them. It joins pieces that touch, goes straight through crossings, and draws big outlines
before the details inside or near them. The pen slows at corners and lifts between strokes.

    stet build -o tmp/selfdraw
    tmp/selfdraw examples/pots.txt --time 30s -o tmp/pots.svg
    tmp/selfdraw examples/jug.svg --time 20s -o tmp/jug.svg

Open tmp/pots.svg in a browser. It plays once, and ends on the finished drawing. To put it in a
video, record the window, or use it as a browser source.

The drawing is centered and scaled to fit. The paper fills any window that's up to 20 times as wide
as it's tall, or as tall as it's wide. A viewer that doesn't animate shows the finished drawing on
its paper.

The pen slows for a zigzag of right angles whose sides are as short as 0.3% of the design's longer
side. Finer teeth may count as straight.

Curves are written as short straight lines, since a browser only measures those well enough to keep
the pen on its ink. They're within a tenth of a pixel of the curve, even at 3840×2160.

## Typed designs
A typed design is a text file with one piece on each line. Use any units, since it's scaled to fit.
y grows downward, commas count as spaces, and `#` starts a comment.

| Piece | Meaning |
|-|-|
| `line 0,0 10,0` | from one point to another |
| `curve 0,0 5,8 10,0` | a Bézier curve: a start, one or two control points, and an end |
| `arc 5,0 5 0 180` | a center, a radius, and two angles in degrees, clockwise from three o'clock |
| `circle 5,2 1` | a center and a radius |

An arc covers the angles between its two, in either order. So `350 10` is an arc of 340 degrees. For
a short one across three o'clock, write `350 370` or `-10 10`.

Ends within the gap are joined, even if their lines run side by side. So fine hatching needs a
smaller `--gap` than the space between its lines, or the pen inks across their ends.

A tiny piece is joined as any other is, so it stays in its line. The limit is a billionth of the
design's longer side. A piece that's shorter than that is drawn as a dot, in a stroke of its own.

## Designs from a drawing program
A design is read as SVG if its first character, after any byte order mark and white space, is `<`.
Here's a pot with a band and two beads. examples/jug.svg is a fuller one.

    <svg xmlns="http://www.w3.org/2000/svg" viewBox="0 0 60 70">
      <g fill="none" stroke="black" transform="translate(30 5)">
        <path d="M-12 0H12C8 15 38 30 14 60H-14C-38 30-8 15-12 0Z"/>
        <path d="M-18 30q18 8 36 0"/>
        <circle id="bead" cx="-6" cy="45" r="3"/>
        <use href="#bead" x="12"/>
      </g>
    </svg>

It reads `path`, `line`, `polyline`, `polygon`, `rect`, `circle` and `ellipse`, with their
`transform` attributes, through any `g` and `a`. A `use` draws a copy. A `switch` is a group that
draws only one child: the first that has no `requiredExtensions` attribute, passing over definitions
and things like `title` that never show.

**Every shape is drawn as its outline, in `--ink`.** Colors, fills, clipping, markers, `visibility`,
style sheets and all other CSS, such as `transform-origin`, are ignored. So a white or clipped shape
is drawn in full, and so is one that a style sheet hides.

- Each segment is a piece, and so is a circle, an ellipse, and each side or rounded corner of a
  rectangle, clockwise from its top side. They're then joined and ordered as typed ones are.
- A segment with no length is left out, but a subpath with only those is a dot. A shape that SVG
  doesn't draw, such as a circle of radius 0, has no pieces.
- A `Z` that's under a ten-thousandth of its subpath's length adds no piece, and the loop still closes.
  If that leaves the last segment with no length, it's left out too, and takes no number.
- The page is fitted to the pieces, whatever the SVG says of its size or `viewBox`. `--gap` is in its
  user units, after all transforms.
- `--plan` numbers the pieces from 1 in the file's order, counting a copy where its `use` stands.

These are left out silently:
- anything with `display` set to `none`, by that attribute or in its `style`, and all that's inside
  it. A `use` can still copy a shape out of a hidden group
- definitions, such as `defs`, `symbol` and `clipPath`, where they stand
- what shows nothing, such as metadata and a drawing program's own elements
- a `switch`'s other children

Anything else that would show is left out with a warning that gives its line, and the rest is drawn.
That's `text`, an `image`, a nested `svg`, a copy of a `symbol`, or a shape with a unit other than
`px`, like `100%`. To have lettering drawn, convert it to paths before you save.

It's a mistake if the XML is broken, or its outer element isn't `svg`. In something that would be
drawn, so are bad path data, points, numbers or transforms, a negative size, a point beyond ±1e300,
and a `use` that leads back to itself or to nothing in this file. No other file is ever opened. An SVG
is also refused if it has no pieces, or if `use` would expand it to over a million elements or pieces.

## Outlines
A pot comes before its band, a tile before its diagonals, and a plate's rim before its spokes. But
`selfdraw` goes by the box around each stroke, and boxes can only guess at what's an outline.
NOTES.md has the exact rules.
- A band may stick out of its pot's box by up to a hundredth of the pot's longer side. A line that
  sticks out farther can still come first.
- So can one that sticks out less, if that gives its box the longer diagonal. That happens with a
  band that overshoots a very flat dish, such as a band of 101 across a dish of 100 by 10, or a
  diagonal that overshoots its tile's corners.
- If a pot's sides don't touch each other, they're separate strokes, and a band can come between them.
- Where two boxes are the same, a closed stroke comes before an open one, and more area before less.
  In a stroke that crosses itself, a part that it goes round twice counts twice, and the two halves
  of a figure of eight cancel.

## Pauses
To leave time to name each part, `--lift` makes every lift between two strokes take the same time,
however far the pen travels. It's written as `--time` is, and rounded to the nearest frame. One that
rounds to no frames is a wrong option. The strokes, their order and their directions don't change.

    tmp/selfdraw examples/pots.txt --time 60s --lift 1s -o tmp/pots.svg

**The pauses are part of the running time.** Here 35 of them take 35 seconds, and the pen's arrival,
the 36 strokes and its exit share the other 25. If the pauses leave under a frame for each of those,
some are instant. If they'd take the whole running time or more, they're all shortened alike, and the
strokes get next to no time. Either way, the command says so, and you'll want a longer `--time`.

## Options
| Option | Meaning |
|-|-|
| `--time 30s` or `--frames 900` | the running time. One of the two is needed |
| `--fps 30` | frames a second |
| `--lift 1s` | the pause between two strokes. Without it, a lift goes by how far the pen travels |
| `-o FILE` | where to save. Otherwise it prints |
| `--gap DISTANCE` | how far apart two ends can be and still touch, in the design's units. It's 0.4% of the design's longer side by default. An end reaches no farther than half its piece's length |
| `--ink COLOR`, `--paper COLOR` | a CSS color, such as `navy` or `#5a2e1b`. `--paper transparent` leaves the whole window clear, for an overlay |
| `--width 4` | the ink's width, in thousandths of the design's longer side |
| `--plan` | list the strokes and their frames, in place of the SVG |

With no file, it reads standard input. Here four arms of a cross become two straight strokes:

    $ printf 'line 0,0 0,-5\nline 0,0 9,0\nline 0,5 0,0\nline -9,0 0,0\n' | tmp/selfdraw --frames 60 --plan
     start frames  move
         0      6  lift
         6     23  stroke 1: lines 4 2
        29      7  lift
        36     15  stroke 2: lines 1 3
        51      9  lift

It exits with 1 for a mistake in the design, 2 for a wrong option or a file that it can't read, and
3 if it can't save.

`--out` is refused, with 2, if it's the design's own file, or an ordinary file that holds exactly the
bytes that were read as the design. So `cat pot.txt | selfdraw -t 2s -o pot.txt` keeps pot.txt, and
an exact copy is kept too. But a design that's changed on its way through the pipe, even by one byte,
can't be recognized: `sort pot.txt | selfdraw -t 2s -o pot.txt` can replace pot.txt. A copy that the
command isn't allowed to read can't be recognized either.

Apart from an SVG's copies and entities, there's no limit on a design's size. But the time grows with
the square of the number of strokes, and of ends that all touch each other. 10,000 strokes take about
a second, and 60,000 about half a minute. So a small SVG can take very long, if its copies make
hundreds of thousands of strokes. A scribble of 100,000 pieces takes a second or two. A very wide
`--gap` is slow if the pieces are long too: 20,000 that cross the page take ten seconds.

## What's proved
These rules are proved about the plan: which pieces make each stroke, the strokes' order, and their
frames. **What goes into the plan, and what's made from it, is only tested.** That's reading the
design, turning `--time` and `--lift` into frames, and writing the SVG or the `--plan` list. It's also
all the measuring: each end's position, direction and reach, which pieces are dots, each stroke's box
and area, and how long a stroke or a lift would naturally take.

**Strokes**
- Every piece is in exactly one stroke, once.
- An SVG's pieces are numbered from 1, with no number skipped or repeated.
- The straightest pair is joined first: two ends that touch are only left apart if one of them was
  joined to something at least as straight. How a tie is settled is only tested.
- Ends that don't touch are never joined, and a dot joins nothing.
- A stroke only goes from one piece to another where they're joined. The pen doesn't lift until it
  reaches a loose end, or has gone all the way round a loop.

**Order**
- No stroke is drawn before its outline, as NOTES.md defines that by the boxes around them. "Outlines",
  above, says where boxes guess wrong.
- So a stroke comes after any other whose box is bigger and holds its own, even edge to edge.
- A level or upright band comes after its pot, even if it sticks out by a hundredth of the pot's longer
  side. That's if the pot's shorter side is at least a quarter of its longer one.
- A stroke that's far away, or plainly smaller, never counts as an outline.
- Strokes never wait for each other in a ring. Putting their boxes in order always finishes without a
  crash, and so does pairing the ends. Nothing is proved about how long that takes.
- The biggest stroke that has no outline is chosen to go first. That the plan keeps it first is only
  tested.
- The strokes, their order and their directions don't depend on `--lift` or the running time.

**Timing**
- Strokes and lifts follow each other with no gap, and add up to exactly the number of frames.
- With `--lift`, every pause between two strokes has the same number of frames. That's the number that
  was asked for, unless they'd take the whole running time or more. How far they're then shortened is
  only tested.
- All the other strokes and lifts share the frames that are left. If there are enough, each gets one.
  The rest are shared in proportion to the time that each would naturally take, to within a frame.
- Every stroke is done before the last frame starts.
- A stroke's ink is timed by a list of moments, each with how much is drawn by then. The list goes
  from no ink to all of it, never goes back, and agrees with the pen's pace. That it has enough moments
  to show the pen slowing is only tested, and so is fitting it to the lines that are written.

## What's only tested
- Reading the pieces from the file, scaling them to the page, and turning `--time` and `--lift` into
  frames.
- Each shape in an SVG, and each copy, is drawn once, where its transforms put it, and lines and
  curves give the same animation as typed ones. src/svg_in/same_as_typed.tests writes generated
  designs with nested transforms, copies, switches and hidden groups, and requires exactly the typed
  result. test/svg_shapes.py compares every kind of shape and transform with Chromium's, and is
  skipped where there's no Chromium. No file from a real drawing program has been tried.
- What an SVG leaves out, its warnings and its mistakes. test/svg_large.py runs a million pieces and
  a million elements, and checks that more are refused within seconds.
- `--out` never replaces the design or an exact copy, whether the design is named, linked to, read by
  `< FILE` or piped in unchanged.
- The pen slows at corners and on fine zigzags, and a stroke's time suits its length and its bends.
- Which of the ready strokes comes next, and where it starts. The order is compared with a slow
  model of the rules.
- A tiny piece stays in its line, and reaches half its length. Generated heaps of tiny pieces are
  joined exactly as they are when they're large.
- Shuffling or reversing the pieces doesn't change the animation.
- The SVG itself. For generated designs, src/svg.tests reads it back, and checks that its paths draw
  each piece once and join the straightest pairs. It also plays it, and checks that no ink
  disappears, that the ink keeps to the plan's frames and pace, that the pen stays on the end of the
  ink, and that it's raised between strokes. That needs no browser, but uses a simple player of its
  own, src/player.tests.
- With `--lift`, each pause in the SVG lasts its frames, to within a microsecond. The paths, and the
  pen's way through the air, are the same as without it.
- How a browser shows it. test/play.py plays the example, dots, gaps, cusps, `--lift` and too short a
  running time in Chromium, and checks the ink and the pen at every half frame. Only that script
  checks that nothing shows while the file loads, and it's skipped where there's no Chromium. No
  other browser has been tried. test/pen.py checks pictures of scallops, in windows from 800×600 to
  3840×2160, for the tip on the end of the ink. It also checks that the pen is slowest at a corner,
  even after thousands of scallops, and it's skipped likewise.
- The paper fills the window, and the whole drawing is in view. src/svg.tests works that out for
  generated designs and windows. test/paper.py checks pictures of Chromium's window, with solid,
  half-transparent and transparent paper, and with the animations taken out. It's skipped where
  there's no Chromium too.
- That scribbles, hatching and random lines of 100,000 pieces are planned within seconds, in
  test/crowded.py.
- That the whole command finishes without a panic, on awkward numbers and on up to 100,000 pieces.

Some steps also check as they run that their numbers make sense, such as that a point is on the
page, and panic if they don't. None of the rules above relies on checking its own answer.
