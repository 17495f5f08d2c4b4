# Drawing That Draws Itself

`selfdraw` makes a line design draw itself, as for a class video. You give it line segments and
curves in any order, and a running time, and it writes an animated SVG of a pen drawing them. It
joins pieces that touch, goes straight through crossings, and draws big outlines before the details
inside or near them. The pen slows at corners and lifts between strokes.

## Making an animation
Run these commands in this folder. The first builds the program. The others animate a design that
was typed as text, and one that's an SVG.

    stet build -o tmp/selfdraw
    tmp/selfdraw examples/pots.txt --time 30s -o tmp/pots.svg
    tmp/selfdraw examples/jug.svg --time 20s -o tmp/jug.svg

Open tmp/pots.svg in a browser. It plays once, and ends on the finished drawing, which is centered
and scaled to fit. To put it in a video, record the window, or use it as a browser source. A viewer
that doesn't animate shows the finished drawing on its paper.

| Option | Meaning |
|-|-|
| `--time 30s` or `--frames 900` | This sets the running time, and one of the two is needed. `--time` is rounded to the nearest frame. |
| `--fps 30` | This sets the number of frames in a second. |
| `--lift 1s` | This sets the pause between two strokes. Without it, a lift goes by how far the pen travels. |
| `-o FILE` or `--out FILE` | The result is saved in this file. Otherwise it's printed. |
| `--gap DISTANCE` | Two ends touch if they're no farther apart than this, in the design's units. By default it's 0.4% of the design's longer side. An end reaches no farther than half its piece's length. |
| `--ink COLOR`, `--paper COLOR` | Each takes a CSS color, such as `navy` or `#5a2e1b`. `--paper transparent` leaves the whole window clear, for an overlay. |
| `--width 4` | This sets the ink's width, in thousandths of the design's longer side. |
| `--plan` | This lists the strokes and their frames, in place of the SVG. |

With no file, `selfdraw` reads standard input. Here four arms of a cross become two straight strokes:

    $ printf 'line 0,0 0,-5\nline 0,0 9,0\nline 0,5 0,0\nline -9,0 0,0\n' | tmp/selfdraw --frames 60 --plan
     start frames  move
         0      6  lift
         6     23  stroke 1: lines 4 2
        29      7  lift
        36     15  stroke 2: lines 1 3
        51      9  lift

It exits with 1 for a mistake in the design, 2 for a wrong option or a file that it can't read, and
3 if it can't save.

`--out` is refused, with 2, if it's the design's own file, or an ordinary file that holds exactly the
bytes that were read as the design. So `cat pot.txt | tmp/selfdraw -t 2s -o pot.txt` keeps pot.txt,
and an exact copy is kept too. Any other file is replaced.

### Pauses
To leave time to name each part, `--lift` makes every lift between two strokes take the same time,
however far the pen travels. It's written as `--time` is, and rounded to the nearest frame. One that
rounds to no frames is a wrong option. The strokes, their order and their directions don't change.

    tmp/selfdraw examples/pots.txt --time 60s --lift 1s -o tmp/pots.svg

**The pauses are part of the running time.** Here 35 of them take 35 seconds, and the pen's arrival,
the 36 strokes and its exit share the other 25. If the pauses leave under a frame for each of those,
some are instant. If they'd take the whole running time or more, they're all shortened alike, and the
strokes get next to no time. Either way, the command says so, and you'll want a longer `--time`.

Even without `--lift`, there may be more strokes and lifts than frames. The running time still wins,
so some of them are instant, and the command says so.

## Typed designs
A typed design is a text file with one piece on each line. Use any units, since it's scaled to fit.
y grows downward, commas count as spaces, and `#` starts a comment.

| Piece | Meaning |
|-|-|
| `line 0,0 10,0` | from one point to another |
| `curve 0,0 5,8 10,0` | a Bézier curve: a start, one or two control points, and an end |
| `arc 5,0 5 0 180` | a center, a radius, and two angles in degrees, clockwise from three o'clock |
| `circle 5,2 1` | a center and a radius |

An arc covers the angles between its two, in either order. So `350 10` is an arc of 340 degrees. For
a short one across three o'clock, write `350 370` or `-10 10`.

## Designs from a drawing program
A design is read as SVG if its first character, after any byte order mark and white space, is `<`.
Here's a pot with a band and two beads. examples/jug.svg is a fuller one.

    <svg xmlns="http://www.w3.org/2000/svg" viewBox="0 0 60 70">
      <g fill="none" stroke="black" transform="translate(30 5)">
        <path d="M-12 0H12C8 15 38 30 14 60H-14C-38 30-8 15-12 0Z"/>
        <path d="M-18 30q18 8 36 0"/>
        <circle id="bead" cx="-6" cy="45" r="3"/>
        <use href="#bead" x="12"/>
      </g>
    </svg>

It reads `path`, `line`, `polyline`, `polygon`, `rect`, `circle` and `ellipse`, with their
`transform` attributes, through any `g` and `a`. A `use` draws a copy. A `switch` is a group that
draws only one child: the first that has no `requiredExtensions` attribute, passing over definitions
and things like `title` that never show.

**Every shape is drawn as its outline, in `--ink`.** Colors, fills, clipping, markers, `visibility`,
style sheets and all other CSS, such as `transform-origin`, are ignored. So a white or clipped shape
is drawn in full, and so is one that a style sheet hides.

- Each segment is a piece, and so is a circle, an ellipse, and each side or rounded corner of a
  rectangle, clockwise from its top side. They're then joined and ordered as typed ones are.
- A segment with no length is left out, but a subpath with only those is a dot. A shape that SVG
  doesn't draw, such as a circle of radius 0, has no pieces.
- A `Z` that's under a ten-thousandth of its subpath's length adds no piece, and the loop still closes.
  If that leaves the last segment with no length, it's left out too, and takes no number.
- The page is fitted to the pieces, whatever the SVG says of its size or `viewBox`. `--gap` is in its
  user units, after all transforms.
- `--plan` numbers the pieces from 1 in the file's order, counting a copy where its `use` stands.

Anything with `display` set to `none`, by that attribute or in its `style`, is left out silently, with
all that's inside it. A `use` can still copy a shape out of a hidden group. Definitions, such as
`defs`, `symbol` and `clipPath`, are left out silently where they stand. So are a `switch`'s other
children, and whatever shows nothing, such as metadata and a drawing program's own elements.

Anything else that would show is left out with a warning that gives its line, and the rest is drawn.
That's `text`, an `image`, a nested `svg`, a copy of a `symbol`, or a shape with a unit other than
`px`, like `100%`. To have lettering drawn, convert it to paths before you save.

It's a mistake if the XML is broken, if its outer element isn't `svg`, or if it has no pieces. In
something that would be drawn, so are bad path data, points, numbers or transforms, a negative size,
and a `use` that leads back to itself or to nothing in this file. No other file is ever opened.

## Limits

### Joining
- Ends within the gap are joined, even if their lines run side by side. So fine hatching needs a
  smaller `--gap` than the space between its lines, or the pen inks across their ends.
- One unbroken line that passes within the gap of itself can become many strokes, since the pen goes
  on to whichever piece is straightest. A smaller `--gap` helps here too.
- A tiny piece is joined as any other is, so it stays in its line, down to a billionth of the design's
  longer side. A piece that's shorter than that is drawn as a dot, in a stroke of its own.

### Outlines
A pot comes before its band, a tile before its diagonals, and a plate's rim before its spokes. But
`selfdraw` goes by the box around each stroke, and boxes can only guess at what's an outline.
NOTES.md has the exact rules.
- A band may stick out of its pot's box by up to a hundredth of the pot's longer side. A line that
  sticks out farther can still come first.
- So can one that sticks out less, if that gives its box the longer diagonal. That happens with a
  band that overshoots a very flat dish, such as a band of 101 across a dish of 100 by 10, or a
  diagonal that overshoots its tile's corners.
- If a pot's sides don't touch each other, they're separate strokes, and a band can come between them.
- Where two boxes are the same, a closed stroke comes before an open one, and more area before less.
  In a stroke that crosses itself, a part that it goes round twice counts twice, and the two halves
  of a figure of eight cancel.

### Reading a design
- A design needs at least one piece. No number in it can be beyond ±1e300, and nor can a point of an
  SVG after its transforms.
- A typed design has to be UTF-8. An SVG can also be UTF-16 with a byte order mark, or Latin-1.
  Latin-1 is recognized when it's declared as `ISO-8859-1`, but not as `latin1` or `windows-1252`.
- In a very long subpath, the rule for `Z` can drop a short side that was meant, and the side before
  it is then drawn at a slant. To keep the side, draw it with a command of its own before the `Z`.
- An SVG is refused if `use` would expand it to over a million elements or pieces. The entities that
  its DOCTYPE spells out are filled in, and it's refused if they come to over 10 MB.

### Size and speed
- The frame rate is a whole number from 1 to 1,000, and there are fewer than 2^32 frames. The ink is
  at most 200 wide, so that it fits in the margins.
- Apart from an SVG's copies and entities, there's no limit on a design's size. But the time grows
  with the square of the number of strokes, and of ends that all touch each other. 10,000 strokes take
  about a second, and 60,000 about half a minute. So a small SVG can take very long, if its copies
  make hundreds of thousands of strokes.
- A scribble of 100,000 pieces takes a second or two. A very wide `--gap` is slow if the pieces are
  long too, so 20,000 that cross the page take ten seconds.

### The animation
- Two animations that are pasted into one web page spoil each other, so each needs its own `img` or
  `object`.
- The paper fills any window that's up to 20 times as wide as it's tall, or as tall as it's wide.
- The pen slows for a zigzag of right angles whose sides are as short as 0.3% of the design's longer
  side. Finer teeth may count as straight.
- Curves are written as short straight lines, since a browser only measures those well enough to keep
  the pen on its ink. They're within a tenth of a pixel of the curve, even at 3840×2160.

### Saving
A design that's changed on its way through a pipe, even by one byte, can't be recognized. So
`sort pot.txt | tmp/selfdraw -t 2s -o pot.txt` can replace pot.txt. A copy that the command isn't
allowed to read can't be recognized either.

## What's proved
These rules are proved about the plan: which pieces make each stroke, the strokes' order, and their
frames. **What goes into the plan, and what's made from it, is only tested.** That's reading the
design, turning `--time` and `--lift` into frames, and writing the SVG or the `--plan` list. It's also
all the measuring: each end's position, direction and reach, which pieces are dots, each stroke's box
and area, and how long a stroke or a lift would naturally take.

**Strokes**
- Every piece is in exactly one stroke, once.
- An SVG's pieces are numbered from 1, with no number skipped or repeated.
- The straightest pair is joined first: two ends that touch are only left apart if one of them was
  joined to something at least as straight. How a tie is settled is only tested.
- Ends that don't touch are never joined, and a dot joins nothing.
- A stroke only goes from one piece to another where they're joined. The pen doesn't lift until it
  reaches a loose end, or has gone all the way round a loop.

**Order**
- No stroke is drawn before its outline, as NOTES.md defines that by the boxes around them. "Outlines",
  under "Limits", says where boxes guess wrong.
- So a stroke comes after any other whose box is bigger and holds its own, even edge to edge.
- A level or upright band comes after its pot, even if it sticks out by a hundredth of the pot's longer
  side. That's if the pot's shorter side is at least a quarter of its longer one.
- A stroke that's far away, or plainly smaller, never counts as an outline.
- Strokes never wait for each other in a ring. Putting their boxes in order always finishes without a
  crash, and so does pairing the ends. Nothing is proved about how long that takes.
- The biggest stroke that has no outline is chosen to go first. That the plan keeps it first is only
  tested.
- The strokes, their order and their directions don't depend on `--lift` or the running time.

**Timing**
- Strokes and lifts follow each other with no gap, and add up to exactly the number of frames.
- With `--lift`, every pause between two strokes has the same number of frames. That's the number that
  was asked for, unless they'd take the whole running time or more. How far they're then shortened is
  only tested.
- All the other strokes and lifts share the frames that are left. If there are enough, each gets one.
  The rest are shared in proportion to the time that each would naturally take, to within a frame.
- Every stroke is done before the last frame starts.
- A stroke's ink is timed by a list of moments, each with how much is drawn by then. The list goes
  from no ink to all of it, never goes back, and agrees with the pen's pace. That it has enough moments
  to show the pen slowing is only tested, and so is fitting it to the lines that are written.

## What's only tested
These are checked on examples, and many on generated designs too, but they aren't proved.

**Reading and saving**
- A design's pieces are read correctly and scaled to the page, and `--time` and `--lift` become the
  nearest number of frames.
- Each shape in an SVG, and each copy, is drawn once, where its transforms put it, and that's where
  Chromium puts it. Lines and curves give the same animation as typed ones. The tests have no file
  from a real drawing program.
- An SVG's hidden parts are left out, and its warnings and mistakes are reported as described above.
- `--out` never replaces the design or an exact copy, whether the design is named, linked to, read by
  `< FILE` or piped in unchanged.

**Planning**
- A tiny piece stays in its line, and reaches half its length. Tiny pieces are joined exactly as they
  would be if they were large.
- The right stroke comes next, of those whose outlines are done, and it starts in the right place.
- The pen slows at corners and on fine zigzags, and a stroke's time suits its length and its bends.
- Shuffling or reversing the pieces doesn't change the animation.
- The command says when the running time is too short, and how many frames it needs.

**The animation**
- The SVG's paths are all straight lines. They follow the plan's strokes, so they draw each piece
  once and join the straightest pairs.
- When it plays, no ink disappears, and the ink keeps to the plan's frames and pace. The pen stays on
  the end of the ink, is slowest at a corner even after thousands of scallops, and is raised between
  strokes. Nothing shows while the file loads.
- With `--lift`, each pause lasts its frames, to within a microsecond. The paths, and the pen's way
  through the air, are the same as without it.
- The paper fills the window, whether it's solid or transparent, and the whole drawing is in view.

Most of that is checked twice, by a simple player that the tests have and in Chromium. Only Chromium
checks real pictures, in windows of up to 3840×2160, and what shows while the file loads. Its checks
are skipped where it isn't installed, and no other browser has been tried.

**Large and awkward designs**
- Scribbles, hatching and random lines of 100,000 pieces are planned within seconds.
- An SVG's copies can make a million pieces or a million elements, and more are refused within seconds.
- The whole command finishes without a panic, on awkward numbers and on those large designs.

Some steps also check as they run that their numbers make sense, such as that a point is on the
page, and panic if they don't. None of the rules above relies on checking its own answer.

## Working on it
`stet prove` proves the claims, and `stet test --scripts` runs all the tests. NOTES.md lists the rules
that must always hold, and the finer ones that this page leaves out.

A design goes through these modules in src/, in order. main.stet runs the whole job, and plan.stet
puts steps 2 to 5 together.
1. design.stet or svg_in/ reads the pieces, and page.stet fits them to the page.
2. ends.stet measures their ends, and pairing.stet decides which are joined.
3. strokes.stet follows the joins, and loops.stet chooses where a closed stroke starts.
4. footprints.stet measures the strokes, and order.stet puts them in order.
5. pace.stet times each move, and timeline.stet shares out the frames.
6. svg.stet writes the animation, or listing.stet writes the `--plan` list.

A module's tests are beside it, and those of the whole command are in src/main.tests and
src/end_to_end/. The scripts in test/ run the built program, on large designs, with real pipes and
links, and in Chromium. They share test/selfdraw.py and test/browser.py.
