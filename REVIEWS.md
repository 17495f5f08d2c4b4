# Reviews

## 2027-01-07, at aa994a8
Three bugs. None loses a design or a piece.

### What was tried
- 1,000 random typed designs, full of ties, with and without `--lift`, and shuffled. The pauses were
  equal, the frames added up, and the strokes didn't change. Also the edges of `--lift`, `--time`,
  `--gap` and the colors, and numbers from 5e-324 to 1e300.
- 654 SVGs that other programs wrote, nearly all Adwaita icons. All were read, and their outlines
  matched Chromium's, to about 1.5% of their size, which is as finely as they were sampled.
- `switch` with hidden, nested and no children, shapes in comments and metadata, entities, a file
  cut short, 200,000 levels of nesting, and selfdraw's own output as a design.
- `--out` onto the design by links, `/dev/stdin` and a pipe, and printing to a full disk.
- Screenshots of the animation in Chromium 156, in windows from 800×600 to 3840×2160.
- Designs of up to 300,000 pieces: spirals, grids, hatching, string art and scribbles.

### Bugs
**1. On a long stroke of small curves, the pen runs ahead of its ink.** Here's a scalloped border:

    python3 -c 'for i in range(100): print(f"arc {10*i},0 5 0 180")' | selfdraw -t 20s -o border.svg

Open it in Chromium, in a window of 1920×1080, and look at the picture.
- Right: the tip is on the end of the ink. SPEC.md asks for a hand that draws the lines, and
  README.md says that the pen stays on the end of the ink.
- Seen: the ink trails the tip across bare paper, by 14 pixels at frame 300, 26 at frame 519 and 30
  at frame 574. That's nearly two scallops, or five times the ink's width. They then appear all at
  once at frame 575, as the pen lifts.
- It depends on the window. At frame 519 the gap is 17 pixels at 1280×720 and 50 at 3840×2160, and at
  800×600 there was none. A plate with 80 scallops round its rim had 22 at 3840×2160. The first
  stroke of examples/pots.txt had none, and nor did strokes of straight lines.
- These were measured in screenshots. test/play.py asks Chromium for positions, and looks at no pixels.

**2. Scribbled shading takes minutes, with the default options.** This is one line that goes round in
overlapping loops, as a pencil does in shading:

    python3 -c '
    from math import sin, cos
    n = 50000
    at = lambda i: f"{1000*i/n + 40*cos(i*.23):.3f},{40*sin(i*.23) + 100*sin(i*.0037):.3f}"
    print("<svg><polyline points=\"" + " ".join(map(at, range(n + 1))) + "\"/></svg>")
    ' | selfdraw -t 10m --plan

- Right: seconds. README.md gives "up to 20 seconds for 100,000 pieces" even for a very wide `--gap`,
  and about a second for 10,000 strokes. It warns of many ends at one crossing, but this drawing has
  no point where many lines meet.
- Seen: 19 seconds for 25,000 pieces, 81 for 50,000 and 261 for 100,000, with no sign of progress.
  Each has under 1,600 strokes. With `--gap 0`, the largest takes 0.6 seconds. 100,000 random lines in
  a square took 461 seconds. Those were timed four at once, on four cores.
  On an idle machine, the 50,000 pieces take 54 seconds.

**3. An SVG that says it's Latin-1 is refused, unless it spells that `ISO-8859-1`.** This one is minor.

    printf '<?xml version="1.0" encoding="latin1"?><svg><title>caf\351</title><path d="M0 0h5"/></svg>' |
      selfdraw -t 2s --plan

- Right: one stroke. NOTES.md says that an SVG may be "Latin-1 if it says so", and `latin1` is one of
  that encoding's registered names.
- Seen: "the design isn't UTF-8 text". `ISO_8859-1` gets the same.

### For the owner to decide
README.md or NOTES.md allows each of these. Each was tried, and could hurt.
- **A design can still be lost.** `sort -r pot.txt | selfdraw -t 1s -o pot.txt` replaces it, with no
  warning. So does `-o jug.svg`, if that's another of your designs, which is an easy slip now that
  designs and animations both end in .svg. Should `--out` only replace selfdraw's own output?
- **Long pauses squeeze out the drawing.** With `--lift 1s`, the example's 36 strokes get 57 frames in
  all, at `--time 30s` and at `--time 37s`. At 37s the pauses fit, so the command says nothing.
  NOTES.md's open question only covers the first case.
- **What you can't see in your drawing program may be drawn, with no warning.** That goes for a layer
  that's hidden by a class, as in `.st1{display:none}`, and for a white background rectangle. A shape
  that's moved by `style="transform:…"` is drawn where it was before the move. Should these warn?
- **One unbroken line can become many strokes.** Where it passes close to itself, the pen jumps to a
  straighter neighbor, and inks across the gap. Bug 2's line of 50,000 pieces is 1,404 strokes, and
  with `--lift` each adds a pause. Should ends that meet exactly be joined first?
- **A band can come before its dish,** as with a band of 101 across a dish of 100 by 10.

## 2027-01-07, at ea3dd55
A second look at the same code, where the review above didn't go. Three more bugs, all small. None
loses a design or a piece. The first question for the owner may matter more than any of them.

### What was tried
- Where the pen's tip is slowest, in Chromium 156, and its pace on fine zigzags.
- Pictures of every frame of eight designs, with dots, cusps and doubled lines. No ink vanished, apart
  from a hairline that flickers at a cusp with `--width 40`.
- Playing in real time at 1920×1080, with no GPU. 10,000 strokes ran at 44 frames a second, and one
  stroke of 45,000 pieces at 13. Also the animation in an `img`, an `object` and a web page, and in
  librsvg, which shows the finished drawing.
- 48,000 damaged designs and ones with extreme numbers. There was no panic, hang or NaN.
- 1,500 random path arcs, half of them transformed, against SVG's own formulas. All were within
  0.05% of their size. Also finely sampled curves, the edges of the rule for `Z`, and a 49 MB photo.
- `--out` to links, a named pipe and a folder, and by six commands at once. Standard input that's
  closed or partly read, and odd spellings of times, numbers and colors.

### Bugs
**1. On a stroke with many small curves, the pen slows in the wrong place.** This tile has a
scalloped top:

    python3 -c '
    for i in range(100): print(f"arc {10*i+5},0 5 180 360")
    print("line 1000,0 1000,500\nline 1000,500 0,500\nline 0,500 0,0")' | selfdraw -t 60s -o tile.svg

Open it in Chromium at 1920×1080, and watch the tip at the bottom right corner.
- Right: it's slowest at the corner, as SPEC.md and rule 6 say. With a straight top, it is.
- Seen: it all but stops on the straight bottom edge, 25 pixels short of the corner, in frames 335 to
  338. It then speeds up, and takes the corner at frame 347, four times as fast.
- It's the kind of design that shows the last review's bug 1, so check both after a fix. This one
  shows in the positions that Chromium reports, with no need for pictures.

**2. The pen doesn't slow at all on a fine zigzag.**

    python3 -c '
    print("line 0,100 1000,100")
    for i in range(200): print(f"line {3.2*i:.1f},{i%2*3.2} {3.2*(i+1):.1f},{(i+1)%2*3.2}")
    ' | selfdraw -t 60s --width 1 --plan

- Right: the zigzag is drawn much more slowly than the straight line, by rule 6. It has 199 right
  angles, and at 1920×1080 its teeth are plain to see.
- Seen: its length of 905 takes 613 frames, and the straight line's 1,000 takes 661. That's 98% of
  the straight line's speed. With teeth twice the size, it's 18%.
- It's worst where a side is about 0.45% of the design's size. At 0.3% and 0.6% the pen does slow.

**3. A path that just overshoots its start gets a stray dot, and an extra pause.**

    echo '<svg><path d="M0 0H100V100H0V0H0.02Z"/></svg>' | selfdraw -t 10s --lift 2s --plan

- Right: one stroke, as with `H0.05`. It's one closed outline. README.md says that so short a `Z` adds
  no piece, and that a segment with no length is left out unless its subpath has nothing else.
- Seen: two strokes. After the square, the pen lifts for 2 seconds, and then taps the corner, where
  there's ink already. That's piece 5, which is written as `M100,100L100,100`.

### For the owner to decide
README.md and NOTES.md allow each of these, or don't mention it. Each was tried, and none gets a warning.
- **Specks that nobody can see can take nearly all the time.** This is one unbroken spiral:

      python3 -c '
      from math import sin, cos, exp, pi
      at = lambda t: f"{100*exp(-t/5)*cos(t):.6f},{100*exp(-t/5)*sin(t):.6f}"
      print("<svg><polyline points=\"" + " ".join(at(pi*i/125) for i in range(2001)) + "\"/></svg>")
      ' | selfdraw -t 20s --plan

  The spiral gets 25 of the 600 frames. For the other 19 seconds, the pen taps its center 215 times.
  `--gap 0` doesn't help. A heart of 10,000 points likewise spends nearly half its time on 22 specks.
  Should a tiny piece stay in the line that it's part of?
- **One stray point off the page shrinks the whole drawing.** Add `<path d="M3000 0z"/>` to
  examples/jug.svg, and the jug is a blot at one side. Should what's outside the `viewBox` warn?
- **A very long path can lose a real side to the rule for `Z`.** In a comb of 124 rows, each 1,000
  long, a closing side of 9 is dropped. The upright side before it is then drawn at a slant.
- **`--gap` leaves one gap of a loop open.** Of a square's four open corners, three are inked across.
- **Two animations that are pasted into one web page spoil each other.** The second pen is never
  raised, and the first is raised in the middle of its strokes. As `img` or `object`, they play side by side.
