# Reviews

## 2027-01-07, at aa994a8
Three bugs. None loses a design or a piece.

### What was tried
- 1,000 random typed designs, full of ties, with and without `--lift`, and shuffled. The pauses were
  equal, the frames added up, and the strokes didn't change. Also the edges of `--lift`, `--time`,
  `--gap` and the colors, and numbers from 5e-324 to 1e300.
- 654 SVGs that other programs wrote, nearly all Adwaita icons. All were read, and their outlines
  matched Chromium's, to about 1.5% of their size, which is as finely as they were sampled.
- `switch` with hidden, nested and no children, shapes in comments and metadata, entities, a file
  cut short, 200,000 levels of nesting, and selfdraw's own output as a design.
- `--out` onto the design by links, `/dev/stdin` and a pipe, and printing to a full disk.
- Screenshots of the animation in Chromium 156, in windows from 800×600 to 3840×2160.
- Designs of up to 300,000 pieces: spirals, grids, hatching, string art and scribbles.

### Bugs
**1. On a long stroke of small curves, the pen runs ahead of its ink.** Here's a scalloped border:

    python3 -c 'for i in range(100): print(f"arc {10*i},0 5 0 180")' | selfdraw -t 20s -o border.svg

Open it in Chromium, in a window of 1920×1080, and look at the picture.
- Right: the tip is on the end of the ink. SPEC.md asks for a hand that draws the lines, and
  README.md says that the pen stays on the end of the ink.
- Seen: the ink trails the tip across bare paper, by 14 pixels at frame 300, 26 at frame 519 and 30
  at frame 574. That's nearly two scallops, or five times the ink's width. They then appear all at
  once at frame 575, as the pen lifts.
- It depends on the window. At frame 519 the gap is 17 pixels at 1280×720 and 50 at 3840×2160, and at
  800×600 there was none. A plate with 80 scallops round its rim had 22 at 3840×2160. The first
  stroke of examples/pots.txt had none, and nor did strokes of straight lines.
- These were measured in screenshots. test/play.py asks Chromium for positions, and looks at no pixels.

**2. Scribbled shading takes minutes, with the default options.** This is one line that goes round in
overlapping loops, as a pencil does in shading:

    python3 -c '
    from math import sin, cos
    n = 50000
    at = lambda i: f"{1000*i/n + 40*cos(i*.23):.3f},{40*sin(i*.23) + 100*sin(i*.0037):.3f}"
    print("<svg><polyline points=\"" + " ".join(map(at, range(n + 1))) + "\"/></svg>")
    ' | selfdraw -t 10m --plan

- Right: seconds. README.md gives "up to 20 seconds for 100,000 pieces" even for a very wide `--gap`,
  and about a second for 10,000 strokes. It warns of many ends at one crossing, but this drawing has
  no point where many lines meet.
- Seen: 19 seconds for 25,000 pieces, 81 for 50,000 and 261 for 100,000, with no sign of progress.
  Each has under 1,600 strokes. With `--gap 0`, the largest takes 0.6 seconds. 100,000 random lines in
  a square took 461 seconds. Those were timed four at once, on four cores.
  On an idle machine, the 50,000 pieces take 54 seconds.

**3. An SVG that says it's Latin-1 is refused, unless it spells that `ISO-8859-1`.** This one is minor.

    printf '<?xml version="1.0" encoding="latin1"?><svg><title>caf\351</title><path d="M0 0h5"/></svg>' |
      selfdraw -t 2s --plan

- Right: one stroke. NOTES.md says that an SVG may be "Latin-1 if it says so", and `latin1` is one of
  that encoding's registered names.
- Seen: "the design isn't UTF-8 text". `ISO_8859-1` gets the same.

### For the owner to decide
README.md or NOTES.md allows each of these. Each was tried, and could hurt.
- **A design can still be lost.** `sort -r pot.txt | selfdraw -t 1s -o pot.txt` replaces it, with no
  warning. So does `-o jug.svg`, if that's another of your designs, which is an easy slip now that
  designs and animations both end in .svg. Should `--out` only replace selfdraw's own output?
- **Long pauses squeeze out the drawing.** With `--lift 1s`, the example's 36 strokes get 57 frames in
  all, at `--time 30s` and at `--time 37s`. At 37s the pauses fit, so the command says nothing.
  NOTES.md's open question only covers the first case.
- **What you can't see in your drawing program may be drawn, with no warning.** That goes for a layer
  that's hidden by a class, as in `.st1{display:none}`, and for a white background rectangle. A shape
  that's moved by `style="transform:…"` is drawn where it was before the move. Should these warn?
- **One unbroken line can become many strokes.** Where it passes close to itself, the pen jumps to a
  straighter neighbor, and inks across the gap. Bug 2's line of 50,000 pieces is 1,404 strokes, and
  with `--lift` each adds a pause. Should ends that meet exactly be joined first?
- **A band can come before its dish,** as with a band of 101 across a dish of 100 by 10.
