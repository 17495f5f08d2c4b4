// The whole command, on designs that are SVGs.
import server/scenarios { CommandResult, read_file, run_command, write_file }
import ../main { expect_strokes, listing_of, plain_pot, refusal, timed_listing, with_tool }

test "an SVG is read from a file or a pipe, whatever it says of its size" with scenarios {
  with_tool(() => {
    picture = """
      <svg xmlns="http://www.w3.org/2000/svg" width="10mm" viewBox="5 5 1 1">
      <line y2="-5"/><line x2="9"/><line y1="5"/><line x1="-9"/></svg>
      """

    write_file("cross.svg", picture)
    expect run_command("cross.svg -t 2s") == run_command("cross -t 2s")
    expect_strokes([picture], ["pieces 4 2", "pieces 1 3"])
    expect run_command("-t 2s -o cross.svg", input: picture)
      == refusal(2, "--out would overwrite the design")
  })
}

test "the pieces of different shapes are joined as if they were typed" with scenarios {
  with_tool(
    () => expect_strokes(
      [
        `<svg xmlns="http://www.w3.org/2000/svg" viewBox="-10 -10 20 20"><polyline points="-9,0 0,0 0,-5"/><path d="M9 0H0V4"/></svg>`,
      ],
      ["pieces 1 3", "pieces 4 2"],
    )
  )
}

test "an arc, an ellipse, and each side and corner of a rectangle is one piece" with scenarios {
  with_tool(() => {
    input = """
      <svg xmlns="http://www.w3.org/2000/svg" viewBox="-20 -10 130 100">
      <path d="M20 35a10 10 0 0120 0v12"/>
      <circle cx="50" cy="40" r="0"/>
      <rect width="100" height="60" rx="10" transform="rotate(10)"/>
      <ellipse cx="70" cy="45" rx="8" ry="4"/>
      </svg>
      """

    expect_strokes([input], ["pieces 10 9 8 7 6 5 4 3", "pieces 1 2", "piece 11"])
  })
}

test "a path or a polygon that just overshoots its start is one stroke" with scenarios {
  with_tool(() => {
    input = `<svg xmlns="http://www.w3.org/2000/svg"><path d="M0 0H100V100H0V0H0.02Z"/><path d="M20 50H80"/></svg>`
    expect run_command("--frames 64 --lift 2s --plan", input)
      == CommandResult { stdout: timed_listing([1, 1, 60, 1, 1], ["pieces 4 3 2 1", "piece 5"]) }

    polygon = `<svg xmlns="http://www.w3.org/2000/svg"><polygon points="50,0 100,80 0,80 50,0 50.01,0.01"/><path d="M50 50Z"/></svg>`
    expect_strokes([polygon], ["pieces 3 2 1", "piece 4"])
  })
}

test "an SVG's gap is in its own units, after all transforms" with scenarios {
  with_tool(() => {
    input = """
      <svg xmlns="http://www.w3.org/2000/svg" viewBox="-10 -10 100 100">
      <line x1="0" y1="0" x2="30" y2="0"/>
      <g transform="translate(30) scale(2)"><a><line x2="10px" transform="rotate(90)"/></a></g>
      <g transform="scale(10)"><path d="M3.09 2L5 3"/><path d="M5.2 3l1e0 .5"/></g>
      </svg>
      """

    expect run_command("--frames 5 --plan --gap 1", input)
      == CommandResult { stdout: listing_of(["pieces 1 2 3", "piece 4"]) }
  })
}

test "a copy's pieces are numbered where its use stands" with scenarios {
  with_tool(() => {
    input = """
      <svg xmlns="http://www.w3.org/2000/svg" xmlns:xlink="http://www.w3.org/1999/xlink" viewBox="-10 -20 100 100">
      <use href="#tooth" x="10" transform="scale(2)"/>
      <line x1="5" y1="30" x2="15" y2="30"/>
      <use xlink:href="#tooth"/>
      <use href="#tooth" x="10"/>
      <defs><g id="tooth"><path d="M0 0 5-8 10 0"/></g></defs>
      </svg>
      """

    expect_strokes([input], ["pieces 4 5 6 7 1 2", "piece 3"])
  })
}

test "a switch draws one child, and a display in a style wins over the attribute" with scenarios {
  with_tool(() => {
    write_file(
      "pot.svg",
      """
        <svg xmlns="http://www.w3.org/2000/svg">
        <switch transform="translate(0 20)">
        <title>Pot</title>
        <foreignObject requiredExtensions="http://ns.adobe.com/AdobeIllustrator/10.0/" width="1" height="1"/>
        <g><path d="M0 0H30"/></g>
        <circle r="90"/>
        </switch>
        <path d="M30 20V0"/>
        <path d="M2 5H9" display="none" style="display:inline"/>
        </svg>
        """,
    )

    expect run_command("pot.svg --frames 5 --plan")
      == CommandResult { stdout: listing_of(["pieces 1 2", "piece 3"]) }
  })
}

test "entities are filled in, and a symbol's copy and a flattened path take no numbers"
    with scenarios {
  with_tool(() => {
    input = """
      <!DOCTYPE svg [<!ENTITY ns "http://www.w3.org/2000/svg"><!ENTITY rim "M0 0H40">]>
      <svg xmlns="&ns;">
      <symbol id="stamp"><circle r="90"/></symbol>
      <path d="&rim;"/>
      <use href="#stamp"/>
      <path d="M0 0V30" transform="scale(1 0)"/>
      <path d="M40 0V20"/>
      </svg>
      """

    expect run_command("--frames 3 --plan", input) == CommandResult {
      stdout: listing_of(["pieces 1 2"]),
      stderr: "selfdraw: warning: line 5: <use> is left out, as it copies a <symbol>\n",
    }
  })
}

test "a drawing program's file is read without its hidden layer, and its loop closes"
    with scenarios {
  with_tool(() => {
    write_file(
      "pot.svg",
      """
        <?xml version="1.0" encoding="UTF-8" standalone="no"?>
        <!DOCTYPE svg PUBLIC "-//W3C//DTD SVG 1.1//EN" "svg11.dtd">
        <!-- <line x2="500"/> -->
        <svg xmlns="http://www.w3.org/2000/svg" xmlns:app="urn:app" width="210mm" height="297mm" viewBox="0 0 210 297">
          <title>Pot &amp; band</title>
          <app:view zoom="2"/>
          <defs><clipPath id="page"><rect width="210" height="297"/></clipPath></defs>
          <g app:label="sketch" style="opacity:0.5; display: none"><circle cx="50" cy="50" r="200"/></g>
          <g app:label="ink" style="display:inline" transform="translate(40,30)">
            <path d="m5 30q25 8 50 0"/>
            <path d='m10,0 c-30,40 -10,70 0,100 l0,0 h40 c10-30 30-60 0-95 l-39.999-5z'/>
          </g>
        </svg>
        """,
    )

    expect run_command("pot.svg --frames 5 --plan --gap 0")
      == CommandResult { stdout: listing_of(["pieces 2 3 4 5", "piece 1"]) }
  })
}

test "what's left out is named on standard error, and the rest is drawn" with scenarios {
  with_tool(() => {
    input = """
      <svg xmlns="http://www.w3.org/2000/svg" viewBox="-10 -10 70 70">
      <rect width="100%" height="100%" fill="white"/>
      <text x="0" y="50">Week 3</text>
      <polygon points="20,0 40,30 0,30"/>
      <path d="M20 20h0"/>
      </svg>
      """

    expect run_command("--frames 5 --plan", input) == CommandResult {
      stdout: listing_of(["pieces 3 2 1", "piece 4"]),
      stderr: """
        selfdraw: warning: line 2: <rect> is left out, as its width has a unit other than px
        selfdraw: warning: line 3: <text> is left out, as it isn't a shape that can be read

        """,
    }

    only_text = run_command("-t 2s", input: "<svg><text/></svg>")
    expect only_text.exit_code == 1 and only_text.stdout == ""
    expect only_text.stderr.ends_with("can be read\nselfdraw: the design has no pieces\n")
  })
}

// Whatever is in an SVG is drawn, so this depends on all that selfdraw writes. If the pen's picture
// changes, so will the numbers from 9 on.
test "selfdraw's own output is read as any SVG is, with its paper and its pen" with scenarios {
  with_tool(() => {
    write_file("pot.svg", run_command("-t 2s", input: plain_pot).stdout)
    strokes = [
      "pieces 4 3 2 1",                    // the paper
      "pieces 5 6 7 8",                    // the pot
      "pieces 10 9 17 16 15 14 13 12 11",  // the pen's shadow and its wood, which meet at the tip
      "pieces 23 30 29 28 27 26 25 24",    // its barrel
      "pieces 31 36 35 34 33 32",          // the barrel's highlight
      "pieces 44 43 42 41 40 39 38 37",    // its collar
      "pieces 18 22 21 20 19",             // its nib
    ]

    reread = run_command("pot.svg --frames 3 --plan")
    expect reread.exit_code == 0
      and reread.stdout == timed_listing([0, 2] + List.filled(12, 0) + [1], strokes)
  })
}

test "a bad or empty SVG exits with 1, and saves nothing" with scenarios {
  with_tool(() => {
    for (input, message) in [
      ("<svg>\n<line\nx2='ten'/></svg>", "line 2: <line> has a bad number"),
      ("<html/>", "line 1: the outer element isn't SVG's <svg>"),
      ("<svg><g/></svg>", "the design has no pieces"),
    ] {
      expect run_command("-t 2s -o out", input) == refusal(1, message)
    }

    expect read_file("out") is none
  })
}

test "a path with a point missing is refused" with scenarios {
  with_tool(() => {
    input = "<svg xmlns=\"http://www.w3.org/2000/svg\">\n<line x2=\"10\"/>\n<path\n  d=\"M0 0 C1 1 2 2\"/>\n</svg>\n"
    expect run_command("--frames 30", input) == refusal(1, "line 3: <path> has bad path data")
  })
}

test "a group that copies itself is refused" with scenarios {
  with_tool(() => {
    input = """
      <svg xmlns="http://www.w3.org/2000/svg">
      <g id="ring"><line x2="10"/><use href="#ring" y="5"/></g>
      </svg>
      """

    expect run_command("--frames 30", input) == refusal(1, "line 2: <use> leads back to itself")
  })
}
