// These tests run the real main on a simulated machine, and so do those in end_to_end/, which has a
// file for each topic. Here are the helpers that they share, and the tests of the options, the exit
// codes and the listing.
import server/scenarios { CommandResult, read_file, run_command, write_file }
import ./player

pub const cross = "line 0,0 0,-5\nline 0,0 9,0\nline 0,5 0,0\nline -9,0 0,0\n"
pub const plain_pot = "line 0,0 12,0\nline 12,0 12,8\nline 12,8 0,8\nline 0,8 0,0\n"

// The machine starts with one design on its disk, in the file "cross".
pub fn with_tool(scene: fn()) {
  scenarios.run(main, autostart: false, files: [("cross", cross)], scene)
}

pub fn refusal(exit_code: u8, message: Str) -> CommandResult {
  CommandResult { exit_code, stderr: "selfdraw: {message}\n" }
}

// The whole listing, from each move's frames.
pub fn timed_listing(lengths: [Int], strokes: [Str]) -> Text {
  var listing = " start frames  move\n"
  for at, length in lengths {
    move = if at % 2 == 0 { "lift" } else { "stroke {at / 2 + 1}: {strokes[at / 2]}" }
    listing.add("{"{lengths[..at].sum()}".pad_start(6)}{"{length}".pad_start(7)}  {move}\n")
  }

  listing
}

// The whole listing, when there's just one frame for each stroke and each lift.
pub fn listing_of(strokes: [Str]) -> Text {
  timed_listing(List.filled(2 * strokes.size + 1, 1), strokes)
}

pub fn expect_strokes(pieces: [Str], strokes: [Str]) {
  expect run_command("--frames {2 * strokes.size + 1} --plan", input: pieces.join("\n") + "\n")
    == CommandResult { stdout: listing_of(strokes) }
}

test "the SVG runs for the time that was asked for, to the nearest frame" with scenarios {
  with_tool(() => {
    for (options, microseconds) in [
      ("--frames 60", 2_000_000),
      ("--frames 60 --fps 24", 2_500_000),
      ("-t 1m30s --fps 25", 90_000_000),
      ("-t 1.04s --fps 10", 1_000_000),
      ("-t 1.06s --fps 10", 1_100_000),
      ("-t 1ms --fps 1000", 1000),
    ] {
      expect player.read(run_command("cross {options}").stdout).end() == microseconds
    }
  })
}

test "the colors and the width can be chosen" with scenarios {
  with_tool(() => {
    picture = run_command("cross -t 2s --ink navy --paper transparent --width 2.5").stdout
    expect picture.contains(`stroke="#000080" stroke-width="2.5"`)
    expect picture.contains(`fill="#00000000"`)
  })
}

test "too short a time is kept to, with a note" with scenarios {
  with_tool(() => {
    hurried = run_command("cross --frames 4")
    expect hurried.exit_code == 0
      and hurried.stderr
        == "selfdraw: note: with under 5 frames, some strokes or lifts are instant\n"
    expect run_command("cross --frames 5").stderr == ""
  })
}

test "a bad design exits with 1, and saves nothing" with scenarios {
  with_tool(() => {
    expect run_command("-t 2s -o out", input: "\nline 1 2 3")
      == refusal(1, "line 2: a line takes two points: line X,Y X,Y")
    expect run_command("-t 2s -o out", input: "# soon") == refusal(1, "the design has no pieces")
    write_file("latin", [u8(0xe9)])
    expect run_command("latin -t 2s -o out") == refusal(1, "the design isn't UTF-8 text")
    expect read_file("out") is none
  })
}

test "a bad request exits with 2, and a failed save with 3" with scenarios {
  with_tool(() => {
    expect run_command("x -t 2s") == refusal(2, "\"x\": no such file or folder")
    expect run_command("cross -t 1ms") == refusal(2, "--time is shorter than one frame")
    expect run_command("cross -t 99999h") == refusal(2, "--time is too long")
    expect run_command("cross -t 2s -o ./cross") == refusal(2, "--out would overwrite the design")
    expect read_file("cross") == cross
    for options in [
      "", "-t 1s --frames 30", "--frames 0", "-t 1s --fps 0", "-t 1s --gap -1", "-t 1s --width 0",
      "-t 1s --ink mud",
    ] {
      expect run_command("cross {options}").exit_code == 2
    }

    expect run_command("cross -t 2s -o no/folder").exit_code == 3
  })
}

// Whatever is in an SVG is drawn, so this depends on all that selfdraw writes. If the pen's picture
// changes, so will the numbers from 9 on.
test "selfdraw's own output is read as any SVG is, with its paper and its pen" with scenarios {
  with_tool(() => {
    write_file("pot.svg", run_command("-t 2s", input: plain_pot).stdout)
    strokes = [
      "pieces 4 3 2 1",                    // the paper
      "pieces 5 6 7 8",                    // the pot
      "pieces 10 9 17 16 15 14 13 12 11",  // the pen's shadow and its wood, which meet at the tip
      "pieces 23 30 29 28 27 26 25 24",    // its barrel
      "pieces 31 36 35 34 33 32",          // the barrel's highlight
      "pieces 44 43 42 41 40 39 38 37",    // its collar
      "pieces 18 22 21 20 19",             // its nib
    ]

    reread = run_command("pot.svg --frames 3 --plan")
    expect reread.exit_code == 0
      and reread.stdout == timed_listing([0, 2] + List.filled(12, 0) + [1], strokes)
  })
}

test "the plan lists each stroke's pieces by their lines, and each move's frames" with scenarios {
  with_tool(() => {
    expect run_command("cross --frames 60 --plan").stdout.lines() == [
      " start frames  move",
      "     0      6  lift",
      "     6     23  stroke 1: lines 4 2",
      "    29      7  lift",
      "    36     15  stroke 2: lines 1 3",
      "    51      9  lift",
    ]
  })
}

test "the plan's columns stay in line past frame 9" with scenarios {
  with_tool(() => {
    rungs = List.filled_by(6, at => "line 0,{10 * at} {30 - at},{10 * at}")
    expect_strokes([rungs.join("\n")], ["line 1", "line 2", "line 3", "line 4", "line 5", "line 6"])
  })
}

test "an SVG is read from a file or a pipe, whatever it says of its size" with scenarios {
  with_tool(() => {
    picture = """
      <svg xmlns="http://www.w3.org/2000/svg" width="10mm" viewBox="5 5 1 1">
      <line y2="-5"/><line x2="9"/><line y1="5"/><line x1="-9"/></svg>
      """

    write_file("cross.svg", picture)
    expect run_command("cross.svg -t 2s") == run_command("cross -t 2s")
    expect_strokes([picture], ["pieces 4 2", "pieces 1 3"])
    expect run_command("-t 2s -o cross.svg", input: picture)
      == refusal(2, "--out would overwrite the design")
  })
}

test "a bad or empty SVG exits with 1, and saves nothing" with scenarios {
  with_tool(() => {
    for (input, message) in [
      ("<svg>\n<line\nx2='ten'/></svg>", "line 2: <line> has a bad number"),
      ("<html/>", "line 1: the outer element isn't SVG's <svg>"),
      ("<svg><g/></svg>", "the design has no pieces"),
    ] {
      expect run_command("-t 2s -o out", input) == refusal(1, message)
    }

    expect read_file("out") is none
  })
}

test "the pieces of different shapes are joined as if they were typed" with scenarios {
  with_tool(
    () => expect_strokes(
      [
        `<svg xmlns="http://www.w3.org/2000/svg" viewBox="-10 -10 20 20"><polyline points="-9,0 0,0 0,-5"/><path d="M9 0H0V4"/></svg>`,
      ],
      ["pieces 1 3", "pieces 4 2"],
    )
  )
}

test "a path with a point missing is refused" with scenarios {
  with_tool(() => {
    input = "<svg xmlns=\"http://www.w3.org/2000/svg\">\n<line x2=\"10\"/>\n<path\n  d=\"M0 0 C1 1 2 2\"/>\n</svg>\n"
    expect run_command("--frames 30", input) == refusal(1, "line 3: <path> has bad path data")
  })
}

test "an SVG's gap is in its own units, after all transforms" with scenarios {
  with_tool(() => {
    input = """
      <svg xmlns="http://www.w3.org/2000/svg" viewBox="-10 -10 100 100">
      <line x1="0" y1="0" x2="30" y2="0"/>
      <g transform="translate(30) scale(2)"><a><line x2="10px" transform="rotate(90)"/></a></g>
      <g transform="scale(10)"><path d="M3.09 2L5 3"/><path d="M5.2 3l1e0 .5"/></g>
      </svg>
      """

    expect run_command("--frames 5 --plan --gap 1", input)
      == CommandResult { stdout: listing_of(["pieces 1 2 3", "piece 4"]) }
  })
}

test "an arc, an ellipse, and each side and corner of a rectangle is one piece" with scenarios {
  with_tool(() => {
    input = """
      <svg xmlns="http://www.w3.org/2000/svg" viewBox="-20 -10 130 100">
      <path d="M20 35a10 10 0 0120 0v12"/>
      <circle cx="50" cy="40" r="0"/>
      <rect width="100" height="60" rx="10" transform="rotate(10)"/>
      <ellipse cx="70" cy="45" rx="8" ry="4"/>
      </svg>
      """

    expect_strokes([input], ["pieces 10 9 8 7 6 5 4 3", "pieces 1 2", "piece 11"])
  })
}

test "a drawing program's file is read without its hidden layer, and its loop closes"
    with scenarios {
  with_tool(() => {
    write_file(
      "pot.svg",
      """
        <?xml version="1.0" encoding="UTF-8" standalone="no"?>
        <!DOCTYPE svg PUBLIC "-//W3C//DTD SVG 1.1//EN" "svg11.dtd">
        <!-- <line x2="500"/> -->
        <svg xmlns="http://www.w3.org/2000/svg" xmlns:app="urn:app" width="210mm" height="297mm" viewBox="0 0 210 297">
          <title>Pot &amp; band</title>
          <app:view zoom="2"/>
          <defs><clipPath id="page"><rect width="210" height="297"/></clipPath></defs>
          <g app:label="sketch" style="opacity:0.5; display: none"><circle cx="50" cy="50" r="200"/></g>
          <g app:label="ink" style="display:inline" transform="translate(40,30)">
            <path d="m5 30q25 8 50 0"/>
            <path d='m10,0 c-30,40 -10,70 0,100 l0,0 h40 c10-30 30-60 0-95 l-39.999-5z'/>
          </g>
        </svg>
        """,
    )

    expect run_command("pot.svg --frames 5 --plan --gap 0")
      == CommandResult { stdout: listing_of(["pieces 2 3 4 5", "piece 1"]) }
  })
}

test "what's left out is named on standard error, and the rest is drawn" with scenarios {
  with_tool(() => {
    input = """
      <svg xmlns="http://www.w3.org/2000/svg" viewBox="-10 -10 70 70">
      <rect width="100%" height="100%" fill="white"/>
      <text x="0" y="50">Week 3</text>
      <polygon points="20,0 40,30 0,30"/>
      <path d="M20 20h0"/>
      </svg>
      """

    expect run_command("--frames 5 --plan", input) == CommandResult {
      stdout: listing_of(["pieces 3 2 1", "piece 4"]),
      stderr: """
        selfdraw: warning: line 2: <rect> is left out, as its width has a unit other than px
        selfdraw: warning: line 3: <text> is left out, as it isn't a shape that can be read

        """,
    }

    only_text = run_command("-t 2s", input: "<svg><text/></svg>")
    expect only_text.exit_code == 1 and only_text.stdout == ""
    expect only_text.stderr.ends_with("can be read\nselfdraw: the design has no pieces\n")
  })
}

test "a copy's pieces are numbered where its use stands" with scenarios {
  with_tool(() => {
    input = """
      <svg xmlns="http://www.w3.org/2000/svg" xmlns:xlink="http://www.w3.org/1999/xlink" viewBox="-10 -20 100 100">
      <use href="#tooth" x="10" transform="scale(2)"/>
      <line x1="5" y1="30" x2="15" y2="30"/>
      <use xlink:href="#tooth"/>
      <use href="#tooth" x="10"/>
      <defs><g id="tooth"><path d="M0 0 5-8 10 0"/></g></defs>
      </svg>
      """

    expect_strokes([input], ["pieces 4 5 6 7 1 2", "piece 3"])
  })
}

test "a group that copies itself is refused" with scenarios {
  with_tool(() => {
    input = """
      <svg xmlns="http://www.w3.org/2000/svg">
      <g id="ring"><line x2="10"/><use href="#ring" y="5"/></g>
      </svg>
      """

    expect run_command("--frames 30", input) == refusal(1, "line 2: <use> leads back to itself")
  })
}

test "a switch draws one child, and a display in a style wins over the attribute" with scenarios {
  with_tool(() => {
    write_file(
      "pot.svg",
      """
        <svg xmlns="http://www.w3.org/2000/svg">
        <switch transform="translate(0 20)">
        <title>Pot</title>
        <foreignObject requiredExtensions="http://ns.adobe.com/AdobeIllustrator/10.0/" width="1" height="1"/>
        <g><path d="M0 0H30"/></g>
        <circle r="90"/>
        </switch>
        <path d="M30 20V0"/>
        <path d="M2 5H9" display="none" style="display:inline"/>
        </svg>
        """,
    )

    expect run_command("pot.svg --frames 5 --plan")
      == CommandResult { stdout: listing_of(["pieces 1 2", "piece 3"]) }
  })
}

const two_lines = "line 0,0 30,0\nline 0,20 25,20\n"

test "--lift sets each pause between strokes, however far the pen travels" with scenarios {
  with_tool(() => {
    expect run_command("--frames 34 --lift 1s --plan", input: two_lines)
      == CommandResult { stdout: timed_listing([1, 1, 30, 1, 1], ["line 1", "line 2"]) }

    input = "line 0,40 22,40\nline 0,0 30,0\nline 0,4 25,4\n"
    listing = timed_listing([1, 1, 5, 1, 5, 1, 1], ["line 2", "line 3", "line 1"])
    expect run_command("--time 1.5s --fps 10 --lift 500ms --plan", input)
      == CommandResult { stdout: listing }
    expect run_command("--help").stdout.contains("--lift TIME")
  })
}

test "--lift is rounded to the nearest frame, and is refused if that's none" with scenarios {
  with_tool(() => {
    for (time, pause) in [("0.26s", 3), ("0.24s", 2), ("50ms", 1), ("1m1s", 610)] {
      expect run_command("--frames {pause + 4} --fps 10 --lift {time} --plan", input: two_lines)
        == CommandResult { stdout: timed_listing([1, 1, pause, 1, 1], ["line 1", "line 2"]) }
    }

    for time in ["10ms", "16ms", "0s"] {
      for input in [two_lines, plain_pot] {
        expect run_command("--time 10s --lift {time} --plan", input)
          == refusal(2, "--lift is shorter than one frame")
      }
    }

    for time in ["-1s", "soon", "1"] {
      expect run_command("cross --time 10s --lift={time}").exit_code == 2
    }
  })
}

test "at every frame rate, a time that's just off halfway goes to the nearer frame" (frames: u16) {
  for fps in 1..=1000 {
    // These are the last whole microsecond before `frames` and a half, and the first one after it.
    halfway = (2 * Int(frames) + 1) * 500_000
    (before, after) = ((halfway - 1) / fps * 1us, (halfway / fps + 1) * 1us)
    expect to_frames(after, fps, "--lift") == Int(frames) + 1
    if frames == 0 {
      expect to_frames(before, fps, "--lift") fails Failure.bad_request(_)
    } else {
      expect to_frames(before, fps, "--lift") == frames
    }
  }
}

test "with only one stroke, --lift changes nothing, however long it is" with scenarios {
  with_tool(() => {
    input = "line 0,0 30,0\nline 30,0 30,20\n"
    expect run_command("--frames 60 --lift 1s --plan", input)
      == CommandResult { stdout: timed_listing([7, 43, 10], ["lines 1 2"]) }
    for frames in [1, 2, 3, 60] {
      expect run_command("--frames {frames} --lift 99999h", input)
        == run_command("--frames {frames}", input)
    }
  })
}

test "if the pauses leave too little time, the running time is kept, with a note" with scenarios {
  with_tool(() => {
    instant = "selfdraw: note: with under 34 frames, some strokes or lifts are instant\n"
    strokes = ["line 1", "line 2"]
    expect run_command("--frames 31 --lift 1s --plan", input: two_lines)
      == CommandResult { stdout: timed_listing([0, 0, 30, 0, 1], strokes), stderr: instant }
    expect run_command("--frames 30 --lift 1s --plan", input: two_lines) == CommandResult {
      stdout: timed_listing([1, 1, 26, 1, 1], strokes),
      stderr: "selfdraw: note: --lift is cut to 26 frames, as it needs 34 frames in all\n",
    }

    expect run_command("--frames 1 --lift 1s --plan", input: two_lines) == CommandResult {
      stdout: timed_listing([0, 0, 0, 0, 1], strokes),
      stderr: "selfdraw: note: --lift is cut to 0 frames, as it needs 34 frames in all\n{instant}",
    }
  })
}

test "a path or a polygon that just overshoots its start is one stroke" with scenarios {
  with_tool(() => {
    input = `<svg xmlns="http://www.w3.org/2000/svg"><path d="M0 0H100V100H0V0H0.02Z"/><path d="M20 50H80"/></svg>`
    expect run_command("--frames 64 --lift 2s --plan", input)
      == CommandResult { stdout: timed_listing([1, 1, 60, 1, 1], ["pieces 4 3 2 1", "piece 5"]) }

    polygon = `<svg xmlns="http://www.w3.org/2000/svg"><polygon points="50,0 100,80 0,80 50,0 50.01,0.01"/><path d="M50 50Z"/></svg>`
    expect_strokes([polygon], ["pieces 3 2 1", "piece 4"])
  })
}

test "the plan counts a design's lines, however they end" with scenarios {
  with_tool(() => {
    plate = "\u{feff}# A plate\r\rarc 0,0 10 0 120 # rim\r\narc 0,0 10 250 120\rarc 0,0 10 250 360"
    expect_strokes([plate], ["lines 4 3 5"])
  })
}

test "entities are filled in, and a symbol's copy and a flattened path take no numbers"
    with scenarios {
  with_tool(() => {
    input = """
      <!DOCTYPE svg [<!ENTITY ns "http://www.w3.org/2000/svg"><!ENTITY rim "M0 0H40">]>
      <svg xmlns="&ns;">
      <symbol id="stamp"><circle r="90"/></symbol>
      <path d="&rim;"/>
      <use href="#stamp"/>
      <path d="M0 0V30" transform="scale(1 0)"/>
      <path d="M40 0V20"/>
      </svg>
      """

    expect run_command("--frames 3 --plan", input) == CommandResult {
      stdout: listing_of(["pieces 1 2"]),
      stderr: "selfdraw: warning: line 5: <use> is left out, as it copies a <symbol>\n",
    }
  })
}

test "pauses that don't fit are all cut alike" with scenarios {
  with_tool(() => {
    input = "line 0,0 30,0\nline 0,4 25,4\nline 0,40 22,40\n"
    expect run_command("--frames 21 --lift 1s --plan", input) == CommandResult {
      stdout: timed_listing([1, 1, 8, 1, 8, 1, 1], ["line 1", "line 2", "line 3"]),
      stderr: "selfdraw: note: --lift is cut to 8 frames, as it needs 65 frames in all\n",
    }
  })
}

test "if there's only one frame, it's the exit's" with scenarios {
  with_tool(() => {
    expect run_command("--frames 1 --plan", input: two_lines) == CommandResult {
      stdout: timed_listing([0, 0, 0, 0, 1], ["line 1", "line 2"]),
      stderr: "selfdraw: note: with under 5 frames, some strokes or lifts are instant\n",
    }
  })
}
