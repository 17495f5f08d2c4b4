// These tests run the real main on a simulated machine, and so do those in end_to_end/, which has a
// file for each topic. Here are the helpers that they share, and the tests of the options, the exit
// codes and the listing.
import server/scenarios { CommandResult, read_file, run_command, write_file }

pub const cross = "line 0,0 0,-5\nline 0,0 9,0\nline 0,5 0,0\nline -9,0 0,0\n"
pub const plain_pot = "line 0,0 12,0\nline 12,0 12,8\nline 12,8 0,8\nline 0,8 0,0\n"

// The machine starts with one design on its disk, in the file "cross".
pub fn with_tool(scene: fn()) {
  scenarios.run(main, autostart: false, files: [("cross", cross)], scene)
}

pub fn refusal(exit_code: u8, message: Str) -> CommandResult {
  CommandResult { exit_code, stderr: "selfdraw: {message}\n" }
}

// The whole listing, from each move's frames.
pub fn timed_listing(lengths: [Int], strokes: [Str]) -> Text {
  var listing = " start frames  move\n"
  for at, length in lengths {
    move = if at % 2 == 0 { "lift" } else { "stroke {at / 2 + 1}: {strokes[at / 2]}" }
    listing.add("{"{lengths[..at].sum()}".pad_start(6)}{"{length}".pad_start(7)}  {move}\n")
  }

  listing
}

// The whole listing, when there's just one frame for each stroke and each lift.
pub fn listing_of(strokes: [Str]) -> Text {
  timed_listing(List.filled(2 * strokes.size + 1, 1), strokes)
}

pub fn expect_strokes(pieces: [Str], strokes: [Str]) {
  expect run_command("--frames {2 * strokes.size + 1} --plan", input: pieces.join("\n") + "\n")
    == CommandResult { stdout: listing_of(strokes) }
}

test "the colors and the width can be chosen" with scenarios {
  with_tool(() => {
    picture = run_command("cross -t 2s --ink navy --paper transparent --width 2.5").stdout
    expect picture.contains(`stroke="#000080" stroke-width="2.5"`)
    expect picture.contains(`fill="#00000000"`)
  })
}

test "a bad design exits with 1, and saves nothing" with scenarios {
  with_tool(() => {
    expect run_command("-t 2s -o out", input: "\nline 1 2 3")
      == refusal(1, "line 2: a line takes two points: line X,Y X,Y")
    expect run_command("-t 2s -o out", input: "# soon") == refusal(1, "the design has no pieces")
    write_file("latin", [u8(0xe9)])
    expect run_command("latin -t 2s -o out") == refusal(1, "the design isn't UTF-8 text")
    expect read_file("out") is none
  })
}

test "a bad request exits with 2, and a failed save with 3" with scenarios {
  with_tool(() => {
    expect run_command("x -t 2s") == refusal(2, "\"x\": no such file or folder")
    expect run_command("cross -t 1ms") == refusal(2, "--time is shorter than one frame")
    expect run_command("cross -t 99999h") == refusal(2, "--time is too long")
    expect run_command("cross -t 2s -o ./cross") == refusal(2, "--out would overwrite the design")
    expect read_file("cross") == cross
    for options in [
      "", "-t 1s --frames 30", "--frames 0", "-t 1s --fps 0", "-t 1s --gap -1", "-t 1s --width 0",
      "-t 1s --ink mud",
    ] {
      expect run_command("cross {options}").exit_code == 2
    }

    expect run_command("cross -t 2s -o no/folder").exit_code == 3
  })
}

test "at every frame rate, a time that's just off halfway goes to the nearer frame" (frames: u16) {
  for fps in 1..=1000 {
    // These are the last whole microsecond before `frames` and a half, and the first one after it.
    halfway = (2 * Int(frames) + 1) * 500_000
    (before, after) = ((halfway - 1) / fps * 1us, (halfway / fps + 1) * 1us)
    expect to_frames(after, fps, "--lift") == Int(frames) + 1
    if frames == 0 {
      expect to_frames(before, fps, "--lift") fails Failure.bad_request(_)
    } else {
      expect to_frames(before, fps, "--lift") == frames
    }
  }
}

test "the plan lists each stroke's pieces by their lines, and each move's frames" with scenarios {
  with_tool(() => {
    expect run_command("cross --frames 60 --plan").stdout.lines() == [
      " start frames  move",
      "     0      6  lift",
      "     6     23  stroke 1: lines 4 2",
      "    29      7  lift",
      "    36     15  stroke 2: lines 1 3",
      "    51      9  lift",
    ]
  })
}

test "the plan's columns stay in line past frame 9" with scenarios {
  with_tool(() => {
    rungs = List.filled_by(6, at => "line 0,{10 * at} {30 - at},{10 * at}")
    expect_strokes([rungs.join("\n")], ["line 1", "line 2", "line 3", "line 4", "line 5", "line 6"])
  })
}

test "the plan counts a design's lines, however they end" with scenarios {
  with_tool(() => {
    plate = "\u{feff}# A plate\r\rarc 0,0 10 0 120 # rim\r\narc 0,0 10 250 120\rarc 0,0 10 250 360"
    expect_strokes([plate], ["lines 4 3 5"])
  })
}
