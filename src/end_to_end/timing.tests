// How the whole command spends the running time, with and without the pauses of --lift.
import server/scenarios { CommandResult, run_command }
import ../main { plain_pot, refusal, timed_listing, with_tool }
import ../player

const two_lines = "line 0,0 30,0\nline 0,20 25,20\n"

test "the SVG runs for the time that was asked for, to the nearest frame" with scenarios {
  with_tool(() => {
    for (options, microseconds) in [
      ("--frames 60", 2_000_000),
      ("--frames 60 --fps 24", 2_500_000),
      ("-t 1m30s --fps 25", 90_000_000),
      ("-t 1.04s --fps 10", 1_000_000),
      ("-t 1.06s --fps 10", 1_100_000),
      ("-t 1ms --fps 1000", 1000),
    ] {
      expect player.read(run_command("cross {options}").stdout).end() == microseconds
    }
  })
}

test "too short a time is kept to, with a note" with scenarios {
  with_tool(() => {
    hurried = run_command("cross --frames 4")
    expect hurried.exit_code == 0
      and hurried.stderr
        == "selfdraw: note: with under 5 frames, some strokes or lifts are instant\n"
    expect run_command("cross --frames 5").stderr == ""
  })
}

test "if there's only one frame, it's the exit's" with scenarios {
  with_tool(() => {
    expect run_command("--frames 1 --plan", input: two_lines) == CommandResult {
      stdout: timed_listing([0, 0, 0, 0, 1], ["line 1", "line 2"]),
      stderr: "selfdraw: note: with under 5 frames, some strokes or lifts are instant\n",
    }
  })
}

test "--lift sets each pause between strokes, however far the pen travels" with scenarios {
  with_tool(() => {
    expect run_command("--frames 34 --lift 1s --plan", input: two_lines)
      == CommandResult { stdout: timed_listing([1, 1, 30, 1, 1], ["line 1", "line 2"]) }

    input = "line 0,40 22,40\nline 0,0 30,0\nline 0,4 25,4\n"
    listing = timed_listing([1, 1, 5, 1, 5, 1, 1], ["line 2", "line 3", "line 1"])
    expect run_command("--time 1.5s --fps 10 --lift 500ms --plan", input)
      == CommandResult { stdout: listing }
    expect run_command("--help").stdout.contains("--lift TIME")
  })
}

test "--lift is rounded to the nearest frame, and is refused if that's none" with scenarios {
  with_tool(() => {
    for (time, pause) in [("0.26s", 3), ("0.24s", 2), ("50ms", 1), ("1m1s", 610)] {
      expect run_command("--frames {pause + 4} --fps 10 --lift {time} --plan", input: two_lines)
        == CommandResult { stdout: timed_listing([1, 1, pause, 1, 1], ["line 1", "line 2"]) }
    }

    for time in ["10ms", "16ms", "0s"] {
      for input in [two_lines, plain_pot] {
        expect run_command("--time 10s --lift {time} --plan", input)
          == refusal(2, "--lift is shorter than one frame")
      }
    }

    for time in ["-1s", "soon", "1"] {
      expect run_command("cross --time 10s --lift={time}").exit_code == 2
    }
  })
}

test "with only one stroke, --lift changes nothing, however long it is" with scenarios {
  with_tool(() => {
    input = "line 0,0 30,0\nline 30,0 30,20\n"
    expect run_command("--frames 60 --lift 1s --plan", input)
      == CommandResult { stdout: timed_listing([7, 43, 10], ["lines 1 2"]) }
    for frames in [1, 2, 3, 60] {
      expect run_command("--frames {frames} --lift 99999h", input)
        == run_command("--frames {frames}", input)
    }
  })
}

test "if the pauses leave too little time, the running time is kept, with a note" with scenarios {
  with_tool(() => {
    instant = "selfdraw: note: with under 34 frames, some strokes or lifts are instant\n"
    strokes = ["line 1", "line 2"]
    expect run_command("--frames 31 --lift 1s --plan", input: two_lines)
      == CommandResult { stdout: timed_listing([0, 0, 30, 0, 1], strokes), stderr: instant }
    expect run_command("--frames 30 --lift 1s --plan", input: two_lines) == CommandResult {
      stdout: timed_listing([1, 1, 26, 1, 1], strokes),
      stderr: "selfdraw: note: --lift is cut to 26 frames, as it needs 34 frames in all\n",
    }

    expect run_command("--frames 1 --lift 1s --plan", input: two_lines) == CommandResult {
      stdout: timed_listing([0, 0, 0, 0, 1], strokes),
      stderr: "selfdraw: note: --lift is cut to 0 frames, as it needs 34 frames in all\n{instant}",
    }
  })
}

test "pauses that don't fit are all cut alike" with scenarios {
  with_tool(() => {
    input = "line 0,0 30,0\nline 0,4 25,4\nline 0,40 22,40\n"
    expect run_command("--frames 21 --lift 1s --plan", input) == CommandResult {
      stdout: timed_listing([1, 1, 8, 1, 8, 1, 1], ["line 1", "line 2", "line 3"]),
      stderr: "selfdraw: note: --lift is cut to 8 frames, as it needs 65 frames in all\n",
    }
  })
}
