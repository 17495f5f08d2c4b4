// Which pieces the whole command puts in one stroke.
import server/scenarios { CommandResult, run_command }
import ../main { expect_strokes, listing_of, timed_listing, with_tool }

test "by default, ends touch if they're up to 0.4% of the design's size apart" with scenarios {
  with_tool(() => {
    dashes = ["line 0,0 600,0", "line 604,0 700,0", "line 704.1,0 1000,0"]
    expect_strokes(dashes, ["lines 1 2", "line 3"])
  })
}

test "the gap is in the design's own units" with scenarios {
  with_tool(() => {
    dashes = "line 0,0 4,0\nline 5,0 10,0"
    expect run_command("-t 2s", input: dashes).stdout.count("<path id=") == 2
    expect run_command("-t 2s --gap 0.9", input: dashes).stdout.count("<path id=") == 2
    expect run_command("-t 2s --gap 1", input: dashes).stdout.count("<path id=") == 1
  })
}

test "dashes that are exactly the gap apart are one stroke" with scenarios {
  with_tool(() => {
    dashes = List.filled_by(10, at => "line {4 * at},0 {4 * at + 3},0").join("\n")
    expect run_command("-t 2s --gap 1", input: dashes).stdout.count("<path id=") == 1
  })
}

test "fine hatching is joined up, unless the gap is smaller than its spacing" with scenarios {
  with_tool(() => {
    hatching = "line 0,0 100,0\nline 0,0.3 100,0.3"
    expect run_command("-t 2s", input: hatching).stdout.count("<path id=") == 1
    expect run_command("-t 2s --gap 0.2", input: hatching).stdout.count("<path id=") == 2
  })
}

test "where a line grazes a circle at both their ends, each keeps its own course" with scenarios {
  with_tool(() => {
    pieces = ["circle 0,0 10", "line -20,-10 0,-10", "line 0,-10 20,-10"]
    expect_strokes(pieces, ["lines 2 3", "line 1"])
  })
}

test "a control point that's almost on its end doesn't count toward straightness" with scenarios {
  with_tool(() => {
    arms = ["line -50,0 0,0", "line 0,0 -10,-10"]
    expect_strokes(["curve 0,0 0.5,0.5 60,0 100,20"] + arms, ["lines 2 1", "line 3"])
  })
}

test "a tiny piece stays in its line" with scenarios {
  with_tool(() => {
    line = ["line 0,0 50,0", "line 50,0 50.0001,0.0001", "line 50.0001,0.0001 100,0"]
    expect_strokes(line, ["lines 1 2 3"])

    across = ["line -50,0 0,0", "line 0,0 0.0001,0", "line 0.0001,0 50,0"]
    expect_strokes(across + ["line 0,-20 0,0", "line 0,0 0,30"], ["lines 1 2 3", "lines 4 5"])

    hook = "line 100.0001,0.00012 100.0001,0.0001\nline 0,0 100,0\nline 100.0001,0.0001 100,0\n"
    expect run_command("--frames 3 --gap 0 --plan", input: hook)
      == CommandResult { stdout: listing_of(["lines 2 3 1"]) }

    loop_svg = `<svg xmlns="http://www.w3.org/2000/svg"><path d="M0 -5L100 0h2e-5v3e-5V60H0Z"/><path d="M10 30H90"/></svg>`
    expect run_command("--frames 34 --lift 1s --plan", input: loop_svg) == CommandResult {
      stdout: timed_listing([1, 1, 30, 1, 1], ["pieces 6 5 4 3 2 1", "piece 7"]),
    }
  })
}

test "a piece under a billionth of the design's size is a dot, and its line carries on"
    with scenarios {
  with_tool(() => {
    line = ["line 0,0 50,0", "line 50,0 50.00000005,0", "line 50.00000005,0 100,0"]
    expect_strokes(line, ["lines 1 3", "line 2"])
  })
}

test "a dot is a stroke of its own, and so is a tiny piece that touches nothing" with scenarios {
  with_tool(() => {
    pieces = ["line 0,0 50,0", "line 50,0 100,0", "line 50,0 50,0", "line 90,5 90.0001,5"]
    expect_strokes(pieces, ["lines 1 2", "line 4", "line 3"])
  })
}
