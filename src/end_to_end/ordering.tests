// Which stroke the whole command draws first.
import server/scenarios
import ../main { expect_strokes, with_tool }

test "a squat pot comes before the band across its widest point" with scenarios {
  with_tool(() => {
    sides = [
      "line 13,0 20,5", "line 20,5 14,12", "line 14,12 6,12", "line 6,12 0,5", "line 0,5 7,0",
    ]
    band = "line 0,5 20,5"
    expect_strokes(["line 7,0 13,0"] + sides + [band], ["lines 6 5 4 3 2 1", "line 7"])
    expect_strokes(sides + [band], ["lines 5 4 3 2 1", "line 6"])
  })
}

test "a plate's rim comes before its spokes" with scenarios {
  with_tool(() => {
    expect_strokes(
      ["circle 0,0 12", "circle 30,0 10", "line 20,0 40,0", "line 30,-10 30,10"],
      ["line 1", "line 2", "line 4", "line 3"],
    )
  })
}

test "a band may overshoot its pot by a hair, but no farther" with scenarios {
  with_tool(() => {
    pot = ["line 0,0 12,0", "line 12,0 12,8", "line 12,8 0,8", "line 0,8 0,0"]
    expect_strokes(pot + ["line -0.1,2 12.1,2"], ["lines 4 3 2 1", "line 5"])
    expect_strokes(pot + ["line -0.2,2 12.2,2"], ["line 5", "lines 4 3 2 1"])
  })
}

test "a tile comes before its diagonals" with scenarios {
  with_tool(() => {
    tile = ["line 0,0 10,0", "line 10,0 10,10", "line 10,10 0,10", "line 0,10 0,0"]
    expect_strokes(tile + ["line 0,0 10,10", "line 10,0 0,10"], [
      "lines 4 3 2 1", "line 5", "line 6",
    ])
  })
}

test "a tile comes before a circle that touches its four sides" with scenarios {
  with_tool(() => {
    tile = ["line 20,2 30,2", "line 30,2 30,12", "line 30,12 20,12", "line 20,12 20,2"]
    expect_strokes(["line 0,0 30,0", "circle 25,7 5"] + tile, ["line 1", "lines 6 5 4 3", "line 2"])
  })
}

test "an arc from 350 to 10 goes the long way round, so it's bigger than a short line"
    with scenarios {
  with_tool(() => expect_strokes(["line 20,0 24,0", "arc 0,0 5 350 10"], ["line 2", "line 1"]))
}
