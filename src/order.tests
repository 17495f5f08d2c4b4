import random

fn open(box: Rect) -> Figure { Figure { box, area: none } }

// A stroke from the top left of a square to its bottom right.
fn square(left: i32, top: i32, size: i32) -> Footprint {
  Footprint {
    figure: open(Rect { left, top, right: left + size, bottom: top + size }),
    start: point(F64(left), F64(top)),
    end: point(F64(left + size), F64(top + size)),
  }
}

fn order_of(footprints: [Footprint]) -> List<Size> {
  arrange(footprints).map(visit => visit.stroke)
}

test "what counts as an outline" {
  outline = square(0, 0, 300).figure
  expect is_outline_of(outline, square(1, 1, 299).figure)
  expect is_outline_of(outline, square(330, 0, 200).figure)
  expect is_outline_of(outline, square(0, -30, 0).figure)

  // Rounding may have added one step, but not two.
  expect is_outline_of(outline, square(331, 0, 201).figure)
  expect is_outline_of(outline, square(0, -31, 0).figure)
  expect not is_outline_of(outline, square(332, 0, 200).figure)
  expect not is_outline_of(outline, square(0, -32, 0).figure)
  expect not is_outline_of(outline, square(330, 0, 202).figure)
  expect not is_outline_of(outline, outline)
}

test "a detail may stick out on any side by a hundredth of the outline's size" {
  outline = Rect { left: 0, top: 0, right: 10_000, bottom: 8000 }
  inner = Rect { left: 500, top: 500, right: 9500, bottom: 7500 }
  for over in [i32(100), 102] {
    detail = each(
      Rect { ..inner, left: -over },
      Rect { ..inner, top: -over },
      Rect { ..inner, right: 10_000 + over },
      Rect { ..inner, bottom: 8000 + over },
    )

    expect is_outline_of(open(outline), open(detail)) == (over == 100)
  }
}

test "a box that fits is only a detail if its diagonal is shorter" {
  dish = open(Rect { left: 0, top: 0, right: 10_000, bottom: 1000 })
  expect is_outline_of(dish, open(Rect { left: 0, top: 500, right: 10_049, bottom: 500 }))
  expect not is_outline_of(dish, open(Rect { left: 0, top: 500, right: 10_050, bottom: 500 }))
  expect not is_outline_of(square(0, 0, 300).figure, square(1, 1, 300).figure)
}

test "where boxes are the same, only a closed stroke that encloses more is an outline" {
  box = Rect { left: 0, top: 0, right: 10, bottom: 10 }
  ranked = [open(box), Figure { box, area: 0 }, Figure { box, area: 99 }, Figure { box, area: 100 }]
  (outline, detail) = (each(0..4), each(0..4))
  expect is_outline_of(ranked[outline], ranked[detail]) == (outline > detail)
}

test "the first stroke is the biggest that has no outline" {
  // The band overshoots its pot, so it's the biggest of all. The other pot is nearest to the pen.
  band = Footprint {
    figure: open(Rect { left: 1995, top: 500, right: 3005, bottom: 500 }),
    start: point(1995, 500),
    end: point(3005, 500),
  }

  expect order_of([band, square(0, 0, 999), square(2000, 0, 1000)]) == [2, 0, 1]
}

test "one pot is finished before the next is begun" {
  // The second pot is nearer to the end of the first than the first one's far detail is.
  (big_pot, far_detail, near_detail) = (square(0, 0, 300), square(5, 5, 10), square(250, 250, 10))
  (small_pot, its_detail) = (square(350, 300, 250), square(400, 400, 10))
  expect order_of([its_detail, far_detail, small_pot, near_detail, big_pot]) == [4, 3, 1, 2, 0]
}

test "a detail waits for its outline, even when it's under the pen" {
  expect order_of([square(0, 0, 300), square(305, 305, 5), square(310, 100, 290)]) == [0, 2, 1]
}

test "a stroke starts at the end that's nearer to the pen" {
  expect arrange([square(0, 0, 100), square(60, 60, 20)])
    == [Visit { stroke: 0, is_reversed: false }, Visit { stroke: 1, is_reversed: true }]
}

test "any heap of squares gets an order" (squares: List<(u8, u8, u8)>) {
  footprints = squares.map(((left, top, size)) => square(left, top, size))
  expect order_of(footprints).sorted() == List.filled_by(squares.size, stroke => stroke)
}

// How far a side is moved, which is less than the slack or a little more.
type Nudge = u8 where it <= 5

test "strokes that all but fit in each other never wait in a ring" (
  heap: List<(Nudge, Nudge, Nudge, Nudge, Nudge?)>,
) {
  footprints = heap.map(((left, top, right, bottom, area)) => Footprint {
    ..square(0, 0, 300),
    figure: Figure {
      box: Rect { left, top, right: 300 + i32(right), bottom: 300 + i32(bottom) },
      area: area.map(amount => Size(amount)),
    },
  })

  expect order_of(footprints).sorted() == List.filled_by(heap.size, stroke => stroke)
}

// The rules in README.md and NOTES.md, with nothing kept from one stroke to the next but the pen.
fn arrange_slowly(footprints: [Footprint]) -> List<Visit> {
  var visits = List<Visit>(), pen = point(0, 0)
  for _ in footprints {
    drawn = visits.map(visit => visit.stroke)
    var offers = List<(Int, F64, Size, Bool)>()
    for stroke, footprint in footprints {
      outlines = List
        .filled_by(footprints.size, other => other)
        .filter(other => is_outline_of(footprints[other].figure, footprint.figure))
      if drawn.has(stroke) or not outlines.all(outline => drawn.has(outline)) { continue }

      box = footprint.figure.box
      urgency = if drawn.is_empty() {
        Int(max(box.right - box.left, box.bottom - box.top))
      } else {
        drawn.find_last_where(other => outlines.has(other)) else -1
      }

      offers.push((-urgency, geometry.distance(pen, footprint.start), stroke, false))
      offers.push((-urgency, geometry.distance(pen, footprint.end), stroke, true))
    }

    (_, _, stroke, is_reversed) = offers.min_by(offer => offer) else panic("none is ready")
    pen = if is_reversed { footprints[stroke].start } else { footprints[stroke].end }
    visits.push(Visit { stroke, is_reversed })
  }

  visits
}

test "the order agrees with a slow reading of the rules" (seed: u64, count: u8) {
  var rng = random.new(seed)
  footprints = List.filled_by(count % 20, _ => {
    plain = square(i32(rng.below(600)), i32(rng.below(600)), i32(rng.below(20).pow(2)))

    // The ends are moved a little, since the rules don't say how to settle a tie in distance.
    Footprint {
      ..plain,
      start: plain.start + point(rng.float(), rng.float()),
      end: plain.end + point(rng.float(), rng.float()),
    }
  })

  expect arrange(footprints) == arrange_slowly(footprints)
}
