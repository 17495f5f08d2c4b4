// Writes a plan as a table, so that a narration can be timed to it.
import ./plan { Plan }
import ./strokes
import ./timeline { Slot }

pub fn render(plan: Plan) -> Text {
  var text = " start frames  move\n"
  for index, stroke in plan.strokes {
    lines = stroke.entries.map(end => "{plan.page.pieces[strokes.piece_of(end)].number}")
    noun = if lines.size == 1 { "line" } else { "lines" }
    text.add(row(plan.lift_before(index), "lift"))
    text.add(row(plan.slot_of(index), "stroke {index + 1}: {noun} {lines.join(" ")}"))
  }

  text + row(plan.last_lift(), "lift")
}

fn row(slot: Slot, move: Str) -> Text {
  "{"{slot.first}".pad_start(6)} {"{slot.frames}".pad_start(6)}  {move}\n"
}
