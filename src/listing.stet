// Writes a plan as a table, so that a narration can be timed to it.
import ./plan { Plan }
import ./strokes
import ./timeline { Slot }

// `noun` is what the pieces' numbers count, such as "line".
pub fn render(plan: Plan, noun: Str) -> Text {
  var text = " start frames  move\n"
  for index, stroke in plan.strokes {
    numbers = stroke.entries.map(end => "{plan.page.pieces[strokes.piece_of(end)].number}")
    label = if numbers.size == 1 { "{noun}" } else { "{noun}s" }
    text.add(row(plan.timeline.lift_before(index), "lift"))
    text.add(row(plan.timeline.slot_of(index), "stroke {index + 1}: {label} {numbers.join(" ")}"))
  }

  text + row(plan.timeline.last_lift(), "lift")
}

fn row(slot: Slot, move: Str) -> Text {
  "{"{slot.first}".pad_start(6)} {"{slot.frames}".pad_start(6)}  {move}\n"
}
