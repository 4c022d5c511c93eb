// Translates random shows with random hang files, and judges where the lamps point with the model
// in model_hangs.tests.
import random
import ./hang_sheet
import ./model_checklists { Due, check_items, due_items, items_in }
import ./model_hangs { hang_file, miss_of, moves, passage_around, random_mover, random_rig }
import ./model_lamps { Lamp, Stage, check_safety, is_alike, random_lamp }
import ./random_shows { Row, lamp_names, random_rows, relight, rows_in, sheet_of }

// The checklist says nothing of a dark lamp's angles that are in reach, so they're checked here,
// where nothing competes for their controls.
fn check_angles(substitute: Lamp, before: Stage, after: Stage) {
  for asked in before.acts {
    if asked.tag != "angle" or before.acts.count(other => is_alike(other, asked)) > 1 { continue }
    knobs = substitute.knobs.filter(knob => knob.spans.any(span => moves(span, asked.name)))
    spans = knobs.flat_map(knob => knob.spans).filter(span => span.tag != "idle")
    if not spans.all(span => moves(span, asked.name)) { continue }
    steps = spans.map(span => (span.amount_at(span.first + 1) - span.ends().0).abs())
    step = steps.max() else continue
    allowed = max(miss_of(substitute, asked), step / 2.0)
    expect after.acts.any(
      own => is_alike(own, asked) and (own.amount - asked.amount).abs() <= allowed
    )
  }
}

test "a hung show is aimed as the model says, and its checklist has just what's due" (seed: u64) {
  var rng = random.new(seed)
  (from, to) = (random_mover(edit rng), random_mover(edit rng))
  rows = random_rows(edit rng, from)
  rigs = Map.of(lamp_names, name => (copy name, random_rig(edit rng)))
  files = relight(from, to, sheet_of(edit rng, from, rows), hang_sheet.read(hang_file(rigs)))

  (new_rows, items) = (rows_in(files.cues, to), items_in(files.checklist))
  expect new_rows.map(row => Row { ..row, frame: [] }) == rows.map(row => Row { ..row, frame: [] })
  expect items.all(item => rows.any(row => row.cue == item.cue and row.lamp == item.lamp))
  for name, rig in rigs {
    stages = rows.filter(row => row.lamp == name).map(row => from.stage_of(row.frame))
    for at, row in new_rows.filter(new_row => new_row.lamp == name) {
      (start, end) = passage_around(stages, at)
      half_turns = rig.half_turns(to, stages[start..end])
      (before, after) = (rig.aim(stages[at], half_turns), to.stage_of(row.frame))
      check_safety(before, after)
      check_angles(to, before, after)

      var due = due_items(to, before, after)
      first_lit = stages[start..end].find_where(stage => stage.level() > 0.0)
      if half_turns % 2 != 0 and first_lit == at - start {
        due.push(Due { prefix: "flipped over" })
      }

      check_items(items, row.cue, name, due)
    }
  }
}

test "a hang file that only names the lamps changes nothing" (seed: u64) {
  var rng = random.new(seed)
  (from, to) = (random_lamp(edit rng), random_mover(edit rng))
  rows = random_rows(edit rng, from)
  sheet = sheet_of(edit rng, from, rows)
  hang = hang_sheet.read("lamp\n" + lamp_names.join("\n"))
  expect relight(from, to, sheet, hang) == relight(from, to, sheet)
}
