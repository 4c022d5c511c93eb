// Translates random shows between random lamps, and judges the text of the two new files with the
// models in model_lamps.tests and model_checklists.tests.
import random { Rng }
import ./cue_sheet
import ./model_checklists { check_items, due_items, items_in }
import ./model_lamps {
  Knob, Lamp, Span, check_safety, has_blackout, is_alike, lamp_of, primaries, random_knob,
  random_lamp, random_span, slack,
}
import ./random_shows { Row, random_rows, relight, rows_in, sheet_of }

test "a show keeps its rows and the rules, and its checklist has just what's due" (seed: u64) {
  var rng = random.new(seed)
  (from, to) = (random_lamp(edit rng), random_lamp(edit rng))
  rows = random_rows(edit rng, from)
  files = relight(from, to, sheet_of(edit rng, from, rows)) catch cue_sheet.InvalidSheet(e) {
    expect not has_blackout(to) and rows.any(row => {
      from.stage_of(row.frame).level() == 0.0
        and e.reason.contains("cue {row.cue}, lamp {row.lamp}: it's dark")
    })

    return
  }

  new_rows = rows_in(files.cues, to)
  items = items_in(files.checklist)
  expect new_rows.size == rows.size
  expect items.all(item => rows.any(row => row.cue == item.cue and row.lamp == item.lamp))
  for i, row in rows {
    expect new_rows[i] == Row { ..row, frame: new_rows[i].frame }
    (before, after) = (from.stage_of(row.frame), to.stage_of(new_rows[i].frame))
    check_safety(before, after)
    check_items(items, row.cue, row.lamp, due_items(to, before, after))
  }
}

// It has a shutter, and two channels each for its dimmer, its primaries and every axis.
fn well_equipped_lamp(edit rng: Rng) -> Lamp {
  var spans = (primaries + ["brightness"]).map(tag => Span { tag, scale: (0.0, 100.0) })
  for name in ["pan", "tilt", "zoom"] {
    spans.push(Span { tag: "angle", name, scale: (270.0, -270.0) })
  }

  var knobs = spans.map(span => Knob { fine: 0, spans: [Span { ..span, last: 65535 }] })
  shutter = ["open", "closed", "strobe", "reset"].map(tag => random_span(edit rng, tag))
  knobs.push(random_knob(edit rng, shutter))
  lamp_of(edit rng, knobs)
}

// The test above would let every cue come out wrong, so long as the checklist said so.
test "a well-equipped substitute gives the same light at the same angles" (seed: u64) {
  var rng = random.new(seed)
  (from, to) = (random_lamp(edit rng), well_equipped_lamp(edit rng))
  rows = random_rows(edit rng, from)
  new_rows = rows_in(relight(from, to, sheet_of(edit rng, from, rows)).cues, to)
  for i, row in rows {
    (before, after) = (from.stage_of(row.frame), to.stage_of(new_rows[i].frame))
    for at in 0..3 { expect (after.light(at) - before.light(at)).abs() <= slack }
    expect after.is_shut == before.is_shut
    if before.dimmer == 0.0 or before.peak() == 0.0 { expect after.dimmer == 0.0 }

    for asked in before.acts {
      if asked.tag != "angle" or before.acts.count(other => is_alike(other, asked)) > 1 { continue }

      // Half a step is 0.0041°.
      expect after.acts.any(
        own => is_alike(own, asked) and (own.amount - asked.amount).abs() < 0.0042
      )
    }
  }
}

test "an axis that the show never sets rests as near as it can to the middle of its travel" (
  seed: u64,
) {
  var rng = random.new(seed)
  spans =
    List.filled_by(1 + rng.below(4), _ => Span { ..random_span(edit rng, "angle"), name: "pan" })
  knob = random_knob(edit rng, spans)
  to = lamp_of(edit rng, [knob])
  from = lamp_of(edit rng, [Knob { spans: [Span { tag: "open" }] }])
  rows = rows_in(relight(from, to, "cue,lamp,remark,1\n1,a,,0").cues, to)

  ends = knob.spans.flat_map(span => [span.ends().0, span.ends().1]).sorted_by(end => end)
  middle = (ends[0] + ends[ends.size - 1]) / 2.0
  miss = (to.stage_of(rows[0].frame).acts[0].amount - middle).abs()
  for span in knob.spans {
    (start, end) = span.ends()
    half_step = (end - start).abs() / F64(max(span.last - span.first, 1)) / 2.0
    nearest = middle.clamp(min(start, end), max(start, end))
    expect miss <= (nearest - middle).abs() + half_step + slack
  }
}
