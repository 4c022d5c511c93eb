// Translates random shows between random lamps, from XML and CSV to the text of the two new files,
// and judges that text with the models in model_lamps.tests and model_hangs.tests.
import random { Rng }
import ./cue_sheet
import ./hang_sheet { Hang }
import ./lamps
import ./model_checklists { Due, Item, check_items, due_items, items_in }
import ./model_hangs { hang_file, miss_of, moves, passage_around, random_mover, random_rig }
import ./model_lamps {
  Knob, Lamp, Span, Stage, check_safety, is_alike, lamp_of, pick, primaries, primary_knobs,
  random_cells, random_knob, random_lamp, random_span, slack,
}
import ./profile_xml
import ./random_shows { Row, lamp_names, random_rows, relight, rows_in, sheet_of }
import ./show { translate_show }

fn reaches_zero(span: Span) -> Bool {
  (start, end) = span.ends()
  span.tag == "brightness" and min(start, end) == 0.0
}

fn has_blackout(lamp: Lamp) -> Bool {
  lamp.spans().any(span => {
    span.tag == "closed" or (span.tag == "color" and span.rgb == [0, 0, 0]) or reaches_zero(span)
  })
}

// Which of the substitute's dimmers have to stop the light themselves.
fn dimmers_due_out(substitute: Lamp, before: Stage) -> List<Knob> {
  dimmers = substitute.knobs.filter(knob => knob.has("brightness"))
  if dimmers.size > 1 and before.level() == 0.0 {
    dimmers.filter(knob => knob.has("closed") or knob.spans.any(reaches_zero))
  } else if before.dimmer == 0.0 {
    dimmers.filter(knob => knob.spans.any(reaches_zero))
  } else if before.peak() == 0.0 {
    dimmers.filter(knob => knob.spans.any(reaches_zero) and not is_switch(knob))
  } else {
    []
  }
}

fn is_switch(knob: Knob) -> Bool {
  knob.spans.filter(span => span.tag == "brightness").all(span => {
    middle = (span.first + span.last) / 2
    [span.first, middle, span.last].all(value => [0.0, 100.0].has(span.amount_at(value)))
  })
}

fn is_out(knob: Knob, frame: [u8]) -> Bool {
  knob.setting(frame) is some((span, amount))
    and (span.tag == "closed" or (span.tag == "brightness" and amount == 0.0))
}

test "a show keeps its rows and the rules, and its checklist has just what's due" (seed: u64) {
  var rng = random.new(seed)
  (from, to) = (random_lamp(edit rng), random_lamp(edit rng))
  rows = random_rows(edit rng, from)
  files = relight(from, to, sheet_of(edit rng, from, rows)) catch cue_sheet.InvalidSheet(e) {
    expect not has_blackout(to) and rows.any(row => {
      from.stage_of(row.frame).level() == 0.0
        and e.reason.contains("cue {row.cue}, lamp {row.lamp}: it's dark")
    })

    return
  }

  new_rows = rows_in(files.cues, to)
  items = items_in(files.checklist)
  expect new_rows.size == rows.size
  expect items.all(item => rows.any(row => row.cue == item.cue and row.lamp == item.lamp))
  for i, row in rows {
    expect new_rows[i] == Row { ..row, frame: new_rows[i].frame }
    (before, after) = (from.stage_of(row.frame), to.stage_of(new_rows[i].frame))
    check_safety(before, after)
    for knob in dimmers_due_out(to, before) { expect is_out(knob, new_rows[i].frame) }
    check_items(items, row.cue, row.lamp, due_items(to, before, after))
  }
}

// The checklist says nothing of a dark lamp's angles that are in reach, so they're checked here,
// where nothing competes for their controls.
fn check_angles(substitute: Lamp, before: Stage, after: Stage) {
  for asked in before.acts {
    if asked.tag != "angle" or before.acts.count(other => is_alike(other, asked)) > 1 { continue }
    knobs = substitute.knobs.filter(knob => knob.spans.any(span => moves(span, asked.name)))
    spans = knobs.flat_map(knob => knob.spans).filter(span => span.tag != "idle")
    if not spans.all(span => moves(span, asked.name)) { continue }
    steps = spans.map(span => (span.amount_at(span.first + 1) - span.ends().0).abs())
    step = steps.max() else continue
    allowed = max(miss_of(substitute, asked), step / 2.0)
    expect after.acts.any(
      own => is_alike(own, asked) and (own.amount - asked.amount).abs() <= allowed
    )
  }
}

test "a hung show is aimed as the model says, and its checklist has just what's due" (seed: u64) {
  var rng = random.new(seed)
  (from, to) = (random_mover(edit rng), random_mover(edit rng))
  rows = random_rows(edit rng, from)
  rigs = Map.of(lamp_names, name => (copy name, random_rig(edit rng)))
  files = relight(from, to, sheet_of(edit rng, from, rows), hang_sheet.read(hang_file(rigs)))

  (new_rows, items) = (rows_in(files.cues, to), items_in(files.checklist))
  expect new_rows.map(row => Row { ..row, frame: [] }) == rows.map(row => Row { ..row, frame: [] })
  expect items.all(item => rows.any(row => row.cue == item.cue and row.lamp == item.lamp))
  for name, rig in rigs {
    stages = rows.filter(row => row.lamp == name).map(row => from.stage_of(row.frame))
    for at, row in new_rows.filter(new_row => new_row.lamp == name) {
      (start, end) = passage_around(stages, at)
      half_turns = rig.half_turns(to, stages[start..end])
      (before, after) = (rig.aim(stages[at], half_turns), to.stage_of(row.frame))
      check_safety(before, after)
      check_angles(to, before, after)

      var due = due_items(to, before, after)
      first_lit = stages[start..end].find_where(stage => stage.level() > 0.0)
      if half_turns % 2 != 0 and first_lit == at - start {
        due.push(Due { prefix: "flipped over" })
      }

      check_items(items, row.cue, name, due)
    }
  }
}

test "a hang file that only names the lamps changes nothing" (seed: u64) {
  var rng = random.new(seed)
  (from, to) = (random_lamp(edit rng), random_mover(edit rng))
  rows = random_rows(edit rng, from)
  sheet = sheet_of(edit rng, from, rows)
  hang = hang_sheet.read("lamp\n" + lamp_names.join("\n"))
  expect relight(from, to, sheet, hang) == relight(from, to, sheet)
}

// Each lamp often holds its values from one of its rows to the next.
fn held_rows(edit rng: Rng, lamp: Lamp) -> List<Row> {
  var rows = random_rows(edit rng, lamp)
  for at in 0..rows.size {
    previous = rows[..at].find_last_where(row => row.lamp == rows[at].lamp) else continue
    if rng.below(3) > 0 { rows[at].frame = rows[previous].frame }
  }

  rows
}

// Rules 4, 5 and 8 in NOTES.md, by an item's words.
fn is_promised(text: Str) -> Bool {
  text.contains("OUT OF REACH")
    or text.contains("can't be reproduced")
    or text.ends_with("becomes dark")
}

fn is_repeat(item: Item, rows: [Row], full: [Item]) -> Bool {
  cues = rows.filter(row => row.lamp == item.lamp).map(row => row.cue)
  at = cues.find(item.cue) else panic("an item has no row")
  at > 0 and full.has(Item { ..item, cue: cues[at - 1] })
}

test "a brief checklist is the full one, less the repeats that no rule promises" (seed: u64) {
  var rng = random.new(seed)
  from = if rng.below(2) == 0 { random_lamp(edit rng) } else { random_mover(edit rng) }
  to = random_mover(edit rng)
  rows = held_rows(edit rng, from)
  sheet = sheet_of(edit rng, from, rows)
  rigs = Map.of(lamp_names, name => (copy name, random_rig(edit rng)))
  hang: Hang? = if rng.below(2) == 0 { none } else { hang_sheet.read(hang_file(rigs)) }
  (full, brief) = (relight(from, to, sheet, hang), relight(from, to, sheet, hang, is_brief: true))
  expect brief.cues == full.cues

  items = items_in(full.checklist)
  left = items.filter(item => is_promised(item.text) or not is_repeat(item, rows, items))
  (top, _) = full.checklist.cut_text("\nCue ")
  (title, some(notices)) = top.cut('\n') else panic("the checklist has no title")
  var expected = "{title}\nBrief: an item may still apply in the cues that follow it.\n{notices}"
  for cue, section in left.group_by(item => item.cue) {
    expected.add("\nCue {cue}\n")
    for text, line in section.group_by(item => item.text) {
      expected.add("  [ ] {line.map(item => item.lamp).join(", ")}: {text}\n")
    }
  }

  expect brief.checklist == expected
}

// It has a shutter, and two channels each for its dimmer, its primaries and every axis.
fn well_equipped_lamp(edit rng: Rng) -> Lamp {
  var spans = (primaries + ["brightness"]).map(tag => Span { tag, scale: (0.0, 100.0) })
  for name in ["pan", "tilt", "zoom"] {
    spans.push(Span { tag: "angle", name, scale: (270.0, -270.0) })
  }

  var knobs = spans.map(span => Knob { fine: 0, spans: [Span { ..span, last: 65535 }] })
  shutter = ["open", "closed", "strobe", "reset"].map(tag => random_span(edit rng, tag))
  knobs.push(random_knob(edit rng, shutter))
  lamp_of(edit rng, knobs)
}

// The rules above would let every cue come out wrong, so long as the checklist said so.
test "a well-equipped substitute gives the same light at the same angles" (seed: u64) {
  var rng = random.new(seed)
  (from, to) = (random_lamp(edit rng), well_equipped_lamp(edit rng))
  rows = random_rows(edit rng, from)
  new_rows = rows_in(relight(from, to, sheet_of(edit rng, from, rows)).cues, to)
  for i, row in rows {
    (before, after) = (from.stage_of(row.frame), to.stage_of(new_rows[i].frame))
    for at in 0..3 { expect (after.light(at) - before.light(at)).abs() <= slack }
    expect after.is_shut == before.is_shut
    if before.dimmer == 0.0 or before.peak() == 0.0 { expect after.dimmer == 0.0 }

    for asked in before.acts {
      if asked.tag != "angle" or before.acts.count(other => is_alike(other, asked)) > 1 { continue }

      // Half a step is 0.0041°.
      expect after.acts.any(
        own => is_alike(own, asked) and (own.amount - asked.amount).abs() < 0.0042
      )
    }
  }
}

test "behind flags, a blackout by color takes out a dimmer that fades to 0 or closes, and no other" (
  seed: u64,
) {
  var rng = random.new(seed)
  tags = ["brightness", pick(edit rng, ["brightness", "open", "closed", "reset"])]
  dimmer = random_knob(edit rng, tags.map(tag => random_span(edit rng, tag)))
  flags = primary_knobs(100.0, 0.0)
  (from, to) = (lamp_of(edit rng, flags), lamp_of(edit rng, flags + [dimmer]))
  sheet = "cue,lamp,remark,1,2,3\nwhite,a,,0,0,0\nblack,a,,255,255,255"
  [white, black] = rows_in(relight(from, to, sheet).cues, to) else panic("there are two rows")

  for knob in to.knobs {
    (span, amount) = knob.setting(black.frame) else panic("the value is in a gap")
    if knob.spans.any(reaches_zero) and not is_switch(knob) {
      expect span.tag == "brightness" and amount == 0.0
    } else if knob.has("closed") and not is_out(knob, white.frame) {
      expect span.tag == "closed"
    } else if knob.has("brightness") {
      expect knob.setting(black.frame) == knob.setting(white.frame)
    } else {
      expect amount == 0.0
    }
  }
}

test "a value is refused exactly when it's in a gap" (seed: u64) {
  var rng = random.new(seed)
  lamp = random_lamp(edit rng)
  knob = pick(edit rng, lamp.knobs)
  span = pick(edit rng, knob.spans)
  value = pick(edit rng, [span.first - 1, span.last + 1])
    .clamp(0, if knob.fine is none { 255 } else { 65535 })
  var row = Row { cue: "1", lamp: "a", remark: "", frame: lamp.random_frame(edit rng) }
  knob.set(edit row.frame, value)

  sheet = sheet_of(edit rng, lamp, [row])
  original = profile_xml.read(lamp.xml())
  if lamp.stage(row.frame) is none {
    expect translate_show(
      original,
      lamps.lamp([lamps.shutter]),
      sheet,
    ) fails cue_sheet.InvalidSheet {
      reason: "line 2: cue 1, lamp a: the original's profile has no range for {value} on \"c{knob.coarse}\"",
    }
  } else {
    expect translate_show(original, lamps.lamp([lamps.shutter]), sheet).cues.rows.size == 1
  }
}

test "a profile is refused exactly when it has a primary on two controls" (seed: u64) {
  var rng = random.new(seed)
  lamp = random_cells(edit rng)
  var reasons = List<Text>()
  for primary in primaries {
    [one, other, ..] = lamp.knobs.filter(knob => knob.has(primary)) else continue
    both = "\"c{one.coarse}\" and \"c{other.coarse}\""
    reasons.push("{primary} is on both {both}, so describe just one cell")
  }

  _ = profile_xml.read(lamp.xml()) catch e {
    expect reasons.has(e.reason)
    return
  }

  expect reasons == []
}

// The model can't tell a second cell from a second dimmer in the same beam, and nor can the
// program.
test "the checklist names whatever could belong to a second cell or head, in either lamp" (
  seed: u64,
) {
  var rng = random.new(seed)
  (from, to) = (random_lamp(edit rng), random_lamp(edit rng))
  lines = relight(from, to, sheet_of(edit rng, from, [])).checklist.lines().map(line => "{line}")
  for (role, lamp) in [("original", from), ("substitute", to)] {
    repeated = (primaries + ["brightness", "pan", "tilt", "zoom"]).filter(name => {
      lamp.knobs.count(knob => {
        knob.spans.any(span => span.tag == name or span.name.lower_ascii() == name)
      }) > 1
    })

    var named = List<Text>()
    for line in lines {
      rest = line.strip_prefix("[ ] The {role} has several controls for ") else continue
      for name in rest.cut_text(", which").0.split_text(", ") { named.push(name) }
    }

    expect named.sorted() == repeated.sorted()
  }
}

test "an axis that the show never sets rests as near as it can to the middle of its travel" (
  seed: u64,
) {
  var rng = random.new(seed)
  spans =
    List.filled_by(1 + rng.below(4), _ => Span { ..random_span(edit rng, "angle"), name: "pan" })
  knob = random_knob(edit rng, spans)
  to = lamp_of(edit rng, [knob])
  from = lamp_of(edit rng, [Knob { spans: [Span { tag: "open" }] }])
  rows = rows_in(relight(from, to, "cue,lamp,remark,1\n1,a,,0").cues, to)

  ends = knob.spans.flat_map(span => [span.ends().0, span.ends().1]).sorted_by(end => end)
  middle = (ends[0] + ends[ends.size - 1]) / 2.0
  miss = (to.stage_of(rows[0].frame).acts[0].amount - middle).abs()
  for span in knob.spans {
    (start, end) = span.ends()
    half_step = (end - start).abs() / F64(max(span.last - span.first, 1)) / 2.0
    nearest = middle.clamp(min(start, end), max(start, end))
    expect miss <= (nearest - middle).abs() + half_step + slack
  }
}
