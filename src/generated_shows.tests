// Translates random shows between random lamps, from XML and CSV to the text of the two new files,
// and judges that text with the model in model_lamps.tests.
import csv
import random { Rng }
import ./cue_sheet
import ./lamps
import ./model_lamps { Lamp, Stage, pick, random_lamp }
import ./profile_xml
import ./show { translate_show }

data Row { cue: Text, lamp: Text, remark: Text, frame: List<u8> }

// Each lamp is in each cue once, and a cue's rows needn't be together.
fn random_rows(edit rng: Rng, lamp: Lamp) -> List<Row> {
  var rows = List<Row>()
  for cue in ["1", "10", "2.5", "Act \"II\", top"] {
    for name in ["1", "FOH 1", "Brücke"] {
      remark = pick(edit rng, ["", "5", " slow, then \"snap\"", "two\nlines"])
      rows.push(Row { cue, lamp: name, remark, frame: lamp.random_frame(edit rng) })
    }
  }

  rng.shuffle(edit rows)
  rows.truncate(rng.below(rows.size + 1))
  rows
}

// The columns come in any order.
fn sheet_of(edit rng: Rng, lamp: Lamp, rows: [Row]) -> Text {
  var headings = List.filled_by(lamp.channel_count, i => "{i + 1}") + ["cue", "lamp", "remark"]
  rng.shuffle(edit headings)
  var writer = csv.Writer.for_programs(',', line_ending: pick(edit rng, [csv.LineEnding.lf, :crlf]))
  writer.write_row(headings)
  for row in rows {
    writer.write_row(headings.map(heading => match heading {
      "cue" => row.cue
      "lamp" => row.lamp
      "remark" => row.remark
      else => "{row.frame[(heading.to_int() else panic("the rest are channels")) - 1]}"
    }))
  }

  writer.take_text()
}

data Files { cues: Text, checklist: Text }

fn relight(from: Lamp, to: Lamp, sheet: Str) -> Files {
  (original, substitute) = (profile_xml.read(from.xml()), profile_xml.read(to.xml()))
  translated = translate_show(original, substitute, sheet)
  Files { cues: translated.cues.text(), checklist: translated.checklist.text(original, substitute) }
}

fn cell(reader: csv.Reader, heading: Str) -> Text {
  reader.get(heading) else panic("the new cues have no column {heading}")
}

fn rows_in(cues: Str, lamp: Lamp) -> List<Row> {
  var reader = csv.named_reader(cues, ','), rows = List<Row>()
  expect reader.names.size == 3 + lamp.channel_count
  while reader.next() {
    frame = List.filled_by(lamp.channel_count, i => {
      u8(cell(reader, "{i + 1}").parse_digits(10) else panic("a channel isn't a whole number"))
    })

    rows.push(Row {
      cue: cell(reader, "cue"),
      lamp: cell(reader, "lamp"),
      remark: cell(reader, "remark"),
      frame,
    })
  }

  rows
}

fn stage_of(lamp: Lamp, row: Row) -> Stage {
  lamp.stage(row.frame) else panic("cue {row.cue} has a value in none of the lamp's ranges")
}

// The model's floats and the program's six places differ by less than this.
const slack = 0.0001

fn has_blackout(lamp: Lamp) -> Bool {
  lamp.spans().any(span => {
    (start, end) = span.ends()
    span.tag == "closed" or (span.tag == "brightness" and min(start, end) == 0.0)
  })
}

fn check_safety(before: Stage, after: Stage) {
  if before.level() == 0.0 { expect after.level() == 0.0 }
  for act in after.acts {
    expect act.tag != "reset"
    if act.tag == "strobe" {
      expect before.level() > 0.0 and before.acts.any(asked => {
        asked.tag == "strobe" and (act.amount - asked.amount).abs() <= asked.amount * 0.05 + slack
      })
    }
  }
}

test "a show keeps its rows, and each new row keeps the rules" (seed: u64) {
  var rng = random.new(seed)
  (from, to) = (random_lamp(edit rng), random_lamp(edit rng))
  rows = random_rows(edit rng, from)
  files = relight(from, to, sheet_of(edit rng, from, rows)) catch cue_sheet.InvalidSheet(e) {
    expect not has_blackout(to) and rows.any(row => {
      stage_of(from, row).level() == 0.0
        and e.reason.contains("cue {row.cue}, lamp {row.lamp}: it's dark")
    })

    return
  }

  new_rows = rows_in(files.cues, to)
  expect new_rows.size == rows.size
  for i, row in rows {
    expect new_rows[i] == Row { ..row, frame: new_rows[i].frame }
    check_safety(stage_of(from, row), stage_of(to, new_rows[i]))
  }
}

test "a value is refused exactly when it's in a gap" (seed: u64) {
  var rng = random.new(seed)
  lamp = random_lamp(edit rng)
  knob = pick(edit rng, lamp.knobs)
  span = pick(edit rng, knob.spans)
  value = pick(edit rng, [span.first - 1, span.last + 1])
    .clamp(0, if knob.fine is none { 255 } else { 65535 })
  var row = Row { cue: "1", lamp: "a", remark: "", frame: lamp.random_frame(edit rng) }
  knob.set(edit row.frame, value)

  shutter = "<closed from='0' to='0'/><open from='1' to='1'/>"
  sheet = sheet_of(edit rng, lamp, [row])
  original = profile_xml.read(lamp.xml())
  if lamp.stage(row.frame) is none {
    expect translate_show(original, lamps.lamp([shutter]), sheet) fails cue_sheet.InvalidSheet {
      reason: "line 2: cue 1, lamp a: the original's profile has no range for {value} on \"c{knob.coarse}\"",
    }
  } else {
    expect translate_show(original, lamps.lamp([shutter]), sheet).cues.rows.size == 1
  }
}
