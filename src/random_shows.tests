// Random shows for the generated tests. They go through the program from XML and CSV to the text of
// the two new files.
import csv
import random { Rng }
import ./hang_sheet { Hang }
import ./model_lamps { Lamp, pick }
import ./profile_xml
import ./show { translate_show }

pub data Row { cue: Text, lamp: Text, remark: Text, frame: List<u8> }

pub const lamp_names: List<Text> = ["1", "FOH 1", "Brücke"]

// Each lamp is in each cue once, and a cue's rows needn't be together.
pub fn random_rows(edit rng: Rng, lamp: Lamp) -> List<Row> {
  var rows = List<Row>()
  for cue in ["1", "10", "2.5", "Act \"II\", top"] {
    for name in lamp_names {
      remark = pick(edit rng, ["", "5", " slow, then \"snap\"", "two\nlines"])
      rows.push(Row { cue, lamp: name, remark, frame: lamp.random_frame(edit rng) })
    }
  }

  rng.shuffle(edit rows)
  rows.truncate(rng.below(rows.size + 1))
  rows
}

// The columns come in any order.
pub fn sheet_of(edit rng: Rng, lamp: Lamp, rows: [Row]) -> Text {
  var headings = List.filled_by(lamp.channel_count, i => "{i + 1}") + ["cue", "lamp", "remark"]
  rng.shuffle(edit headings)
  var writer = csv.Writer.for_programs(',', line_ending: pick(edit rng, [csv.LineEnding.lf, :crlf]))
  writer.write_row(headings)
  for row in rows {
    writer.write_row(headings.map(heading => match heading {
      "cue" => row.cue
      "lamp" => row.lamp
      "remark" => row.remark
      else => "{row.frame[(heading.to_int() else panic("the rest are channels")) - 1]}"
    }))
  }

  writer.take_text()
}

pub data Files { cues: Text, checklist: Text }

pub fn relight(
  from: Lamp,
  to: Lamp,
  sheet: Str,
  hang: Hang? = none,
  is_brief: Bool = false,
) -> Files {
  (original, substitute) = (profile_xml.read(from.xml()), profile_xml.read(to.xml()))
  translated = translate_show(original, substitute, sheet, hang, is_brief)
  Files { cues: translated.cues.text(), checklist: translated.checklist.text(original, substitute) }
}

fn cell(reader: csv.Reader, heading: Str) -> Text {
  reader.get(heading) else panic("the new cues have no column {heading}")
}

pub fn rows_in(cues: Str, lamp: Lamp) -> List<Row> {
  var reader = csv.named_reader(cues, ','), rows = List<Row>()
  expect reader.names.size == 3 + lamp.channel_count
  while reader.next() {
    frame = List.filled_by(lamp.channel_count, i => {
      u8(cell(reader, "{i + 1}").parse_digits(10) else panic("a channel isn't a whole number"))
    })

    rows.push(Row {
      cue: cell(reader, "cue"),
      lamp: cell(reader, "lamp"),
      remark: cell(reader, "remark"),
      frame,
    })
  }

  rows
}
