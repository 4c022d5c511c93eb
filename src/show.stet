// Translates a whole show.
import ./checklist { Checklist }
import ./cue_sheet { InvalidSheet, Row, Sheet }
import ./encode { CannotGoDark }
import ./look { UnknownValue }
import ./profile { Profile }
import ./translation { translate }

pub data Show { cues: Sheet, checklist: Checklist }

// One row that can't be translated refuses the show, so that no cue goes missing unnoticed.
pub fn translate_show(original: Profile, substitute: Profile, cues: Str) -> Show {
  sheet = cue_sheet.read(cues, original.channel_count)
  var rows = List<Row>(), checklist = Checklist.new()
  for row in sheet.rows {
    translation = translate(original, substitute, row.frame) catch e {
      problem = match e {
        UnknownValue(unknown) =>
          "the original's profile has no range for {unknown.value} on \"{unknown.control}\""
        CannotGoDark(_) => "it's dark, and the substitute has no way to go dark"
      }

      fail InvalidSheet { reason: "line {row.line}: cue {row.cue}, lamp {row.lamp}: {problem}" }
    }

    checklist.add(row.cue, row.lamp, translation)
    rows.push(Row { ..row, frame: translation.frame })
  }

  translated = Sheet {
    label_headings: sheet.label_headings,
    channel_count: substitute.channel_count,
    rows,
  }

  Show { cues: translated, checklist }
}
