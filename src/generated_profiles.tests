// What's refused or warned of in random profiles: a value in a gap, and a second cell.
import random
import ./cue_sheet
import ./lamps
import ./model_lamps { pick, primaries, random_cells, random_lamp }
import ./profile_xml
import ./random_shows { Row, relight, sheet_of }
import ./show { translate_show }

test "a value is refused exactly when it's in a gap" (seed: u64) {
  var rng = random.new(seed)
  lamp = random_lamp(edit rng)
  knob = pick(edit rng, lamp.knobs)
  span = pick(edit rng, knob.spans)
  value = pick(edit rng, [span.first - 1, span.last + 1])
    .clamp(0, if knob.fine is none { 255 } else { 65535 })
  var row = Row { cue: "1", lamp: "a", remark: "", frame: lamp.random_frame(edit rng) }
  knob.set(edit row.frame, value)

  sheet = sheet_of(edit rng, lamp, [row])
  original = profile_xml.read(lamp.xml())
  if lamp.stage(row.frame) is none {
    expect translate_show(
      original,
      lamps.lamp([lamps.shutter]),
      sheet,
    ) fails cue_sheet.InvalidSheet {
      reason: "line 2: cue 1, lamp a: the original's profile has no range for {value} on \"c{knob.coarse}\"",
    }
  } else {
    expect translate_show(original, lamps.lamp([lamps.shutter]), sheet).cues.rows.size == 1
  }
}

test "a profile is refused exactly when it has a primary on two controls" (seed: u64) {
  var rng = random.new(seed)
  lamp = random_cells(edit rng)
  var reasons = List<Text>()
  for primary in primaries {
    [one, other, ..] = lamp.knobs.filter(knob => knob.has(primary)) else continue
    both = "\"c{one.coarse}\" and \"c{other.coarse}\""
    reasons.push("{primary} is on both {both}, so describe just one cell")
  }

  _ = profile_xml.read(lamp.xml()) catch e {
    expect reasons.has(e.reason)
    return
  }

  expect reasons == []
}

// The model can't tell a second cell from a second dimmer in the same beam, and nor can the
// program.
test "the checklist names whatever could belong to a second cell or head, in either lamp" (
  seed: u64,
) {
  var rng = random.new(seed)
  (from, to) = (random_lamp(edit rng), random_lamp(edit rng))
  lines = relight(from, to, sheet_of(edit rng, from, [])).checklist.lines().map(line => "{line}")
  for (role, lamp) in [("original", from), ("substitute", to)] {
    repeated = (primaries + ["brightness", "pan", "tilt", "zoom"]).filter(name => {
      lamp.knobs.count(knob => {
        knob.spans.any(span => span.tag == name or span.name.lower_ascii() == name)
      }) > 1
    })

    var named = List<Text>()
    for line in lines {
      rest = line.strip_prefix("[ ] The {role} has several controls for ") else continue
      for name in rest.cut_text(", which").0.split_text(", ") { named.push(name) }
    }

    expect named.sorted() == repeated.sorted()
  }
}
