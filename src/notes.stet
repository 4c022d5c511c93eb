// Finds what to check in rehearsal, by comparing the look that was wanted with the one that the new
// frame gives. So it doesn't depend on how the encoder chose.
import ./look { Look, Reading }
import ./profile { Profile }
import ./range { Meaning }

pub type Note =
  | out_of_reach(Reading)  // an angle beyond the substitute's travel
  | missed(Reading)        // an angle, an effect, a strobe or a reset that isn't reproduced
  | unwanted(Reading)      // an effect that the substitute can't take out
  | brightness
  | color

const level_tolerance = 0.01
const color_tolerance = 0.05

pub fn compare(substitute: Profile, wanted: Look, shown: Look) -> List<Note> {
  claim every reading in wanted.readings {
    is_accounted_for(reading, substitute, wanted, shown, result)
  }

  var notes = wanted.readings.filter_map(reading => note_on(reading, substitute, wanted, shown))
  if wanted.is_dark() { return notes }

  if shown.is_dark() or (shown.level() - wanted.level()).abs() > level_tolerance {
    notes.push(:brightness)
  }

  if wanted.tint().distance(shown.tint()) is some(miss) and miss > color_tolerance {
    notes.push(:color)
  }

  for reading in shown.readings {
    is_effect_on = reading.meaning is :effect(_) and reading.amount != 0
    if is_effect_on and not is_on(reading.meaning, wanted) { notes.push(:unwanted(reading)) }
  }

  notes
}

// Nobody sees a dark lamp's effects. But its reach is checked, since it's moving for a later cue.
fn note_on(reading: Reading, substitute: Profile, wanted: Look, shown: Look) -> Note? {
  is_missed = not wanted.is_dark() and not shown.readings.any(own => own.passes_for(reading))
  match reading.meaning {
    :angle(_) if not substitute.reaches(reading.meaning, reading.amount) => :out_of_reach(reading)
    :angle(_) | :strobe if is_missed => :missed(reading)
    :effect(_) if is_missed and reading.amount != 0 => :missed(reading)
    :reset => :missed(reading)
    else => none
  }
}

fn is_on(meaning: Meaning, look: Look) -> Bool {
  look.readings.any(reading => reading.meaning == meaning and reading.amount != 0)
}

// What the notes promise about each thing that the show's lamp does.
pub spec fn is_accounted_for(
  reading: Reading,
  substitute: Profile,
  wanted: Look,
  shown: Look,
  notes: [Note],
) -> Bool {
  is_in_reach = any control in substitute.controls {
    any range in control.ranges {
      range.meaning == reading.meaning
        and min(range.start, range.end) <= reading.amount <= max(range.start, range.end)
    }
  }

  is_shown_or_listed = notes.has(:missed(reading)) or any own in shown.readings {
    own.meaning == reading.meaning
      and (own.amount.units - reading.amount.units).abs() * 20 <= reading.amount.units.abs()
  }

  match reading.meaning {
    :angle(_) => is_in_reach or notes.has(:out_of_reach(reading))
    :effect(_) | :strobe => wanted.is_dark() or reading.amount == 0 or is_shown_or_listed
    :reset => notes.has(:missed(reading))
    :clear | :closed | :brightness | :primary(_) | :color(_) => true
  }
}
