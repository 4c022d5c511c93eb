// Finds what to check in rehearsal, by comparing the look that was wanted with the one that the new
// frame gives. So it doesn't depend on how the encoder chose.
import ./look { Look, Reading, percent }
import ./profile { Profile }
import ./range { Meaning, distance }

pub type Note =
  | out_of_reach(Reading)  // an angle beyond the substitute's travel
  | missed(Reading)        // an angle, an effect or a strobe that isn't reproduced
  | unwanted(Reading)      // an effect that the substitute can't take out
  | reset                  // a reset, which is never sent
  | brightness
  | color
  | flip  // the first lit row of a passage that's flipped over

// Rules 4, 5 and 8 in NOTES.md promise these under each cue that they apply to, so even a brief
// checklist repeats them.
pub fn Note.is_due_in_every_cue(self, shown: Look) -> Bool {
  claim result == is_promised(self, shown)

  match self {
    :out_of_reach(_) | :missed(_) => true
    :brightness => shown.is_dark()
    :unwanted(_) | :reset | :color | :flip => false
  }
}

// An angle that's out of reach, an angle, an effect or a strobe that's missed, or a lamp that's
// out.
pub spec fn is_promised(note: Note, shown: Look) -> Bool {
  note is :out_of_reach(_) | :missed(_) or (note == :brightness and shown.is_dark())
}

const level_tolerance = 1_000_000  // One point, in millionths.
const color_tolerance = 0.05

// A flip lights the same spot, so the looks can't show it, and the caller says where it's revealed.
pub fn compare(substitute: Profile, wanted: Look, shown: Look, reveals_flip: Bool) -> List<Note> {
  claim every reading in wanted.readings {
    is_accounted_for(reading, substitute, wanted, shown, result)
  }

  claim is_beam_accounted_for(wanted, shown, result)
  claim result.count(note => note is :flip) == Int(reveals_flip)
  claim every note in result { is_warranted(note, substitute, wanted, shown, reveals_flip) }

  var notes = wanted.readings.filter_map(reading => note_on(reading, substitute, wanted, shown))
  if not wanted.is_dark() { notes += notes_on_beam(wanted, shown) }
  if reveals_flip { notes.push(:flip) }
  notes
}

fn notes_on_beam(wanted: Look, shown: Look) -> List<Note> {
  claim is_beam_accounted_for(wanted, shown, result)
  claim every note in result {
    note is :brightness | :color
      or (note is :unwanted(own) and shown.readings.has(own) and is_extra_effect(own, wanted))
  }

  var notes = List<Note>()
  if shown.is_dark()
      or distance(percent(shown.level()), percent(wanted.level())) > level_tolerance {
    notes.push(:brightness)
  }

  if wanted.tint().distance(shown.tint()) is some(miss) and miss > color_tolerance {
    notes.push(:color)
  }

  for reading in shown.readings {
    if reading.is_effect_on() and not is_on(reading.meaning, wanted) {
      notes.push(:unwanted(reading))
    }
  }

  notes
}

// Nobody sees a dark lamp's effects. But its reach is checked, since it's moving for a later cue.
fn note_on(reading: Reading, substitute: Profile, wanted: Look, shown: Look) -> Note? {
  is_missed = not wanted.is_dark() and not shown.readings.any(own => own.passes_for(reading))
  match reading.meaning {
    :angle(_) if not substitute.reaches(reading.meaning, reading.amount) => :out_of_reach(reading)
    :angle(_) | :strobe if is_missed => :missed(reading)
    :effect(_) if is_missed and reading.amount != 0 => :missed(reading)
    :reset => :reset
    else => none
  }
}

fn is_on(meaning: Meaning, look: Look) -> Bool {
  look.readings.any(reading => reading.meaning == meaning and reading.amount != 0)
}

// What the notes promise about each thing that the show's lamp does.
pub spec fn is_accounted_for(
  reading: Reading,
  substitute: Profile,
  wanted: Look,
  shown: Look,
  notes: [Note],
) -> Bool {
  is_shown_or_listed = is_reproduced(reading, shown) or notes.has(:missed(reading))
  match reading.meaning {
    :angle(_) if not is_in_reach(reading, substitute) => notes.has(:out_of_reach(reading))
    :angle(_) => wanted.is_dark() or is_shown_or_listed
    :effect(_) => wanted.is_dark() or reading.amount == 0 or is_shown_or_listed
    :strobe => wanted.is_dark() or is_shown_or_listed
    :reset => notes.has(:reset)
    :clear | :closed | :brightness | :primary(_) | :color(_) => true
  }
}

// A lit lamp doesn't go out, or gain an effect, without a note.
pub spec fn is_beam_accounted_for(wanted: Look, shown: Look, notes: [Note]) -> Bool {
  if not wanted.is_dark() {
    (not shown.is_dark() or notes.has(:brightness)) and every own in shown.readings {
      if is_extra_effect(own, wanted) { notes.has(:unwanted(own)) }
    }
  }
}

// The notes that a brief checklist never leaves out are enough to account for every angle, effect
// and strobe, and for a lamp that goes out.
pub proof fn brief_hides_no_loss(
  substitute: Profile,
  wanted: Look,
  shown: Look,
  reveals_flip: Bool,
) {
  spec kept =
    compare(substitute, wanted, shown, reveals_flip).filter(note => note.is_due_in_every_cue(shown))
  claim every reading in wanted.readings {
    reading.meaning is :reset or is_accounted_for(reading, substitute, wanted, shown, kept)
  }

  claim if shown.is_dark() and not wanted.is_dark() { kept.has(:brightness) }
}

// Whether what a note says is so. Without this, notes on everything would keep the other promises.
pub spec fn is_warranted(
  note: Note,
  substitute: Profile,
  wanted: Look,
  shown: Look,
  reveals_flip: Bool,
) -> Bool {
  match note {
    :out_of_reach(angle) => wanted.readings.has(angle) and not is_in_reach(angle, substitute)
    :missed(reading) => reading.meaning is :angle(_) | :effect(_) | :strobe
      and wanted.readings.has(reading)
      and not wanted.is_dark()
      and not is_reproduced(reading, shown)
    :reset => wanted.readings.any(reading => reading.meaning is :reset)
    :unwanted(own) =>
      not wanted.is_dark() and shown.readings.has(own) and is_extra_effect(own, wanted)
    :brightness | :color => not wanted.is_dark()
    :flip => reveals_flip
  }
}

spec fn is_in_reach(angle: Reading, substitute: Profile) -> Bool {
  any control in substitute.controls {
    any range in control.ranges {
      range.meaning == angle.meaning
        and min(range.start, range.end) <= angle.amount <= max(range.start, range.end)
    }
  }
}

// To within half a degree for an angle, and 5% for anything else.
spec fn is_reproduced(asked: Reading, shown: Look) -> Bool {
  any own in shown.readings {
    miss = (own.amount.units - asked.amount.units).abs()
    own.meaning == asked.meaning
      and if asked.meaning is :angle(_) {
        miss * 2 <= 1_000_000
      } else {
        miss * 20 <= asked.amount.units.abs()
      }
  }
}

spec fn is_extra_effect(own: Reading, wanted: Look) -> Bool {
  own.meaning is :effect(_)
    and own.amount != 0
    and every asked in wanted.readings { asked.meaning != own.meaning or asked.amount == 0 }
}
