// Translates one lamp's part in one cue.
import ./blackout {
  follows_shutter, has_blackout, has_each_dimmer_out, has_emitters_out, has_flags_backed,
  is_backed_by_dimmer,
}
import ./encode { encode, has_only_asked_hazards, is_aimed }
import ./look { Look, asks_for, decode, shows }
import ./mount { is_posed }
import ./notes { Note, compare, is_accounted_for, is_beam_accounted_for, is_warranted }
import ./passages { Aim }
import ./profile { Profile }

pub data Translation { wanted: Look, frame: List<u8>, shown: Look, notes: List<Note> }

pub fn translate(
  original: Profile,
  substitute: Profile,
  frame: [u8],
  aim: Aim = Aim {},
) -> Translation {
  require frame.size == original.channel_count

  // The two looks are what the old and the new bytes really do, so the rules are about those bytes.
  claim if succeeds {
    decode(original, frame) returns asked
      and asks_for(original, frame, asked)
      and is_posed(asked, aim.pose, result.wanted)
      and result.wanted.is_dark() == asked.is_dark()
  }

  claim if succeeds { shows(substitute, result.frame, result.shown) }
  claim if succeeds and result.wanted.is_dark() { result.shown.is_dark() }
  claim if succeeds and resets_dimmer_or_shutter(original, frame) { result.shown.is_dark() }
  claim if succeeds and result.wanted.is_dark() { has_each_dimmer_out(substitute, result.shown) }
  claim if succeeds and result.wanted.is_dark() { has_flags_backed(substitute, result.shown) }
  claim if succeeds { is_backed_by_dimmer(substitute, result.wanted, result.shown) }
  claim if succeeds { follows_shutter(substitute, result.wanted, result.shown) }
  claim if succeeds { has_emitters_out(substitute, result.wanted, result.shown) }
  claim if succeeds { has_only_asked_hazards(result.shown, result.wanted) }
  claim if succeeds { is_aimed(substitute, result.wanted, result.shown) }
  claim if succeeds {
    every reading in result.wanted.readings {
      is_accounted_for(reading, substitute, result.wanted, result.shown, result.notes)
    }
  }

  claim if succeeds {
    is_beam_accounted_for(result.wanted, result.shown, result.notes)
  }

  claim if succeeds {
    result.notes.count(note => note is :flip) == Int(aim.reveals_flip)
  }

  claim if succeeds {
    every note in result.notes {
      is_warranted(note, substitute, result.wanted, result.shown, aim.reveals_flip)
    }
  }

  claim if has_blackout(substitute) { fails == not is_described(original, frame) }

  wanted = aim.pose.apply(decode(original, frame))
  encoded = encode(substitute, wanted)
  notes = compare(substitute, wanted, encoded.look, aim.reveals_flip)
  Translation { wanted, frame: encoded.frame, shown: encoded.look, notes }
}

spec fn resets_dimmer_or_shutter(profile: Profile, frame: [u8]) -> Bool {
  any control in profile.controls {
    any range in control.ranges { range.meaning is :brightness | :closed }
      and any range in control.ranges {
        range.meaning is :reset and range.has(control.value_in(frame))
      }
  }
}

spec fn is_described(profile: Profile, frame: [u8]) -> Bool {
  every control in profile.controls {
    any range in control.ranges { range.has(control.value_in(frame)) }
  }
}
