// The rehearsal checklist, as plain text to print and tick off.
import codec
import printf
import ./look { Look, Reading, percent }
import ./notes { Note }
import ./profile { Profile }
import ./range { Amount, Meaning, Number, Primary }
import ./translation { Translation }

// For each cue, its items and the lamps that each applies to, all in the order they were added.
pub type Checklist { cues: Map<Text, Map<Text, Set<Text>>> = Map() }

pub fn Checklist.new() -> Checklist {
  claim every cue: Text, lamp: Text, item: Text { not result.lists(cue, lamp, item) }

  Checklist {}
}

pub spec fn Checklist.lists(self, cue: Str, lamp: Str, item: Str) -> Bool {
  @cues.get(cue) is some(items) and items.get(item) is some(lamps) and lamps.has(lamp)
}

pub fn Checklist.add(edit self, cue: Str, lamp: Str, items: [Text]) {
  // It gains these items under this cue and lamp, and nothing else changes.
  claim every c: Text, l: Text, item: Text {
    @lists(c, l, item)
      == ((old self).lists(c, l, item) or (c == cue and l == lamp and items.has(item)))
  }

  for item in items {
    @cues.get_or_insert(cue, Map()).get_or_insert(item, Set()).add(lamp)
  }
}

// Words each of a translation's notes.
pub fn items_for(translation: Translation) -> List<Text> {
  claim result.size == translation.notes.size
  claim every i, note in translation.notes {
    result[i] == describe(note, translation.wanted, translation.shown)
  }

  translation.notes.map(note => describe(note, translation.wanted, translation.shown))
}

pub fn Checklist.cue_count(self) -> Int { @cues.size }

pub fn Checklist.text(self, original: Profile, substitute: Profile) -> Text {
  var lines: List<Text> = ["Rehearsal checklist: {substitute.name} in place of {original.name}"]
  for axis in unused_axes(original, substitute) {
    lines += ["", "[ ] The show never sets {axis}, so check where it rests."]
  }

  if @cues.is_empty() { lines += ["", "No cue needed an approximation."] }
  for cue, items in @cues {
    lines += ["", "Cue {cue}"]
    for item, lamps in items { lines.push("  [ ] {lamps.keys().join(", ")}: {item}") }
  }

  // A name from a file can't start a line of its own.
  lines.map(line => printf.replace_control_chars(line) + "\n").join("")
}

fn unused_axes(original: Profile, substitute: Profile) -> Set<Text> {
  var axes = Set<Text>()
  for control in substitute.controls {
    for range in control.ranges {
      if range.meaning is :angle(axis) and not original.offers(range.meaning) { axes.add(axis) }
    }
  }

  axes
}

fn describe(note: Note, wanted: Look, shown: Look) -> Text {
  match note {
    :out_of_reach(angle) => "{name(angle)} is OUT OF REACH{instead(angle.meaning, shown)}"
    :missed(reading) if reading.meaning is :reset =>
      "the reset isn't sent, so do it by hand if it's needed"
    :missed(reading) => "{name(reading)} can't be reproduced{instead(reading.meaning, shown)}"
    :unwanted(effect) => "{name(effect)} can't be taken out"
    :brightness => "brightness {brightness(wanted)} becomes {brightness(shown)}"
    :color => "color {color(wanted)} becomes {color(shown)}"
  }
}

fn instead(meaning: Meaning, shown: Look) -> Text {
  match shown.readings.first_where(reading => reading.meaning == meaning) {
    some(reading) => ", and becomes {name(reading)}"
    none => ", and is left out"
  }
}

fn name(reading: Reading) -> Text {
  amount = rounded(reading.amount)
  match reading.meaning {
    :angle(axis) => "{axis} {amount}°"
    :effect(effect) => if reading.amount == 100 {
      "\"{effect}\""
    } else {
      "\"{effect}\" at {amount}"
    }
    :strobe => "strobe at {amount} Hz"
    :reset | :clear | :closed | :brightness | :primary(_) | :color(_) => panic("no note names this")
  }
}

fn brightness(look: Look) -> Text {
  if look.is_dark() { "dark" } else { "{rounded(percent(look.level()))}%" }
}

// Such as "#ffb000 (amber)".
fn color(look: Look) -> Text {
  tint = look.tint().at_full() else panic("a note on color compares two lit beams")
  bytes =
    Primary.all.map(primary => u8((tint.level(primary) * 255.0).round().to_int_clamped(0, 255)))
  var text = "#{codec.hex(bytes)}"
  for reading in look.readings {
    if reading.meaning is :color(filter) { text.add(" ({filter.name})") }
  }

  text
}

fn rounded(amount: Amount) -> Text {
  number = Number(amount).round(3, :half_up) else panic("an amount is far below a Number's limit")
  number.text().without_trailing_zeros()
}
