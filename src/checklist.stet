// The rehearsal checklist, as plain text to print and tick off.
import codec
import printf
import ./look { Look, Reading, percent }
import ./notes { Note, is_promised }
import ./profile { Profile }
import ./range { Amount, Meaning, Number, Primary, distance }
import ./translation { Translation }

pub type Checklist {
  pub readonly is_brief: Bool,

  // For each cue, its items and the lamps that each applies to, all in the order they were added.
  // An item that's left out keeps its place, with no lamp, so that leaving it out moves nothing
  // else.
  cues: Map<Text, Map<Text, Set<Text>>> = Map(),

  // The items of each lamp's latest row, listed or not. Only a brief checklist keeps them.
  latest_items: Map<Text, List<Text>> = Map(),
}

pub fn Checklist.new(is_brief: Bool) -> Checklist {
  claim result.is_brief == is_brief
  claim every cue: Text, lamp: Text, item: Text { not result.lists(cue, lamp, item) }
  claim every lamp: Text, item: Text { not result.remembers(lamp, item) }

  Checklist { is_brief }
}

pub spec fn Checklist.lists(self, cue: Str, lamp: Str, item: Str) -> Bool {
  @cues.get(cue) is some(items) and items.get(item) is some(lamps) and lamps.has(lamp)
}

pub spec fn Checklist.remembers(self, lamp: Str, item: Text) -> Bool {
  @latest_items.get(lamp) is some(items) and items.has(item)
}

// Lists a row's items under its cue and lamp. A brief checklist leaves out those that the lamp's
// previous row had, unless they're promised in every cue.
pub fn Checklist.add_row(edit self, cue: Str, lamp: Str, translation: Translation) {
  claim @is_brief == old @is_brief
  claim items_for(translation) returns _
  claim every c: Text, l: Text, item: Text {
    @lists(c, l, item)
      == ((old self).lists(c, l, item)
        or (c == cue
          and l == lamp
          and items_for(translation).has(item)
          and (not (old self).remembers(lamp, item) or is_promised_item(translation, item))))
  }

  claim every l: Text, item: Text {
    @remembers(l, item)
      == if @is_brief and l == lamp {
        items_for(translation).has(item)
      } else {
        (old self).remembers(l, item)
      }
  }

  items = items_for(translation)
  left_out = match @latest_items.get(lamp) {
    some(previous) => repeats_to_leave_out(translation, previous)
    none => []
  }

  @add(cue, lamp, items, left_out)
  if @is_brief { @latest_items[lamp] = items }
}

fn Checklist.add(edit self, cue: Str, lamp: Str, items: [Text], left_out: [Text]) {
  // It gains the items that aren't left out under this cue and lamp, and nothing else changes.
  claim every c: Text, l: Text, item: Text {
    @lists(c, l, item)
      == ((old self).lists(c, l, item)
        or (c == cue and l == lamp and items.has(item) and not left_out.has(item)))
  }

  for item in items {
    edit lamps = @cues.get_or_insert(cue, Map()).get_or_insert(item, Set())
    if not left_out.has(item) { lamps.add(lamp) }
  }
}

// Words each of a translation's notes.
pub fn items_for(translation: Translation) -> List<Text> {
  claim result.size == translation.notes.size
  claim every i, note in translation.notes {
    result[i] == describe(note, translation.wanted, translation.shown)
  }

  translation.notes.map(note => describe(note, translation.wanted, translation.shown))
}

// The items that a brief checklist leaves out of a row, given all those of its lamp's previous row.
fn repeats_to_leave_out(translation: Translation, previous: [Text]) -> List<Text> {
  claim every item: Text {
    result.has(item) == (previous.has(item) and not is_promised_item(translation, item))
  }

  kept = translation.notes
    .filter(note => note.is_due_in_every_cue(translation.shown))
    .map(note => describe(note, translation.wanted, translation.shown))
  previous.filter(item => not kept.has(item))
}

pub spec fn is_promised_item(translation: Translation, item: Text) -> Bool {
  opaque
  any note in translation.notes {
    is_promised(note, translation.shown)
      and describe(note, translation.wanted, translation.shown) returns _
      and describe(note, translation.wanted, translation.shown) == item
  }
}

pub fn Checklist.cue_count(self) -> Int { @cues.count((_, items) => lists_any(items)) }

fn lists_any(items: Map<Text, Set<Text>>) -> Bool { items.any((_, lamps) => not lamps.is_empty()) }

pub fn Checklist.text(self, original: Profile, substitute: Profile) -> Text {
  // Each line is printed once, in order, and a name from a file can't start a line of its own.
  claim is_printed(@lines(original, substitute), result)

  print_lines(@lines(original, substitute))
}

fn Checklist.lines(self, original: Profile, substitute: Profile) -> List<Text> {
  claim every cue: Text, lamp: Text, item: Text {
    if @lists(cue, lamp, item) {
      is_under(result, "Cue {cue}", item_line(@cues[cue][item], item))
    }
  }

  var lines: List<Text> = ["Rehearsal checklist: {substitute.name} in place of {original.name}"]
  if @is_brief {
    lines.push("Brief: an item may still apply in the cues that follow it.")
  }

  lines += warning_on_cells("original", original)
  lines += warning_on_cells("substitute", substitute)
  for axis in unused_axes(original, substitute) {
    lines += ["", "[ ] The show never sets {axis}, so check where it rests."]
  }

  if @cues.is_empty() { lines += ["", "No cue needed an approximation."] }
  for cue, items in @cues {
    invariant every done, listed in @cues {
      _rest.has(done) or every item, lamps in listed {
        lamps.is_empty() or is_under(lines, "Cue {done}", item_line(lamps, item))
      }
    }

    if lists_any(items) { lines += cue_section(cue, items) }
  }

  lines
}

fn cue_section(cue: Str, items: Map<Text, Set<Text>>) -> List<Text> {
  claim every item, lamps in items {
    lamps.is_empty() or is_under(result, "Cue {cue}", item_line(lamps, item))
  }

  var lines: List<Text> = ["", "Cue {cue}"]
  for item, lamps in items {
    invariant every at in 2..lines.size { lines[at].starts_with("  [ ] ") }

    if not lamps.is_empty() { lines.push(item_line(lamps, item)) }
  }

  lines
}

// Whether the line comes after the heading, with nothing but other items between them.
spec fn is_under(lines: [Text], heading: [u8], line: [u8]) -> Bool {
  any top in 0..lines.size {
    lines[top] == heading and any at in top + 1..lines.size {
      lines[at] == line and every between in top + 1..at { lines[between].starts_with("  [ ] ") }
    }
  }
}

fn item_line(lamps: Set<Text>, item: Str) -> Text {
  claim result.starts_with("  [ ] ") and result.ends_with(item)
  claim every lamp in lamps { result.contains(lamp) }

  "  [ ] {lamps.keys().join(", ")}: {item}"
}

spec fn is_printed(lines: [Text], text: [u8]) -> Bool {
  printed = text.parts('\n')
  (text.is_empty() or text[text.size - 1] == '\n')
    and printed.size == lines.size + 1
    and every i, line in lines { printed[i] == printf.replace_control_chars(line) }
}

fn print_lines(lines: [Text]) -> Text {
  claim is_printed(lines, result)

  var text = ""
  for line in lines {
    safe = printf.replace_control_chars(line)
    proof line_is_added(text, safe)
    text.add(safe)
    text.push('\n')
  }

  text
}

proof fn line_is_added(text: [u8], line: [u8]) {
  require not line.has('\n'), text.is_empty() or text[text.size - 1] == '\n'
  claim (text + line + ['\n']).parts('\n')
    == text.parts('\n')[..text.parts('\n').size - 1] + [line, []]

  // The text's last newline separates its finished lines from the empty one that's being filled.
  if not text.is_empty() { parts_join(text[..text.size - 1], '\n', []) }
}

// A profile can't tell a second dimmer in one beam from a second cell with a beam of its own.
fn warning_on_cells(role: Str, profile: Profile) -> List<Text> {
  var seen = Set<Text>(), repeated = Set<Text>()
  for control in profile.controls {
    for name in Set.of(control.ranges.filter_map(range => part_of_cell(range.meaning))) {
      if seen.has(name) { repeated.add(name) } else { seen.add(name) }
    }
  }

  if repeated.is_empty() { return [] }
  names = repeated.keys().join(", ")
  [
    "",
    "[ ] The {role} has several controls for {names}, which are taken to act on one beam.",
    "    If they're separate cells or heads, the cues are WRONG, and a blackout may be lit.",
  ]
}

fn part_of_cell(meaning: Meaning) -> Text? {
  match meaning {
    :brightness => "brightness"
    :angle(axis) => axis
    :clear | :closed | :primary(_) | :color(_) | :effect(_) | :strobe | :reset => none
  }
}

fn unused_axes(original: Profile, substitute: Profile) -> Set<Text> {
  var axes = Set<Text>()
  for control in substitute.controls {
    for range in control.ranges {
      if range.meaning is :angle(axis) and not original.offers(range.meaning) { axes.add(axis) }
    }
  }

  axes
}

fn describe(note: Note, wanted: Look, shown: Look) -> Text {
  match note {
    :out_of_reach(angle) => "{name(angle)} is OUT OF REACH{instead(angle, shown)}"
    :missed(reading) => "{name(reading)} can't be reproduced{instead(reading, shown)}"
    :unwanted(effect) => "{name(effect)} can't be taken out"
    :reset => "the reset isn't sent, so do it by hand if it's needed"
    :brightness => "brightness {brightness(wanted)} becomes {brightness(shown)}"
    :color => "color {color(wanted)} becomes {color(shown)}"
    :flip => "flipped over, so any pattern is upside down"
  }
}

// If several controls have this meaning, the nearest one is standing in.
fn instead(asked: Reading, shown: Look) -> Text {
  alike = shown.readings.filter(own => own.meaning == asked.meaning)
  match alike.min_by(own => distance(own.amount, asked.amount)) {
    some(reading) => ", and becomes {name(reading)}"
    none => ", and is left out"
  }
}

fn name(reading: Reading) -> Text {
  amount = rounded(reading.amount)
  match reading.meaning {
    :angle(axis) => "{axis} {amount}°"
    :effect(effect) => if reading.amount == 100 {
      "\"{effect}\""
    } else {
      "\"{effect}\" at {amount}"
    }
    :strobe => "strobe at {amount} Hz"
    :reset | :clear | :closed | :brightness | :primary(_) | :color(_) => panic("no note names this")
  }
}

fn brightness(look: Look) -> Text {
  if look.is_dark() { "dark" } else { "{rounded(percent(look.level()))}%" }
}

// Such as "#ffb000 (amber)".
fn color(look: Look) -> Text {
  tint = look.tint().at_full() else panic("a note on color compares two lit beams")
  bytes =
    Primary.all.map(primary => u8((tint.level(primary) * 255.0).round().to_int_clamped(0, 255)))
  var text = "#{codec.hex(bytes)}"
  for reading in look.readings {
    if reading.meaning is :color(filter) { text.add(" ({filter.name})") }
  }

  text
}

fn rounded(amount: Amount) -> Text {
  number = Number(amount).round(3, :half_up) else panic("an amount is far below a Number's limit")
  number.text().without_trailing_zeros()
}
