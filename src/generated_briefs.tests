// Compares a random show's brief checklist with its full one.
import random { Rng }
import ./hang_sheet { Hang }
import ./model_checklists { Item, items_in }
import ./model_hangs { hang_file, random_mover, random_rig }
import ./model_lamps { Lamp, random_lamp }
import ./random_shows { Row, lamp_names, random_rows, relight, sheet_of }

// Each lamp often holds its values from one of its rows to the next.
fn held_rows(edit rng: Rng, lamp: Lamp) -> List<Row> {
  var rows = random_rows(edit rng, lamp)
  for at in 0..rows.size {
    previous = rows[..at].find_last_where(row => row.lamp == rows[at].lamp) else continue
    if rng.below(3) > 0 { rows[at].frame = rows[previous].frame }
  }

  rows
}

// Rules 4, 5 and 8 in NOTES.md, by an item's words.
fn is_promised(text: Str) -> Bool {
  text.contains("OUT OF REACH")
    or text.contains("can't be reproduced")
    or text.ends_with("becomes dark")
}

fn is_repeat(item: Item, rows: [Row], full: [Item]) -> Bool {
  cues = rows.filter(row => row.lamp == item.lamp).map(row => row.cue)
  at = cues.find(item.cue) else panic("an item has no row")
  at > 0 and full.has(Item { ..item, cue: cues[at - 1] })
}

test "a brief checklist is the full one, less the repeats that no rule promises" (seed: u64) {
  var rng = random.new(seed)
  from = if rng.below(2) == 0 { random_lamp(edit rng) } else { random_mover(edit rng) }
  to = random_mover(edit rng)
  rows = held_rows(edit rng, from)
  sheet = sheet_of(edit rng, from, rows)
  rigs = Map.of(lamp_names, name => (copy name, random_rig(edit rng)))
  hang: Hang? = if rng.below(2) == 0 { none } else { hang_sheet.read(hang_file(rigs)) }
  (full, brief) = (relight(from, to, sheet, hang), relight(from, to, sheet, hang, is_brief: true))
  expect brief.cues == full.cues

  items = items_in(full.checklist)
  left = items.filter(item => is_promised(item.text) or not is_repeat(item, rows, items))
  (top, _) = full.checklist.cut_text("\nCue ")
  (title, some(notices)) = top.cut('\n') else panic("the checklist has no title")
  var expected = "{title}\nBrief: an item may still apply in the cues that follow it.\n{notices}"
  for cue, section in left.group_by(item => item.cue) {
    expected.add("\nCue {cue}\n")
    for text, line in section.group_by(item => item.text) {
      expected.add("  [ ] {line.map(item => item.lamp).join(", ")}: {text}\n")
    }
  }

  expect brief.checklist == expected
}
