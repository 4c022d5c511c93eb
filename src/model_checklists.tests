// Reads a checklist back from its text, and judges it by a plain model of what's due. Like
// model_lamps.tests, it uses none of the program's types or code.
import ./model_lamps { Act, Lamp, Stage, is_alike, slack }

// One lamp's share of a line on the checklist.
pub data Item { cue: Text, lamp: Text, text: Text }

pub fn items_in(checklist: Str) -> List<Item> {
  var items = List<Item>(), cue = ""
  for line in checklist.lines() {
    if line.strip_prefix("Cue ") is some(name) { cue = name }
    if line.strip_prefix("  [ ] ") is some(rest) and rest.cut_text(": ") is (names, some(text)) {
      for lamp in names.split_text(", ") { items.push(Item { cue, lamp, text }) }
    }
  }

  items
}

// An item that's due if `excess` is above 0. It begins with `prefix`, then any amount, and then
// `suffix`. Within the slack of 0, it may be there or not.
pub data Due { prefix: Text, amount: F64? = none, suffix: Text = "", excess: F64 = 1.0 }

fn Due.matches(self, text: Str) -> Bool {
  rest = text.strip_prefix(@prefix) else return false
  amount = @amount else return rest.starts_with(@suffix)
  (number, some(_)) = rest.cut_text(@suffix) else return false
  number.to_float() is some(printed) and (printed - amount).abs() <= 0.0005 + slack
}

// An effect at 100 is named without its amount.
fn due_for(act: Act, verdict: Str, excess: F64) -> Due {
  due = Due { prefix: "", amount: act.amount, suffix: " {verdict}", excess }
  match act.tag {
    "angle" => Due { ..due, prefix: "{act.name} ", suffix: "° {verdict}" }
    "strobe" => Due { ..due, prefix: "strobe at ", suffix: " Hz {verdict}" }
    _ if act.amount == 100.0 => Due { ..due, prefix: "\"{act.name}\"", amount: none }
    else => Due { ..due, prefix: "\"{act.name}\" at " }
  }
}

fn reaches(lamp: Lamp, angle: Act) -> Bool {
  lamp.spans().any(span => {
    (start, end) = span.ends()
    span.tag == "angle"
      and span.name.lower_ascii() == angle.name
      and min(start, end) <= angle.amount <= max(start, end)
  })
}

// What README.md and NOTES.md say goes on the checklist for one row.
pub fn due_items(substitute: Lamp, before: Stage, after: Stage) -> List<Due> {
  var due = List<Due>()
  is_lit = before.level() > 0.0
  for asked in before.acts {
    if asked.tag == "reset" {
      due.push(Due { prefix: "the reset isn't sent" })
    } else if asked.tag == "angle" and not reaches(substitute, asked) {
      due.push(due_for(asked, "is OUT OF REACH", 1.0))
    } else if is_lit {
      misses =
        after.acts.filter(own => is_alike(own, asked)).map(own => (own.amount - asked.amount).abs())
      miss = misses.min_by(each_miss => each_miss) else F64.infinity()
      allowed = if asked.tag == "angle" { 0.5 } else { asked.amount * 0.05 }
      due.push(due_for(asked, "can't be reproduced", miss - allowed))
    }
  }

  if not is_lit { return due }
  for own in after.acts {
    if own.tag == "effect" and not before.acts.any(asked => is_alike(own, asked)) {
      due.push(due_for(own, "can't be taken out", 1.0))
    }
  }

  excess = if after.level() == 0.0 { 1.0 } else { (after.level() - before.level()).abs() - 0.01 }
  due.push(Due { prefix: "brightness ", excess })
  if after.peak() == 0.0 { return due }
  shift =
    [0, 1, 2].sum(i => (after.color[i] / after.peak() - before.color[i] / before.peak()).powi(2))
  due + [Due { prefix: "color ", excess: shift.sqrt() - 0.05 }]
}

// This row's items on the checklist are just the ones that are due.
pub fn check_items(items: [Item], cue: Str, lamp: Str, due: [Due]) {
  listed = items.filter(item => item.cue == cue and item.lamp == lamp).map(item => item.text)
  for item in due {
    if item.excess > slack { expect listed.any(text => item.matches(text)) }
  }

  for text in listed {
    expect due.any(item => item.excess >= -slack and item.matches(text))
  }
}
