// Translates a whole show.
import ./blackout { CannotGoDark }
import ./checklist { Checklist, is_promised_item, items_for }
import ./cue_sheet { InvalidSheet, Row, Sheet }
import ./half_turns { Target }
import ./hang_sheet { Hang }
import ./look { UnknownValue, decode }
import ./passages { Aim, plan }
import ./profile { Profile }
import ./translation { Translation, translate }

pub data Show { cues: Sheet, checklist: Checklist }

pub fn translate_show(
  original: Profile,
  substitute: Profile,
  cues: Str,
  hang: Hang? = none,
  is_brief: Bool = false,
) -> Show {
  claim if succeeds {
    result.cues.is_even() and result.checklist.is_brief == is_brief
  }

  claim if succeeds {
    cue_sheet.read(cues, original.channel_count) returns sheet
      and aim_rows(original, substitute, sheet, hang) returns aims
      and is_translation(original, substitute, sheet, aims, result)
  }

  sheet = cue_sheet.read(cues, original.channel_count)
  aims = aim_rows(original, substitute, sheet, hang)
  translate_sheet(original, substitute, sheet, aims, is_brief)
}

pub proof fn brief_changes_no_cue(original: Profile, substitute: Profile, cues: Str, hang: Hang?) {
  claim if translate_show(original, substitute, cues, hang, false) returns full
      and translate_show(original, substitute, cues, hang, true) returns brief {
    brief.cues == full.cues
  }
}

fn aim_rows(original: Profile, substitute: Profile, sheet: Sheet, hang: Hang?) -> List<Aim> {
  proved require sheet.channel_count == original.channel_count and sheet.is_even()
  claim if succeeds { result.size == sheet.rows.size }
  claim if hang is none {
    succeeds and every aim in result { aim == Aim {} }
  }

  claim if hang is some(hung) {
    if targets_of(original, sheet, hung) returns targets {
      succeeds and result == plan(substitute, targets)
    } else {
      fails
    }
  }

  hung = hang else return List.filled(sheet.rows.size, Aim {})
  plan(substitute, targets_of(original, sheet, hung))
}

fn targets_of(original: Profile, sheet: Sheet, hang: Hang) -> List<Target> {
  proved require sheet.channel_count == original.channel_count and sheet.is_even()
  claim if succeeds {
    result.size == sheet.rows.size and every i, row in sheet.rows {
      decode(original, row.frame) returns look
        and hang.mounts.get(row.lamp) is some(mount)
        and result[i] == Target.of(row.lamp, mount, look)
    }
  }

  claim if fails {
    any row in sheet.rows {
      not hang.mounts.has(row.lamp) or not (decode(original, row.frame) returns _)
    }
  }

  sheet.rows.map(row => {
    look = decode(original, row.frame) catch unknown { fail refusal(row, no_range_for(unknown)) }
    Target.of(row.lamp, hang.mount_of(row.lamp), look)
  })
}

// There's one new row for each old one, in order, and only its channels have changed. The checklist
// has just the items that are due, each under its own row's cue and lamp.
spec fn is_translation(
  original: Profile,
  substitute: Profile,
  sheet: Sheet,
  aims: [Aim],
  show: Show,
) -> Bool {
  show.cues.label_headings == sheet.label_headings
    and show.cues.channel_count == substitute.channel_count
    and show.cues.rows.size == sheet.rows.size
    and aims.size == sheet.rows.size
    and (every i, row in sheet.rows {
      becomes(original, substitute, row, aims[i], show.cues.rows[i])
    })
    and lists_what_is_due(original, substitute, sheet.rows, aims, sheet.rows.size, show.checklist)
}

// The row translates into the new one, and its notes can be worded.
spec fn becomes(original: Profile, substitute: Profile, row: Row, aim: Aim, new_row: Row) -> Bool {
  row.frame.size == original.channel_count
    and translate(original, substitute, row.frame, aim) returns translation
    and new_row == Row { ..row, frame: translation.frame }
    and items_for(translation) returns _
}

spec fn lists_what_is_due(
  original: Profile,
  substitute: Profile,
  rows: [Row],
  aims: [Aim],
  end: Int,
  checklist: Checklist,
) -> Bool {
  require end <= rows.size and aims.size == rows.size

  every cue: Text, lamp: Text, item: Text {
    checklist.lists(cue, lamp, item) == any i in 0..end {
      rows[i].cue == cue
        and rows[i].lamp == lamp
        and is_due(original, substitute, rows, aims, i, item, checklist.is_brief)
    }
  }
}

// Each of a row's items is due, except that a brief checklist has no repeat but a promised one.
spec fn is_due(
  original: Profile,
  substitute: Profile,
  rows: [Row],
  aims: [Aim],
  at: Int,
  item: Text,
  is_brief: Bool,
) -> Bool {
  require 0 <= at < rows.size and aims.size == rows.size

  has_item(original, substitute, rows[at], aims[at], item)
    and (not is_brief
      or not had_item_last(original, substitute, rows, aims, at, rows[at].lamp, item)
      or (translate(original, substitute, rows[at].frame, aims[at]) returns translation
        and is_promised_item(translation, item)))
}

// Whether one of the row's notes is worded as this item.
spec fn has_item(original: Profile, substitute: Profile, row: Row, aim: Aim, item: Text) -> Bool {
  row.frame.size == original.channel_count
    and translate(original, substitute, row.frame, aim) returns translation
    and items_for(translation) returns _
    and items_for(translation).has(item)
}

// Whether the lamp's last row before the end has the item, listed or not.
spec fn had_item_last(
  original: Profile,
  substitute: Profile,
  rows: [Row],
  aims: [Aim],
  end: Int,
  lamp: Text,
  item: Text,
) -> Bool {
  require end <= rows.size and aims.size == rows.size

  any at in 0..end {
    is_last_row_of(lamp, rows, at, end) and has_item(original, substitute, rows[at], aims[at], item)
  }
}

// Whether it's the lamp's last row before the end.
spec fn is_last_row_of(lamp: Text, rows: [Row], at: Int, end: Int) -> Bool {
  0 <= at < end <= rows.size
    and rows[at].lamp == lamp
    and every later in at + 1..end { rows[later].lamp != lamp }
}

// One row that can't be translated refuses the show, so that no cue goes missing unnoticed.
fn translate_sheet(
  original: Profile,
  substitute: Profile,
  sheet: Sheet,
  aims: [Aim],
  is_brief: Bool,
) -> Show {
  proved require sheet.channel_count == original.channel_count and sheet.is_even()
  proved require aims.size == sheet.rows.size
  claim if succeeds {
    result.cues.is_even() and result.checklist.is_brief == is_brief
  }

  claim if succeeds { is_translation(original, substitute, sheet, aims, result) }
  claim if fails {
    any i, row in sheet.rows {
      not (translate(original, substitute, row.frame, aims[i]) returns _)
    }
  }

  var rows = List<Row>(), checklist = Checklist.new(is_brief)
  for at, row in sheet.rows {
    invariant rows.size == at and every i, new_row in rows {
      becomes(original, substitute, sheet.rows[i], aims[i], new_row)
    }

    invariant checklist.is_brief == is_brief
    invariant lists_what_is_due(original, substitute, sheet.rows, aims, at, checklist)
    invariant every lamp: Text, item: Text {
      checklist.remembers(lamp, item)
        == (is_brief and had_item_last(original, substitute, sheet.rows, aims, at, lamp, item))
    }

    translation = translate_row(original, substitute, row, aims[at])
    spec before = checklist
    checklist.add_row(row.cue, row.lamp, translation)
    prove every item: Text {
      is_due(original, substitute, sheet.rows, aims, at, item, is_brief)
        == (items_for(translation).has(item)
          and (not before.remembers(row.lamp, item) or is_promised_item(translation, item)))
    }

    rows.push(Row { ..row, frame: translation.frame })
  }

  translated = Sheet {
    label_headings: sheet.label_headings,
    channel_count: substitute.channel_count,
    rows,
  }

  Show { cues: translated, checklist }
}

// Like `translate`, but a failure names the row.
fn translate_row(original: Profile, substitute: Profile, row: Row, aim: Aim) -> Translation {
  proved require row.frame.size == original.channel_count
  claim if translate(original, substitute, row.frame, aim) returns translation {
    succeeds and identical(result, translation)
  } else {
    fails
  }

  translate(original, substitute, row.frame, aim) catch e {
    problem = match e {
      UnknownValue(unknown) => no_range_for(unknown)
      CannotGoDark(_) => "it's dark, and the substitute has no way to go dark"
    }

    fail refusal(row, problem)
  }
}

fn no_range_for(unknown: UnknownValue) -> Text {
  "the original's profile has no range for {unknown.value} on \"{unknown.control}\""
}

fn refusal(row: Row, problem: Str) -> InvalidSheet {
  InvalidSheet { reason: "line {row.line}: cue {row.cue}, lamp {row.lamp}: {problem}" }
}
