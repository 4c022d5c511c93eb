// Translates a whole show.
import ./blackout { CannotGoDark }
import ./checklist { Checklist, is_promised_item, items_for, repeats_to_leave_out }
import ./cue_sheet { InvalidSheet, Row, Sheet }
import ./half_turns { Target }
import ./hang_sheet { Hang }
import ./look { UnknownValue, decode }
import ./passages { Aim, plan }
import ./profile { Profile }
import ./translation { translate }

pub data Show { cues: Sheet, checklist: Checklist }

pub fn translate_show(
  original: Profile,
  substitute: Profile,
  cues: Str,
  hang: Hang? = none,
  is_brief: Bool = false,
) -> Show {
  claim if succeeds {
    result.cues.is_even() and result.checklist.is_brief == is_brief
  }

  claim if succeeds {
    cue_sheet.read(cues, original.channel_count) returns sheet
      and aim_rows(original, substitute, sheet, hang) returns aims
      and is_translation(original, substitute, sheet, aims, result)
  }

  sheet = cue_sheet.read(cues, original.channel_count)
  aims = aim_rows(original, substitute, sheet, hang)
  translate_sheet(original, substitute, sheet, aims, is_brief)
}

pub proof fn brief_changes_no_cue(original: Profile, substitute: Profile, cues: Str, hang: Hang?) {
  claim if translate_show(original, substitute, cues, hang, false) returns full
      and translate_show(original, substitute, cues, hang, true) returns brief {
    brief.cues == full.cues
  }
}

fn aim_rows(original: Profile, substitute: Profile, sheet: Sheet, hang: Hang?) -> List<Aim> {
  proved require sheet.channel_count == original.channel_count and sheet.is_even()
  claim if succeeds { result.size == sheet.rows.size }
  claim if hang is none {
    succeeds and every aim in result { aim == Aim {} }
  }

  claim if hang is some(hung) {
    if targets_of(original, sheet, hung) returns targets {
      succeeds and result == plan(substitute, targets)
    } else {
      fails
    }
  }

  hung = hang else return List.filled(sheet.rows.size, Aim {})
  plan(substitute, targets_of(original, sheet, hung))
}

fn targets_of(original: Profile, sheet: Sheet, hang: Hang) -> List<Target> {
  proved require sheet.channel_count == original.channel_count and sheet.is_even()
  claim if succeeds {
    result.size == sheet.rows.size and every i, row in sheet.rows {
      decode(original, row.frame) returns look
        and hang.mounts.get(row.lamp) is some(mount)
        and result[i] == Target.of(row.lamp, mount, look)
    }
  }

  claim if fails {
    any row in sheet.rows {
      not hang.mounts.has(row.lamp) or not (decode(original, row.frame) returns _)
    }
  }

  sheet.rows.map(row => {
    look = decode(original, row.frame) catch unknown { fail refusal(row, no_range_for(unknown)) }
    Target.of(row.lamp, hang.mount_of(row.lamp), look)
  })
}

// There's one new row for each old one, in order, and only its channels have changed. Each of a
// row's notes is on the checklist, under that row's cue and lamp.
// A brief checklist may lack a repeat, unless it's one that's promised under every cue.
spec fn is_translation(
  original: Profile,
  substitute: Profile,
  sheet: Sheet,
  aims: [Aim],
  show: Show,
) -> Bool {
  show.cues.label_headings == sheet.label_headings
    and show.cues.channel_count == substitute.channel_count
    and show.cues.rows.size == sheet.rows.size
    and aims.size == sheet.rows.size
    and every i, row in sheet.rows {
      row.frame.size == original.channel_count
        and translate(original, substitute, row.frame, aims[i]) returns translation
        and show.cues.rows[i] == Row { ..row, frame: translation.frame }
        and items_for(translation) returns _
        and every item in items_for(translation) {
          show.checklist.lists(row.cue, row.lamp, item)
            or (show.checklist.is_brief
              and is_repeat(original, substitute, sheet.rows, aims, i, item)
              and not is_promised_item(translation, item))
        }
    }
}

// Whether the previous row of this row's lamp has the item, listed or not.
spec fn is_repeat(
  original: Profile,
  substitute: Profile,
  rows: [Row],
  aims: [Aim],
  at: Int,
  item: Text,
) -> Bool {
  require 0 <= at < rows.size and aims.size == rows.size

  any before in 0..at {
    is_last_row_of(rows[at].lamp, rows, before, at)
      and rows[before].frame.size == original.channel_count
      and translate(original, substitute, rows[before].frame, aims[before]) returns translation
      and items_for(translation) returns _
      and items_for(translation).has(item)
  }
}

// Whether it's the lamp's last row before the end.
spec fn is_last_row_of(lamp: Text, rows: [Row], at: Int, end: Int) -> Bool {
  0 <= at < end <= rows.size
    and rows[at].lamp == lamp
    and every later in at + 1..end { rows[later].lamp != lamp }
}

// One row that can't be translated refuses the show, so that no cue goes missing unnoticed.
fn translate_sheet(
  original: Profile,
  substitute: Profile,
  sheet: Sheet,
  aims: [Aim],
  is_brief: Bool,
) -> Show {
  proved require sheet.channel_count == original.channel_count and sheet.is_even()
  proved require aims.size == sheet.rows.size
  claim if succeeds {
    result.cues.is_even() and result.checklist.is_brief == is_brief
  }

  claim if succeeds { is_translation(original, substitute, sheet, aims, result) }
  claim if fails {
    any i, row in sheet.rows {
      not (translate(original, substitute, row.frame, aims[i]) returns _)
    }
  }

  // Nothing is listed under a cue or a lamp that it doesn't belong to, and a brief checklist lists
  // no repeat but a promised one.
  claim if succeeds {
    every cue: Text, lamp: Text, item: Text {
      if result.checklist.lists(cue, lamp, item) {
        any i, row in sheet.rows {
          row.cue == cue
            and row.lamp == lamp
            and translate(original, substitute, row.frame, aims[i]) returns translation
            and items_for(translation) returns _
            and items_for(translation).has(item)
            and (not is_brief
              or not is_repeat(original, substitute, sheet.rows, aims, i, item)
              or is_promised_item(translation, item))
        }
      }
    }
  }

  var rows = List<Row>(), checklist = Checklist.new(is_brief)
  var latest_items = Map<Text, List<Text>>()  // by lamp, and only for a brief checklist
  spec var listed = List<List<Text>>(), omitted = List<List<Text>>()
  for at, row in sheet.rows {
    invariant listed.size == at and every i, items in listed {
      translate(original, substitute, sheet.rows[i].frame, aims[i]) returns done
        and items_for(done) returns _
        and items == items_for(done)
    }

    invariant omitted.size == at and every i, left_out in omitted {
      translate(original, substitute, sheet.rows[i].frame, aims[i]) returns done
        and every item: Text {
          left_out.has(item)
            == (is_brief
              and is_repeat(original, substitute, sheet.rows, aims, i, item)
              and not is_promised_item(done, item))
        }
    }

    invariant every i, items in listed {
      every item in items {
        omitted[i].has(item) or checklist.lists(sheet.rows[i].cue, sheet.rows[i].lamp, item)
      }
    }

    invariant every cue: Text, lamp: Text, item: Text {
      if checklist.lists(cue, lamp, item) {
        any i in 0..at {
          sheet.rows[i].cue == cue
            and sheet.rows[i].lamp == lamp
            and listed[i].has(item)
            and not omitted[i].has(item)
        }
      }
    }

    invariant checklist.is_brief == is_brief and (is_brief or latest_items.is_empty())
    invariant not is_brief or every i in 0..at { latest_items.has(sheet.rows[i].lamp) }
    invariant every lamp, items in latest_items {
      any last in 0..at {
        is_last_row_of(lamp, sheet.rows, last, at) and items == listed[last]
      }
    }

    translation = translate(original, substitute, row.frame, aims[at]) catch e {
      problem = match e {
        UnknownValue(unknown) => no_range_for(unknown)
        CannotGoDark(_) => "it's dark, and the substitute has no way to go dark"
      }

      fail refusal(row, problem)
    }

    items = items_for(translation)
    left_out = match latest_items.get(row.lamp) {
      some(previous) => repeats_to_leave_out(translation, previous)
      none => []
    }

    checklist.add(row.cue, row.lamp, items, left_out)
    spec listed += [items]
    spec omitted += [left_out]
    if is_brief { latest_items[row.lamp] = items }
    rows.push(Row { ..row, frame: translation.frame })
  }

  translated = Sheet {
    label_headings: sheet.label_headings,
    channel_count: substitute.channel_count,
    rows,
  }

  Show { cues: translated, checklist }
}

fn no_range_for(unknown: UnknownValue) -> Text {
  "the original's profile has no range for {unknown.value} on \"{unknown.control}\""
}

fn refusal(row: Row, problem: Str) -> InvalidSheet {
  InvalidSheet { reason: "line {row.line}: cue {row.cue}, lamp {row.lamp}: {problem}" }
}
