// Blacks out random substitutes, and judges how they go dark with the model in model_lamps.tests.
import random { Rng }
import ./cue_sheet
import ./lamps { lamp }
import ./model_lamps {
  Knob, Lamp, Span, Stage, has_blackout, lamp_of, pick, primaries, primary_knobs, random_knob,
  random_lamp, random_span, reaches_zero,
}
import ./profile { Profile }
import ./profile_xml
import ./random_shows { random_rows, relight, rows_in, sheet_of }
import ./translation { translate }

// The original's values. Each is a percentage, but for the shutter, which is closed at 0.
data Cue { dimmer: u8 = 100, shutter: u8 = 1, color: u8 = 100, white: u8 = 0, amber: u8 = 0 }

const emitters: List<Text> = ["white", "amber"]

fn original() -> Profile {
  tags = primaries + emitters.map(name => "effect name='{name}'") + ["brightness"]
  levels = tags.map(tag => "<{tag} from='0' to='100' start='0' end='100'/>")
  lamp(levels + ["<closed from='0' to='0'/><open from='1' to='1'/>"])
}

fn frame_for(substitute: Lamp, cue: Cue) -> List<u8> {
  frame = [cue.color, cue.color, cue.color, cue.white, cue.amber, cue.dimmer, cue.shutter]
  translate(original(), profile_xml.read(substitute.xml()), frame).frame
}

fn blackouts_of(lit: Cue) -> List<Cue> {
  [Cue { ..lit, dimmer: 0 }, Cue { ..lit, shutter: 0 }, Cue { ..lit, color: 0 }]
}

// A control with this span, and up to two more of the other kinds.
fn knob_with(edit rng: Rng, span: Span, others: [Text]) -> Knob {
  var spans: List<Span> = [span]
  for _ in 0..rng.below(3) {
    tag = pick(edit rng, others)
    spans.push(random_span(edit rng, tag))
  }

  random_knob(edit rng, spans)
}

fn shutter_of(substitute: Lamp) -> Knob? {
  closing = substitute.knobs.filter(knob => knob.has("closed")).sorted_by(knob => knob.coarse)
  jobs = primaries + ["brightness", "angle", "color", "effect"]
  plain = closing.filter(knob => not jobs.any(job => knob.has(job)))
  candidates = plain + closing.filter(knob => knob.has("brightness")) + closing
  candidates.first()
}

fn is_closed(knob: Knob, frame: [u8]) -> Bool {
  knob.setting(frame) is some((span, _)) and span.tag == "closed"
}

fn closing_knob(edit rng: Rng, job: Span) -> Knob {
  random_knob(edit rng, [job, Span { tag: "open" }, Span { tag: "closed" }])
}

test "a blackout by shutter closes the shutter, and moves nothing else" (seed: u64) {
  var rng = random.new(seed)
  var jobs: List<Text> = ["idle", "strobe", "reset", "brightness", "angle", "color", "effect"]
  rng.shuffle(edit jobs)
  jobs.truncate(1 + rng.below(4))
  if rng.below(3) == 0 { jobs.extend(primaries) }
  spans = jobs.map(job => random_span(edit rng, job))
  knobs = spans.map(span => closing_knob(edit rng, span))
  to = lamp_of(edit rng, knobs)

  lit = Cue { dimmer: u8(1 + rng.below(100)) }
  (kept, frame) = (frame_for(to, lit), frame_for(to, Cue { ..lit, shutter: 0 }))
  for knob in to.knobs {
    if shutter_of(to) == knob {
      expect is_closed(knob, frame)
    } else {
      expect knob.setting(frame) == knob.setting(kept)
    }
  }

  // Whatever made the cue dark, no other control closes in the shutter's place.
  for cue in blackouts_of(lit) {
    dark = frame_for(to, cue)
    expect to.knobs.all(knob => shutter_of(to) == knob or not is_closed(knob, dark))
  }
}

// Which of the substitute's dimmers have to stop the light themselves.
fn dimmers_due_out(substitute: Lamp, before: Stage) -> List<Knob> {
  dimmers = substitute.knobs.filter(knob => knob.has("brightness"))
  if dimmers.size > 1 and before.level() == 0.0 {
    dimmers.filter(knob => knob.has("closed") or knob.spans.any(reaches_zero))
  } else if before.dimmer == 0.0 {
    dimmers.filter(knob => knob.spans.any(reaches_zero))
  } else if before.peak() == 0.0 {
    dimmers.filter(knob => knob.spans.any(reaches_zero) and not is_switch(knob))
  } else {
    []
  }
}

fn is_switch(knob: Knob) -> Bool {
  knob.spans.filter(span => span.tag == "brightness").all(span => {
    middle = (span.first + span.last) / 2
    [span.first, middle, span.last].all(value => [0.0, 100.0].has(span.amount_at(value)))
  })
}

fn is_out(knob: Knob, frame: [u8]) -> Bool {
  knob.setting(frame) is some((span, amount))
    and (span.tag == "closed" or (span.tag == "brightness" and amount == 0.0))
}

test "a random show's dark cues take out each dimmer that's due out" (seed: u64) {
  var rng = random.new(seed)
  (from, to) = (random_lamp(edit rng), random_lamp(edit rng))
  rows = random_rows(edit rng, from)
  files = relight(from, to, sheet_of(edit rng, from, rows)) catch cue_sheet.InvalidSheet(_) {
    expect not has_blackout(to)
    return
  }

  new_rows = rows_in(files.cues, to)
  for i, row in rows {
    for knob in dimmers_due_out(to, from.stage_of(row.frame)) {
      expect is_out(knob, new_rows[i].frame)
    }
  }
}

test "behind flags, a blackout by color takes out a dimmer that fades to 0 or closes, and no other" (
  seed: u64,
) {
  var rng = random.new(seed)
  tags = ["brightness", pick(edit rng, ["brightness", "open", "closed", "reset"])]
  dimmer = random_knob(edit rng, tags.map(tag => random_span(edit rng, tag)))
  flags = primary_knobs(100.0, 0.0)
  (from, to) = (lamp_of(edit rng, flags), lamp_of(edit rng, flags + [dimmer]))
  sheet = "cue,lamp,remark,1,2,3\nwhite,a,,0,0,0\nblack,a,,255,255,255"
  [white, black] = rows_in(relight(from, to, sheet).cues, to) else panic("there are two rows")

  for knob in to.knobs {
    (span, amount) = knob.setting(black.frame) else panic("the value is in a gap")
    if knob.spans.any(reaches_zero) and not is_switch(knob) {
      expect span.tag == "brightness" and amount == 0.0
    } else if knob.has("closed") and not is_out(knob, white.frame) {
      expect span.tag == "closed"
    } else if knob.has("brightness") {
      expect knob.setting(black.frame) == knob.setting(white.frame)
    } else {
      expect amount == 0.0
    }
  }
}

// The same lamp, with each primary running from 0% up to 100%.
fn with_emitters(take substitute: Lamp) -> Lamp {
  for edit knob in substitute.knobs {
    for edit span in knob.spans {
      if primaries.has(span.tag) { span.scale = (0.0, 100.0) }
    }
  }

  substitute
}

fn reading_of(knob: Knob, frame: [u8]) -> (Int, F64)? {
  knob.setting(frame).map(((span, amount)) => (span.first, amount))
}

test "flags go dark as emitters do, except that the shutter closes if no dimmer is out" (
  seed: u64,
) {
  var rng = random.new(seed), knobs = List<Knob>()
  for tag in primaries {
    scale = pick(edit rng, [(0.0, 100.0), (100.0, 0.0)])
    knobs.push(Knob { spans: [Span { tag, scale, last: 255 }] })
  }

  has_flag = knobs.any(knob => knob.spans[0].ends().1 == 0.0)
  for tag in ["brightness", "brightness", "open", "color", "angle"] {
    span = random_span(edit rng, tag)
    if rng.below(2) == 0 { knobs.push(knob_with(edit rng, span, ["open", "closed"])) }
  }

  to = lamp_of(edit rng, knobs)
  twin = with_emitters(to)
  for cue in blackouts_of(Cue {}) {
    (frame, kept) = (frame_for(to, cue), frame_for(twin, cue))
    for i, knob in to.knobs {
      if has_flag and twin.stage_of(kept).dimmer > 0.0 and shutter_of(to) == knob {
        expect is_closed(knob, frame)
      } else {
        expect reading_of(knob, frame) == reading_of(twin.knobs[i], kept)
      }
    }
  }
}

fn is_off(span: Span, amount: F64) -> Bool {
  span.tag is not "strobe" | "reset" and (span.tag != "effect" or amount == 0.0)
}

test "effects go off just where only the primaries stand in for a dimmer or a shutter" (seed: u64) {
  var rng = random.new(seed)
  var knobs = primary_knobs(0.0, 100.0)
  for tag in ["brightness", "closed"] {
    span = random_span(edit rng, tag)
    if rng.below(3) == 0 { knobs.push(knob_with(edit rng, span, ["open"])) }
  }

  for name in emitters {
    span = Span { ..random_span(edit rng, "effect"), name }
    knobs.push(knob_with(edit rng, span, ["open", "effect", "angle", "strobe", "reset"]))
  }

  to = lamp_of(edit rng, knobs)
  lit = Cue { white: u8(rng.below(101)), amber: 100 }
  kept = frame_for(to, lit)
  for cue in blackouts_of(lit) {
    frame = frame_for(to, cue)
    after = to.stage_of(frame)
    expect after.level() == 0.0

    is_due = cue.color > 0 and not after.is_shut and after.dimmer > 0.0
    for knob in to.knobs.filter(own => own.has("effect")) {
      if is_due and knob.spans.any(span => is_off(span, min(span.ends().0, span.ends().1))) {
        expect knob.setting(frame) is some((span, amount)) and is_off(span, amount)
      } else {
        expect knob.setting(frame) == knob.setting(kept)
      }
    }
  }
}
