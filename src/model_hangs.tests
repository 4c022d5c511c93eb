// Random moving lamps and hang files, and a plain model of where the lamps should point. Like
// model_lamps.tests, it uses none of the program's types or code.
import random { Rng }
import ./model_lamps {
  Act, Knob, Lamp, Span, Stage, lamp_of, pick, random_knob, random_lamp, random_span,
}

// It has a shutter, and usually a pan and a tilt, which may have gaps or be idle.
pub fn random_mover(edit rng: Rng) -> Lamp {
  var knobs = if rng.below(3) == 0 { random_lamp(edit rng).knobs } else { List<Knob>() }
  knobs.push(random_knob(edit rng, [Span { tag: "open" }, Span { tag: "closed" }]))
  for name in ["Pan", "tilt"] {
    if rng.below(8) == 0 { continue }
    var spans =
      List.filled_by(1 + rng.below(2), _ => Span { ..random_span(edit rng, "angle"), name })
    shift = pick(edit rng, [0.0, 0.0, 0.0, 360.0, -360.0])
    for edit span in spans { span.scale = (span.ends().0 + shift, span.ends().1 + shift) }
    if rng.below(4) == 0 { spans.push(Span { tag: "idle" }) }
    knobs.push(random_knob(edit rng, spans))
  }

  // Steps in 64ths of a degree are exact both as floats and in six places, so ties are true ties.
  for edit knob in knobs {
    for edit span in knob.spans {
      if span.tag != "angle" { continue }
      start = span.ends().0
      step = ((span.amount_at(span.first + 1) - start) * 64.0).round() / 64.0
      span.scale = (start, start + step * F64(span.last - span.first))
    }
  }

  lamp_of(edit rng, knobs)
}

pub data Rig { pan_offset: F64, tilt_offset: F64, pan_invert: Text, tilt_invert: Text, reach: Text }

pub fn random_rig(edit rng: Rng) -> Rig {
  offsets = [0.0, 0.0, -2.5, 90.0, -180.0, 360.0, -360.0]
  Rig {
    pan_offset: pick(edit rng, offsets),
    tilt_offset: pick(edit rng, offsets),
    pan_invert: pick(edit rng, ["", "no", "yes"]),
    tilt_invert: pick(edit rng, ["", "no", "yes"]),
    reach: pick(edit rng, ["", "stop", "turn", "turn", "flip", "flip", "flip"]),
  }
}

pub fn hang_file(rigs: Map<Text, Rig>) -> Text {
  var text = "tilt invert,pan offset,lamp,reach,tilt offset,pan invert\n"
  for lamp, rig in rigs {
    text.add("{rig.tilt_invert},{rig.pan_offset},{lamp},")
    text.add("{rig.reach},{rig.tilt_offset},{rig.pan_invert}\n")
  }

  text
}

// Corrects the angles, and then takes the half turns one at a time.
pub fn Rig.aim(self, stage: Stage, half_turns: Int) -> Stage {
  var aimed = copy stage
  for edit act in aimed.acts {
    if is_axis(act, "pan") {
      if @pan_invert == "yes" { act.amount = -act.amount }
      act.amount += @pan_offset
      for _ in 0..half_turns.abs() { act.amount += 180.0 * F64(half_turns.sign()) }
    } else if is_axis(act, "tilt") {
      if @tilt_invert == "yes" { act.amount = -act.amount }
      act.amount += @tilt_offset
      for _ in 0..half_turns.abs() { act.amount = -act.amount }
    }
  }

  aimed
}

fn is_axis(act: Act, name: Str) -> Bool { act.tag == "angle" and act.name == name }

pub fn moves(span: Span, axis: Str) -> Bool {
  span.tag == "angle" and span.name.lower_ascii() == axis
}

pub fn miss_of(lamp: Lamp, angle: Act) -> F64 {
  misses = lamp.spans().filter(span => moves(span, angle.name)).map(span => {
    (start, end) = span.ends()
    (angle.amount.clamp(min(start, end), max(start, end)) - angle.amount).abs()
  })

  misses.min() else 0.0
}

// The passage around one of a lamp's rows, as its first row and the one after its last.
pub fn passage_around(stages: [Stage], at: Int) -> (Int, Int) {
  var start = at, end = at + 1
  while not is_cut_before(stages, start) { start -= 1 }
  while not is_cut_before(stages, end) { end += 1 }
  (start, end)
}

fn is_cut_before(stages: [Stage], at: Int) -> Bool {
  at == 0 or at == stages.size or (stages[at - 1].level() == 0.0 and stages[at].level() == 0.0)
}

pub fn Rig.half_turns(self, substitute: Lamp, passage: [Stage]) -> Int {
  can_flip = ["pan", "tilt"].all(axis => {
    substitute.spans().any(span => moves(span, axis))
      and passage.all(stage => stage.acts.any(act => is_axis(act, axis)))
  })

  allowed: List<Int> = match @reach {
    "flip" if can_flip => [4, 3, 2, 1, 0, -1, -2, -3, -4]
    "flip" | "turn" => [4, 2, 0, -2, -4]
    else => [0]
  }

  best = allowed.min_by(number => {
    misses = passage.map(stage => row_miss(substitute, @aim(stage, number)))
    lit = passage.filter(stage => stage.level() > 0.0)
    worst = lit.map(stage => row_miss(substitute, @aim(stage, number))).max() else 0.0
    (worst, misses.sum(), number.abs() % 2, number.abs(), number)
  })

  best else panic("0 is always allowed")
}

fn row_miss(lamp: Lamp, stage: Stage) -> F64 {
  stage.acts
    .filter(act => is_axis(act, "pan") or is_axis(act, "tilt"))
    .sum(act => miss_of(lamp, act))
}
