// Random lamps, written out as XML, and a plain model of what they do. The model is written from
// README.md, and uses none of the program's types or code.
import codec
import random { Rng }

// One element inside a <control>. Amounts are whole or halves, which a float holds exactly.
pub data Span {
  tag: Text,
  name: Text = "",
  rgb: [u8; 3] = [255, 255, 255],
  scale: (F64, F64)? = none,
  first: Int = 0,
  last: Int = 0,
}

pub fn Span.ends(self) -> (F64, F64) { @scale else (100.0, 100.0) }

pub fn Span.amount_at(self, value: Int) -> F64 {
  (start, end) = @ends()
  start + (end - start) * F64(value - @first) / F64(max(@last - @first, 1))
}

// Channels are counted from 1.
pub data Knob { coarse: Int = 0, fine: Int? = none, spans: List<Span> }
pub data Lamp { channel_count: Int, knobs: List<Knob> }

pub const primaries: List<Text> = ["red", "green", "blue"]

const tags: List<Text> = [
  "open", "idle", "closed", "brightness", "angle", "angle", "red", "green", "blue", "color",
  "effect", "effect", "strobe", "reset",
]

pub fn pick<T: Copy>(edit rng: Rng, choices: [T]) -> T { choices[rng.below(choices.size)] }

// It runs up or down. Half of the time an end is at its limit, so that lamps often share one.
fn random_scale(edit rng: Rng, low: Int, high: Int) -> (F64, F64) {
  var ends = [F64(low), F64(high)]
  for edit end in ends {
    if rng.below(2) == 0 { end = F64(low) + F64(rng.below((high - low) * 2 + 1)) / 2.0 }
  }

  if rng.below(2) == 0 { (ends[0], ends[1]) } else { (ends[1], ends[0]) }
}

pub fn random_span(edit rng: Rng, tag: Str) -> Span {
  var span = Span { tag }
  match tag {
    "brightness" | "red" | "green" | "blue" => span.scale = random_scale(edit rng, 0, 100)
    "strobe" => span.scale = random_scale(edit rng, 1, 20)
    "angle" => {
      span.name = pick(edit rng, ["pan", "Pan", "tilt", "TILT", "zoom"])
      span.scale = random_scale(edit rng, -270, 270)
    }
    "effect" => {
      span.name = pick(edit rng, ["frost", "Frost", "leaves", "prism"])
      if rng.below(2) == 0 { span.scale = random_scale(edit rng, 0, 100) }
    }
    "color" => {
      span.name = "gel"
      for edit passed in span.rgb { passed = pick(edit rng, [u8(0), 60, 176, 255, 255]) }
    }
    else => {}
  }

  span
}

// Puts the spans on a control in any order, with any widths down to one value, and with gaps.
pub fn random_knob(edit rng: Rng, take spans: List<Span>) -> Knob {
  is_fine = rng.below(3) == 0
  top = if is_fine { 65536 } else { 256 }
  var cuts = Set.of([0, top])
  while cuts.size <= spans.size { cuts.add(rng.below(top)) }
  edges = cuts.keys().sorted()

  var placed = spans
  rng.shuffle(edit placed)
  for i, edit span in placed {
    (span.first, span.last) = (edges[i], edges[i + 1] - 1)
    if rng.below(4) == 0 { span.first += rng.below(span.last - span.first + 1) }
    if rng.below(4) == 0 { span.last -= rng.below(span.last - span.first + 1) }
    if rng.below(16) == 0 { span.last = span.first }
    if span.first == span.last and span.scale is some((start, _)) { span.scale = (start, start) }
  }

  rng.shuffle(edit placed)
  Knob { fine: if is_fine { 0 } else { none }, spans: placed }
}

// A control for each primary, which runs from one percentage to the other over a whole channel.
pub fn primary_knobs(start: F64, end: F64) -> List<Knob> {
  primaries.map(tag => Knob { spans: [Span { tag, scale: (start, end), last: 255 }] })
}

// Gives the controls their channels, in any order. A fine channel may be anywhere.
pub fn lamp_of(edit rng: Rng, take knobs: List<Knob>) -> Lamp {
  channel_count = knobs.size + knobs.count(knob => knob.fine is not none)
  var free = List.filled_by(channel_count, i => i + 1), patched = knobs
  rng.shuffle(edit free)
  rng.shuffle(edit patched)
  for edit knob in patched {
    knob.coarse = free.remove(0)
    if knob.fine is not none { knob.fine = free.remove(0) }
  }

  Lamp { channel_count, knobs: patched }
}

// Any lamp that README.md allows. Each primary stays on the first control that has it.
pub fn random_lamp(edit rng: Rng) -> Lamp {
  var lamp = random_cells(edit rng), taken = Set<Text>()
  for edit knob in lamp.knobs {
    for edit span in knob.spans {
      if taken.has(span.tag) {
        span = Span { tag: "open", first: span.first, last: span.last }
      }
    }

    taken.extend(primaries.filter(primary => knob.has(primary)))
  }

  lamp
}

// Each control has a safe range, and there are three primaries or none. But a primary may be on
// several controls.
pub fn random_cells(edit rng: Rng) -> Lamp {
  mixes = rng.below(2) == 0
  allowed = tags.filter(tag => mixes or not primaries.has(tag))
  safe = allowed.filter(tag => tag != "strobe" and tag != "reset")
  var jobs = List.filled_by(1 + rng.below(5), _ => pick(edit rng, safe))
  if mixes { jobs.extend(primaries) }
  if rng.below(2) == 0 { jobs.push("brightness") }

  var knobs = List<Knob>()
  for job in jobs {
    var spans: List<Span> = [random_span(edit rng, job)]
    for _ in 0..pick(edit rng, [0, 0, 1, 2, 3, 6]) {
      tag = pick(edit rng, allowed)
      spans.push(random_span(edit rng, tag))
    }

    knobs.push(random_knob(edit rng, spans))
  }

  lamp_of(edit rng, knobs)
}

pub fn Lamp.xml(self) -> Text {
  var xml = "<fixture name='Lamp' channels='{@channel_count}'>\n"
  for knob in @knobs {
    xml.add("<control name='c{knob.coarse}' channel='{knob.coarse}'")
    if knob.fine is some(fine) { xml.add(" fine='{fine}'") }
    xml.add(">\n")
    for span in knob.spans {
      xml.add("  <{span.tag} from='{span.first}' to='{span.last}'")
      if span.tag == "angle" { xml.add(" axis='{span.name}'") }
      if span.tag == "effect" or span.tag == "color" { xml.add(" name='{span.name}'") }
      if span.tag == "color" { xml.add(" rgb='#{codec.hex(span.rgb)}'") }
      if span.scale is some((start, end)) { xml.add(" start='{start}' end='{end}'") }
      xml.add("/>\n")
    }

    xml.add("</control>\n")
  }

  xml + "</fixture>\n"
}

pub fn Lamp.spans(self) -> List<Span> { @knobs.flat_map(knob => knob.spans) }

pub fn Knob.has(self, tag: Str) -> Bool { @spans.any(span => span.tag == tag) }

pub fn reaches_zero(span: Span) -> Bool {
  (start, end) = span.ends()
  span.tag == "brightness" and min(start, end) == 0.0
}

pub fn has_blackout(lamp: Lamp) -> Bool {
  lamp.spans().any(span => {
    span.tag == "closed" or (span.tag == "color" and span.rgb == [0, 0, 0]) or reaches_zero(span)
  })
}

pub fn Knob.set(self, edit frame: [u8], value: Int) {
  if @fine is some(fine) {
    frame[@coarse - 1] = u8(value / 256)
    frame[fine - 1] = u8(value % 256)
  } else {
    frame[@coarse - 1] = u8(value)
  }
}

// The range that the control is in, and its amount there.
pub fn Knob.setting(self, frame: [u8]) -> (Span, F64)? {
  var value = Int(frame[@coarse - 1])
  if @fine is some(fine) { value = value * 256 + frame[fine - 1] }
  span = try @spans.first_where(span => span.first <= value <= span.last)
  (span, span.amount_at(value))
}

// Every control is in one of its ranges, and often at one end of it.
pub fn Lamp.random_frame(self, edit rng: Rng) -> List<u8> {
  var frame = List.filled(@channel_count, u8(0))
  for knob in @knobs {
    span = pick(edit rng, knob.spans)
    inside = span.first + rng.below(span.last - span.first + 1)
    knob.set(edit frame, pick(edit rng, [span.first, span.last, inside, inside, inside]))
  }

  frame
}

// An angle, an effect that's on, a strobe or a reset.
pub data Act { tag: Text, name: Text, amount: F64 }

pub fn is_alike(one: Act, other: Act) -> Bool { one.tag == other.tag and one.name == other.name }

pub data Stage {
  is_shut: Bool = false,
  dimmer: F64 = 1.0,
  color: [F64; 3] = [1.0, 1.0, 1.0],
  acts: List<Act> = [],
}

pub fn Stage.peak(self) -> F64 { max(@color[0], max(@color[1], @color[2])) }

pub fn Stage.level(self) -> F64 {
  if @is_shut { 0.0 } else { @dimmer * @peak() }
}

pub fn Stage.light(self, primary: Int) -> F64 {
  if @is_shut { 0.0 } else { @dimmer * @color[primary] }
}

// It's none if a control's value is in a gap.
pub fn Lamp.stage(self, frame: [u8]) -> Stage? {
  var stage = Stage {}
  for knob in @knobs {
    (span, amount) = try knob.setting(frame)
    if span.tag is "closed" | "reset" {
      if knob.has("closed") { stage.is_shut = true }
      if knob.has("brightness") { stage.dimmer = 0.0 }
    }

    if span.tag == "brightness" { stage.dimmer *= amount / 100.0 }
    for i, edit share in stage.color {
      if span.tag == primaries[i] { share *= amount / 100.0 }
      if span.tag == "color" { share *= F64(span.rgb[i]) / 255.0 }
    }

    if span.tag is "angle" | "strobe" | "reset" or (span.tag == "effect" and amount != 0.0) {
      stage.acts.push(Act { tag: span.tag, name: span.name.lower_ascii(), amount })
    }
  }

  stage
}

pub fn Lamp.stage_of(self, frame: [u8]) -> Stage {
  @stage(frame) else panic("a value is in none of the lamp's ranges")
}

// The model's floats and the program's six places differ by less than this.
pub const slack = 0.0001

// A dark lamp stays dark, nothing resets, and a strobe is one that the audience was meant to see.
pub fn check_safety(before: Stage, after: Stage) {
  if before.level() == 0.0 { expect after.level() == 0.0 }
  for act in after.acts {
    expect act.tag != "reset"
    if act.tag == "strobe" {
      expect before.level() > 0.0 and before.acts.any(asked => {
        asked.tag == "strobe" and (act.amount - asked.amount).abs() <= asked.amount * 0.05 + slack
      })
    }
  }
}
