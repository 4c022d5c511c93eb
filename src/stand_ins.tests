// The other rules accept a note in place of almost anything. Here the substitute is the original
// with its channels in another order, so there's always an exact answer, and any note is a loss.
import random { Rng }
import ./checklist { items_for }
import ./model_lamps { Lamp, Span, lamp_of, pick, primaries, random_knob, random_span }
import ./profile_xml
import ./translation { translate }

// One range of the first kind, and up to three of the others.
fn random_spans(edit rng: Rng, first: Str, others: [Text]) -> List<Span> {
  var tags: List<Text> = [first]
  for _ in 0..rng.below(4) { tags.push(pick(edit rng, others)) }
  tags.map(tag => random_span(edit rng, tag))
}

// There are few colors, so a wheel often has two shades of one.
fn random_wheel(edit rng: Rng) -> List<Span> {
  var slots = random_spans(edit rng, "color", ["color", "color", "open"])
  for edit slot in slots {
    color: [u8; 3] = pick(edit rng, [[u8(3), 0, 0], [u8(3), 2, 1], [u8(3), 3, 3]])
    shade = pick(edit rng, [u8(0), 7, 30, 85])
    slot.rgb = [color[0] * shade, color[1] * shade, color[2] * shade]
  }

  slots
}

// The ranges of each control of an ordinary lamp.
fn random_controls(edit rng: Rng) -> List<List<Span>> {
  var controls = List<List<Span>>()
  controls.push(random_spans(edit rng, "brightness", ["brightness", "open", "closed", "strobe"]))
  controls.push(random_spans(edit rng, "closed", ["open", "strobe"]))
  for _ in 0..2 { controls.push(random_spans(edit rng, "open", ["effect"])) }
  controls.retain(_ => rng.below(4) > 0)
  controls.push(random_spans(edit rng, "angle", ["idle"]))
  if rng.below(2) == 0 {
    for primary in primaries {
      controls.push(random_spans(edit rng, primary, [primary, "open"]))
    }
  } else {
    controls.push(random_wheel(edit rng))
  }

  controls
}

// No show runs two strobes on one lamp at once.
fn has_one_rate(lamp: Lamp, frame: [u8]) -> Bool {
  lamp.stage_of(frame).acts.count(act => act.tag == "strobe") <= 1
}

test "a lamp with the same abilities stands in with no notes" (seed: u64) {
  var rng = random.new(seed)
  knobs = random_controls(edit rng).map(spans => random_knob(edit rng, spans))
  (from, to) = (lamp_of(edit rng, knobs), lamp_of(edit rng, knobs))
  (original, substitute) = (profile_xml.read(from.xml()), profile_xml.read(to.xml()))
  for _ in 0..20 {
    frame = from.random_frame(edit rng)
    if has_one_rate(from, frame) {
      expect items_for(translate(original, substitute, frame)) == []
    }
  }
}
