// Reads a profile from XML, in the format that README.md gives. Unknown elements and attributes are
// refused, since a misspelled one would otherwise change what a value means.
import codec
import unicode
import ./profile { Channel, Control, InvalidProfile, Profile }
import ./range { Amount, Filter, Meaning, Number, Primary, Range }
import ./xml_tree { Element, XmlTree }

// A fixture holds controls, which hold ranges.
const levels = 3

pub fn read(document: [u8]) -> Profile {
  fixture = XmlTree.parse(document, levels) catch e { fail InvalidProfile { reason: e.reason } }
  read_fixture(fixture)
}

fn read_fixture(fixture: Element) -> Profile {
  claim if succeeds {
    has_number(fixture, "channels", result.channel_count)
      and result.controls.size == fixture.children.size
      and every i, element in fixture.children { is_control(element, result.controls[i]) }
  }

  var attributes = Attributes.of(fixture, "fixture")
  name = attributes.name("name")
  channel_count = attributes.whole_number("channels", 1, 512)
  attributes.finish()

  controls = fixture.children.map(read_control)
  mixed = Primary.all.count(primary => controls.any(control => control.offers(:primary(primary))))
  if 0 < mixed < 3 {
    fail InvalidProfile { reason: "a lamp that mixes color needs <red>, <green> and <blue>" }
  }

  Profile.new(name, channel_count, controls)
}

// The control is on the channels that the element gives, and has its ranges and no others.
spec fn is_control(element: Element, control: Control) -> Bool {
  has_number(element, "channel", control.coarse + 1)
    and (if control.fine is some(fine) {
      has_number(element, "fine", fine + 1)
    } else {
      not element.attributes.has("fine")
    })
    and (every child in element.children {
      any range in control.ranges { is_range(child, range) }
    })
    and every range in control.ranges {
      any child in element.children { is_range(child, range) }
    }
}

// Every rule about hazards and darkness depends on these tags being read as what they say.
spec fn is_range(element: Element, range: Range) -> Bool {
  has_scale = has_amount(element, "start", range.start) and has_amount(element, "end", range.end)
  has_number(element, "from", range.first)
    and has_number(element, "to", range.last)
    and match range.meaning {
      :reset => element.tag == "reset"
      :strobe => element.tag == "strobe" and has_scale
      :closed => element.tag == "closed"
      :clear => element.tag == "open" or element.tag == "idle"
      :brightness => element.tag == "brightness" and has_scale
      :angle(_) => element.tag == "angle" and has_scale
      :primary(primary) => element.tag == primary.name and has_scale
      :color(_) => element.tag == "color"
      :effect(_) => element.tag == "effect"
        and (has_scale
          or (range.start == 100
            and range.end == 100
            and not element.attributes.has("start")
            and not element.attributes.has("end")))
    }
}

spec fn has_number(element: Element, key: Str, number: Int) -> Bool {
  element.attributes.get(key) is some(text) and parsed_int(text.trim()) == number
}

spec fn has_amount(element: Element, key: Str, amount: Amount) -> Bool {
  element.attributes.get(key) is some(text) and Number.read(text.trim()) == Number(amount)
}

fn read_control(element: Element) -> Control {
  claim if succeeds { is_control(element, result) }

  var attributes = Attributes.of(element, "control")
  name = attributes.name("name")
  {
    coarse = attributes.channel("channel")
    fine: Channel? = if attributes.has("fine") { attributes.channel("fine") } else { none }
    attributes.finish()
    ranges = element.children.map(read_range).sorted_by(range => range.first)
    Control { name, coarse, fine, ranges }
  } catch e {
    fail InvalidProfile { reason: "control \"{name}\": {e.reason}" }
  }
}

fn read_range(element: Element) -> Range {
  claim if succeeds { is_range(element, result) }

  var attributes = Attributes.of(element, element.tag)
  meaning = read_meaning(edit attributes)
  first = attributes.whole_number("from", 0, 65535)
  last = attributes.whole_number("to", first, 65535)
  (start, end) = read_amounts(edit attributes, meaning)
  attributes.finish()

  if first == last and start != end { fail attributes.invalid("has one value, but two amounts") }
  Range { first: u16(first), last: u16(last), meaning, start, end }
}

// Axes and effects are matched between profiles by name, whatever its case or its accents' form.
fn read_meaning(edit attributes: Attributes) -> Meaning {
  match attributes.tag {
    "open" | "idle" => :clear
    "closed" => :closed
    "brightness" => :brightness
    "angle" => :angle(unicode.name_key(attributes.name("axis")))
    "red" => :primary(:red)
    "green" => :primary(:green)
    "blue" => :primary(:blue)
    "color" => :color(read_filter(edit attributes))
    "effect" => :effect(unicode.name_key(attributes.name("name")))
    "strobe" => :strobe
    "reset" => :reset
    else => fail attributes.invalid("isn't a kind of range")
  }
}

fn read_filter(edit attributes: Attributes) -> Filter {
  name = attributes.name("name")
  rgb = attributes.text("rgb")
  if rgb.strip_prefix("#") is some(digits) and codec.from_hex(digits) is some([red, green, blue]) {
    return Filter { name, red, green, blue }
  }

  fail attributes.invalid("needs rgb to be a color such as #ff8000")
}

fn read_amounts(edit attributes: Attributes, meaning: Meaning) -> (Amount, Amount) {
  match meaning {
    :clear | :closed | :color(_) | :reset => (0, 0)
    :brightness | :primary(_) => attributes.scale(0, 100)
    :strobe => attributes.scale(0.000001, 1_000_000)

    // An effect with no scale, such as a gobo, is fully in.
    :effect(_) if not attributes.has("start") and not attributes.has("end") => (100, 100)
    :angle(_) | :effect(_) => attributes.scale(-1_000_000, 1_000_000)
  }
}

// An element's attributes. Reading one removes it, so that `finish` can find those left over.
type Attributes { tag: Text, unread: Map<Text, Text> }

fn Attributes.of(element: Element, tag: Str) -> Attributes {
  if element.tag != tag {
    fail InvalidProfile { reason: "expected <{tag}>, but found <{element.tag}>" }
  }

  Attributes { tag, unread: element.attributes }
}

fn Attributes.invalid(self, problem: Str) -> InvalidProfile {
  InvalidProfile { reason: "<{@tag}> {problem}" }
}

fn Attributes.has(self, key: Str) -> Bool { @unread.has(key) }

fn Attributes.text(edit self, key: Str) -> Text {
  text = @unread.swap_remove(key) else fail @invalid("needs the attribute {key}")
  text.trim()
}

fn Attributes.name(edit self, key: Str) -> Text {
  name = @text(key)
  if name.is_empty() { fail @invalid("has a blank {key}") }
  name
}

fn Attributes.whole_number(edit self, key: Str, low: Int, high: Int) -> Int {
  claim if succeeds { low <= result <= high }

  if @text(key).to_int() is some(number) and low <= number <= high { return number }
  fail @invalid("needs \"{key}\" to be a whole number from {low} to {high}")
}

fn Attributes.channel(edit self, key: Str) -> Channel { @whole_number(key, 1, 512) - 1 }

fn Attributes.scale(edit self, low: Amount, high: Amount) -> (Amount, Amount) {
  (@amount("start", low, high), @amount("end", low, high))
}

fn Attributes.amount(edit self, key: Str, low: Amount, high: Amount) -> Amount {
  if Number.read(@text(key)) is some(amount) and low <= amount <= high { return amount }
  bounds = "{low.text().without_trailing_zeros()} to {high.text().without_trailing_zeros()}"
  fail @invalid("needs \"{key}\" to be a number from {bounds}, with at most six places")
}

fn Attributes.finish(self) {
  if @unread.keys().first() is some(key) { fail @invalid("has an unknown attribute, {key}") }
}
