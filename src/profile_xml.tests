import ./lamps { house_spot_xml, lamp_xml }

fn refusal(document: Str) -> Text {
  _ = read(document) catch e { return e.reason }
  "accepted"
}

test "a whole profile is read" {
  profile = read(house_spot_xml)
  expect profile.name == "Heron Spot" and profile.channel_count == 9
  tilt = Range { first: 0, last: 65535, meaning: :angle("tilt"), start: 110, end: -110 }
  expect profile.controls[3] == Control { name: "tilt", coarse: 4, fine: 6, ranges: [tilt] }
  expect profile.controls[4].ranges[2].meaning
    == :color(Filter { name: "amber", red: 255, green: 176, blue: 0 })
  expect profile.controls[5].ranges[2]
    == Range { first: 20, last: 29, meaning: :effect("leaves"), start: 100, end: 100 }
}

test "ranges may come in any order" {
  profile = read(lamp_xml(["<open from='9' to='255'/><closed from='0' to='8'/>"]))
  expect profile.controls[0].ranges.map(range => range.meaning) == [:closed, :clear]
}

test "a mistake in a range is refused, and its control is named" {
  (ranges, reason) = each(
    ("<strobo from='0' to='9'/>", "<strobo> isn't a kind of range"),
    ("<open from='0'/>", "<open> needs the attribute to"),
    ("<open from='0' to='9' too='9'/>", "<open> has an unknown attribute, too"),
    ("<open from='9' to='8'/>", `<open> needs "to" to be a whole number from 9 to 65535`),
    ("<open from='0' to='9'/><reset from='9' to='9'/>", "its ranges overlap"),
    ("<effect name=' ' from='0' to='9'/>", "<effect> has a blank name"),
    ("<effect name='e' from='0' to='9' end='1'/>", "<effect> needs the attribute start"),
    ("<red from='0' to='0' start='0' end='1'/>", "<red> has one value, but two amounts"),
    (
      "<color name='r' rgb='#f00' from='0' to='9'/>",
      "<color> needs rgb to be a color such as #ff8000",
    ),
    ("", "it needs a range that isn't a strobe or a reset"),
  )
  expect refusal(lamp_xml([ranges])) == "control \"c1\": {reason}"
}

test "a brightness is a percentage" {
  end = each("100.1", "-1", "NaN", "1e30", "0.0000001", "")
  expect refusal(lamp_xml(["<brightness from='0' to='9' start='0' end='{end}'/>"]))
    == `control "c1": <brightness> needs "end" to be a number from 0 to 100, with at most six places`
}

test refusal {
  ""                                   => "no element found: line 1, column 0"
  "<lamp/>"                            => "expected <fixture>, but found <lamp>"
  "<fixture name='L' channels='1'><open/></fixture>" => "expected <control>, but found <open>"
  "<fixture name='L' channels='513'/>" => `<fixture> needs "channels" to be a whole number from 1 to 512`
}

expect refusal(lamp_xml(["<red from='0' to='9' start='0' end='100'/>"]))
  == "a lamp that mixes color needs <red>, <green> and <blue>"

test "a name is the same whatever its case, and however its accents were typed" {
  (one, other) = each(("GRÖSSE", "Größe"), ("e\u{301}toile", "\u{e9}toile"), ("dots\u{a0}", "dots"))
  kind = each("effect name", "angle axis")
  meanings = [one, other].map(name => {
    profile = read(lamp_xml(["<{kind}='{name}' from='0' to='9' start='0' end='9'/>"]))
    profile.controls[0].ranges[0].meaning
  })

  expect meanings[0] == meanings[1]
}
