import ./lamps { dimmer, glow, lamp, one_range_switch, switch }

fn clear(first: u16, last: u16) -> Range { Range { first, last, meaning: :clear } }

fn control(coarse: Channel, fine: Channel? = none, ranges: [Range] = [clear(0, 255)]) -> Control {
  Control { name: "c{coarse}", coarse, fine, ranges }
}

fn refusal(channel_count: Size, controls: [Control]) -> Text {
  _ = Profile.new("Lamp", channel_count, controls) catch e { return e.reason }
  "accepted"
}

test "a fine channel may come first, and needn't be beside the coarse one" {
  profile = Profile.new("Lamp", 3, [control(2, 0), control(1)])
  frame = profile.pack([0x1234, 7])
  expect frame == [0x34, 7, 0x12]
  expect profile.controls[0].value_in(frame) == 0x1234
}

test "each channel belongs to exactly one control" {
  expect refusal(2, [control(0, 1), control(1)]) == `"c0" and "c1" share a channel`
  expect refusal(2, [control(0)]) == "no control describes channel 2"
  expect refusal(1, [each(control(0, 0), control(0, 1))])
    == `control "c0": its channels must differ, and be from 1 to 1`
}

test "a control's ranges are apart, fit its channels and leave somewhere to rest" {
  expect refusal(1, [control(0, ranges: [clear(0, 9), clear(10, 255)])]) == "accepted"
  expect refusal(1, [control(0, ranges: [clear(0, 10), clear(10, 255)])])
    == `control "c0": its ranges overlap`
  expect refusal(1, [control(0, ranges: [clear(0, 256)])])
    == `control "c0": it has no fine channel, so its values end at 255`
  expect refusal(1, [control(0, ranges: [Range { first: 0, last: 9, meaning: :reset }])])
    == `control "c0": it needs a range that isn't a strobe or a reset`
}

test "a switch never fades to 0, but counts as a dimmer if it's written as one range" {
  (ranges, is_dimmer, fades) = each(
    (dimmer, true, true),
    (glow, true, false),
    (one_range_switch, true, false),
    (switch, false, false),
  )
  profile = lamp([ranges])
  expect profile.has_dimmer() == is_dimmer and profile.controls[0].fades_to_zero() == fades
}
