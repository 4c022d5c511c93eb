import ./lamps { Spot, dimmer, emitters, house_par, house_spot, lamp, switch, touring_spot }
import ./look { decode }

fn frame_for(substitute: Profile, spot: Spot) -> List<u8> {
  encode(substitute, decode(touring_spot(), spot.frame())).frame
}

test "angles and brightness are rescaled, and spread over two channels" {
  // Pan 162° of ±180° is 62258, tilt -81° of 110° to -110° is 56896, and 20% is 13107.
  expect frame_for(house_spot(), Spot { pan: 0xcccc, tilt: 0x3333, dimmer: 51 })
    == [228, 0x33, 0x33, 0xf3, 0xde, 0x32, 0x40, 0, 0]
}

test "an angle that's out of reach stops at the limit" {
  expect frame_for(house_spot(), Spot { pan: 65535, tilt: 65535 })[3..7] == [255, 0, 255, 0]
}

test "an axis that the show doesn't use rests in the middle" {
  zoom = lamp(["<angle axis='zoom' from='0' to='200' start='10' end='40'/>"])
  expect frame_for(zoom, Spot {}) == [100]
}

test "one channel can be the dimmer and the shutter, between a reset and a strobe" {
  combined = lamp([
    """
      <reset from='0' to='4'/><closed from='5' to='9'/>
      <brightness from='10' to='110' start='0' end='100'/>
      <strobe from='111' to='255' start='1' end='5'/>
      """,
  ])
  expect frame_for(combined, Spot {}) == [110]
  expect frame_for(combined, Spot { dimmer: 51 }) == [30]
  expect frame_for(combined, Spot { dimmer: 0 }) == [10]
  expect frame_for(combined, Spot { shutter: 0 }) == [7]
}

test "a lit lamp's shutter doesn't rest closed, whatever else is on its control" {
  other = each(
    "<effect name='dots' from='1' to='1'/>",
    "<angle axis='zoom' from='1' to='1' start='20' end='20'/>",
    "<color name='blood' rgb='#330000' from='1' to='1'/>",
    "<brightness from='1' to='1' start='5' end='5'/>",
  )
  expect frame_for(lamp(["<closed from='0' to='0'/>{other}"]), Spot {}) == [1]
}

test "a second dimmer rests at full" {
  expect frame_for(lamp([dimmer] + emitters + [dimmer]), Spot { dimmer: 51 })
    == [51, 255, 255, 255, 255]
}

test "a reset isn't passed on" {
  expect frame_for(touring_spot(), Spot { service: 255 })[11] == 0
}

test "a mixed color becomes the nearest slot on a wheel" {
  (spot, slot) = each(
    (Spot { magenta: 255, yellow: 255 }, 29),
    (Spot { magenta: 90, yellow: 230 }, 49),
    (Spot { cyan: 255, magenta: 240 }, 89),
    (Spot { yellow: 30 }, 0),
  )
  expect Int(frame_for(house_spot(), spot)[7]) == slot
}

test "a slot on a wheel becomes a mixed color" {
  amber = decode(house_spot(), [255, 255, 255, 0, 0, 0, 0, 40, 0])
  expect encode(house_par(), amber).frame == [255, 176, 0]
  expect encode(touring_spot(), amber).frame[6..9] == [0, 79, 255]
}

test "a lamp with no dimmer dims by its primaries" {
  expect frame_for(house_par(), Spot { dimmer: 51, yellow: 255 }) == [51, 51, 0]
}

test "dim primaries become a dimmer level and a full color" {
  frame = encode(house_spot(), decode(house_par(), [51, 0, 0])).frame
  expect frame[1..3] == [0x33, 0x33] and frame[7] == 29
}

test "the dimmer makes up for a dense filter" {
  dense =
    lamp(["<open from='0' to='0'/><color name='blood' rgb='#330000' from='1' to='1'/>", dimmer])

  expect encode(dense, decode(house_par(), [10, 0, 0])).frame == [1, 50]
  expect encode(dense, decode(house_par(), [255, 0, 0])).frame == [1, 255]
}

test "an effect is found by its name, or left off" {
  expect frame_for(house_spot(), Spot { gobo: 20 })[8] == 24
  expect frame_for(house_spot(), Spot { gobo: 40 })[8] == 14
  expect frame_for(house_spot(), Spot { gobo: 60 })[8] == 0
}

test "an effect that's only in or out goes to whichever is nearer" {
  frost = lamp(["<open from='0' to='0'/><effect name='frost' from='1' to='1'/>"])
  expect frame_for(frost, Spot { frost: 127 }) == [0]
  expect frame_for(frost, Spot { frost: 128 }) == [1]
}

test "a strobe is kept at a rate that the substitute has" {
  expect frame_for(house_spot(), Spot { shutter: 80 })[0] == 100   // 5 Hz
  expect frame_for(house_spot(), Spot { shutter: 102 })[0] == 200  // 10.5 Hz is within 5% of 10
}

test "a strobe is never approximated, or run in the dark" {
  steady = frame_for(house_spot(), Spot {})
  expect frame_for(house_spot(), Spot { shutter: each(103, 160) }) == steady  // 10.75 and 25 Hz
  expect frame_for(house_spot(), Spot { shutter: 80, dimmer: 0 })[0] == steady[0]
}

test "a strobe doesn't take over a control that's in use" {
  // The house spot's only 12 Hz strobe is on its color wheel.
  expect frame_for(house_spot(), Spot { shutter: 108 })[7] == 177
  expect frame_for(house_spot(), Spot { shutter: 108, magenta: 255, yellow: 255 })[7] == 29

  combined = lamp([
    """
      <brightness from='0' to='100' start='0' end='100'/>
      <strobe from='101' to='105' start='1' end='5'/>
      """,
  ])
  expect frame_for(combined, Spot { shutter: 80 }) == [105]
  expect frame_for(combined, Spot { shutter: 80, dimmer: 51 }) == [20]
}

test "a strobe runs on a shutter that has no open range" {
  unit = lamp(["<closed from='0' to='5'/><strobe from='6' to='30' start='1' end='25'/>"])
  expect frame_for(unit, Spot { shutter: 80 }) == [10]
}

test "a strobe runs on a second control when the first is in use" {
  strobe = "<strobe from='101' to='105' start='1' end='5'/>"
  twice = lamp([
    "<brightness from='0' to='100' start='0' end='100'/>{strobe}",
    "<open from='0' to='0'/>{strobe}",
  ])

  expect frame_for(twice, Spot { shutter: 80, dimmer: 51 }) == [20, 105]
}

test "an open range is full, on a dimmer's or a primary's control" {
  expect frame_for(lamp([switch]), Spot {}) == [1]
  expect frame_for(lamp([switch]), Spot { dimmer: 0 }) == [0]

  flags = ["red", "green", "blue"].map(tag => {
    "<open from='0' to='9'/><{tag} from='10' to='255' start='90' end='0'/>"
  })

  expect frame_for(lamp(flags), Spot { yellow: 255 }) == [0, 0, 255]
}

test "a lamp that only has a switch dims by its primaries" {
  expect frame_for(lamp([switch] + emitters), Spot { dimmer: 51 }) == [1, 51, 51, 51]
}

test "of two filters of one color, it's the show's own, or else the brighter" {
  reds = lamp([
    """
      <open from='0' to='0'/><color name='blood' rgb='#330000' from='1' to='1'/>
      <color name='red' rgb='#ff0000' from='2' to='2'/>
      """,
    dimmer,
  ])

  expect encode(reds, decode(reds, [2, 255])).frame == [2, 255]
  expect encode(reds, decode(reds, [1, 255])).frame == [1, 255]
  expect encode(reds, decode(house_par(), [100, 0, 0])).frame == [2, 100]
}

test "an effect that's on two wheels leaves room for one that's only on the first" {
  (open, dots) = ("<open from='0' to='0'/>", "<effect name='dots' from='1' to='1'/>")
  both = "{open}{dots}<effect name='leaves' from='2' to='2'/>"
  substitute = lamp([both, "{open}{dots}"])
  expect encode(substitute, decode(substitute, [2, 1])).frame == [2, 1]
  expect encode(substitute, decode(lamp([both, both]), [1, 2])).frame == [2, 1]
}

test "an unused axis rests in the middle of all its ranges" {
  pan = lamp([
    """
      <angle axis='pan' from='0' to='99' start='-270' end='-10'/>
      <angle axis='pan' from='100' to='128' start='-10' end='270'/>
      """,
  ])

  expect encode(pan, decode(house_par(), [0, 0, 9])).frame == [101]
}
