import ./lamps {
  Spot, house_par, house_spot, emitters, lamp, one_range_switch, percent_dimmer, touring_spot,
}
import ./look { Reading }
import ./mount { Correction, Mount, Pose }
import ./range { Amount }

fn notes_on(substitute: Profile, spot: Spot) -> List<Note> {
  translate(touring_spot(), substitute, spot.frame()).notes
}

fn angle(axis: Str, amount: Amount) -> Reading { Reading { meaning: :angle(axis), amount } }
fn effect(name: Str) -> Reading { Reading { meaning: :effect(name), amount: 100 } }

test "a faithful cue has no notes" {
  spot = Spot { pan: 20000, dimmer: 77, shutter: 80, magenta: 255, yellow: 255, gobo: 20 }
  expect notes_on(house_spot(), spot) == []
}

test "an angle is reported as soon as it's out of reach, even in the dark" {
  dimmer = u8(each(0, 255))
  expect notes_on(house_spot(), Spot { pan: 54612, dimmer }) == []
  expect notes_on(house_spot(), Spot { pan: 54613, dimmer })
    == [:out_of_reach(angle("pan", 180.004119))]
}

test "reach goes by the corrected and turned angle, even in the dark" {
  frame = Spot { pan: 0xcccc, dimmer: u8(each(0, 255)) }.frame()  // 162°
  mount = Mount { pan: Correction { offset: 54 } }
  expect translate(touring_spot(), house_spot(), frame, Aim { pose: Pose { mount } }).notes
    == [:out_of_reach(angle("pan", 216))]

  pose = Pose { mount, half_turns: -2 }
  turned = translate(touring_spot(), house_spot(), frame, Aim { pose })
  expect turned.notes == [] and turned.shown.readings[2].passes_for(angle("pan", -144))
}

test "a row that reveals a flip has that as its last note" {
  (frame, pose) = (Spot { magenta: 255 }.frame(), Pose { half_turns: -1 })
  expect translate(touring_spot(), house_spot(), frame, Aim { pose }).notes == [:color]
  expect translate(touring_spot(), house_spot(), frame, Aim { pose, reveals_flip: true }).notes
    == [:color, :flip]
}

test "a lamp that doesn't move reaches no angle" {
  expect notes_on(house_par(), Spot { pan: 0, tilt: 65535 })
    == [:out_of_reach(angle("pan", -270)), :out_of_reach(angle("tilt", 135))]
}

test "an angle that falls between a coarse control's steps is reported" {
  coarse = lamp(["<angle axis='pan' from='0' to='2' start='-270' end='270'/>"])
  expect notes_on(coarse, Spot { pan: 0xcccc }).has(:missed(angle("pan", 162)))
}

test "what the audience would miss is reported, unless the lamp is dark" {
  spot = Spot { shutter: 160, gobo: 60, magenta: 255 }
  strobe = Reading { meaning: :strobe, amount: 25 }
  expect notes_on(house_spot(), spot) == [:missed(strobe), :missed(effect("waves")), :color]
  expect notes_on(house_spot(), Spot { ..spot, dimmer: 0 }) == []
}

test "a reset is reported, even in the dark" {
  expect notes_on(touring_spot(), Spot { service: 200, dimmer: 0 }) == [:reset]
}

test "a level that can't be matched is reported, and so is a glow that goes out" {
  switch = lamp([one_range_switch])
  expect notes_on(switch, Spot { dimmer: each(u8(1), 128, 252) }).has(:brightness)
  expect not notes_on(switch, Spot { dimmer: each(u8(0), 253, 255) }).has(:brightness)
}

test "a color is reported once it's more than 0.05 away" {
  expect notes_on(house_spot(), Spot { yellow: 12 }) == []        // 0.047 from open white
  expect notes_on(house_spot(), Spot { yellow: 13 }) == [:color]  // 0.051
}

test "an effect that can't be taken out is reported" {
  stuck = lamp(["<effect name='dots' from='0' to='255'/>"])
  expect notes_on(stuck, Spot {}).has(:unwanted(effect("dots")))
}

test "a color that loses its wheel to a gobo is reported" {
  one_wheel = lamp([
    """
      <open from='0' to='0'/><color name='red' rgb='#ff0000' from='1' to='1'/>
      <effect name='leaves' from='2' to='2'/>
      """,
  ])
  red = Spot { magenta: 255, yellow: 255 }
  expect not notes_on(one_wheel, red).has(:color)
  expect notes_on(one_wheel, Spot { ..red, gobo: 20 }).has(:color)
}

const gobo_wheel = "<open from='0' to='9'/><effect name='leaves' from='10' to='255'/>"
const leaves_on_top = "<effect name='leaves' from='200' to='255'/>"

test "where the primaries dim, an effect on one's control wins, and the level is reported" {
  blue = "<blue from='0' to='199' start='0' end='100'/>{leaves_on_top}"
  substitute = lamp([emitters[0], emitters[1], blue])
  translation = translate(lamp([percent_dimmer, gobo_wheel]), substitute, [20, 15])
  expect translation.frame == [51, 51, 227] and translation.notes == [:brightness, :color]
}

test "an effect that's lost to the dimmer's control is reported, though a wheel is free" {
  spot = lamp([percent_dimmer + leaves_on_top, gobo_wheel])
  translation = translate(spot, spot, [50, 15])
  expect translation.frame == [50, 0] and translation.notes == [:missed(effect("leaves"))]
}

test "a lamp stands in for itself with no notes" (spot: Spot) {
  described = Spot { ..spot, gobo: spot.gobo % 80, service: 0 }
  translation = translate(touring_spot(), touring_spot(), described.frame())
  expect translation.notes == []
  expect translation.frame[..4] == described.frame()[..4]
  is_flagged_out = spot.cyan == 255 and spot.magenta == 255 and spot.yellow == 255
  expect translation.frame[4] == if is_flagged_out { 0 } else { spot.dimmer }
  expect translation.frame[6..9] == described.frame()[6..9]
}

test "a level is reported only once it's more than 1 point away" {
  original = lamp(["<brightness from='0' to='200' start='0' end='100'/>"])
  full = lamp(["<open from='0' to='255'/>"])
  expect translate(original, full, [198]).notes == []
  expect translate(original, full, [197]).notes == [:brightness]
}

test "the limit of 1 point is the same at every level" {
  (wanted, step) = (each(3..=98), each(-2..=2))
  original = lamp([percent_dimmer])
  fixed = lamp(["<brightness from='0' to='0' start='{wanted + step}' end='{wanted + step}'/>"])
  expect translate(original, fixed, [u8(wanted)]).notes.has(:brightness) == (step.abs() > 1)
}
