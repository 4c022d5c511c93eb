// The exact values that a dark cue gets, on each kind of substitute.
import ./lamps {
  Spot, dimmer, emitters, glow, house_par, house_spot, lamp, one_range_switch, par, shutter, switch,
  touring_spot, wash,
}
import ./translation { translate }

const shut_glow = "<closed from='0' to='9'/><brightness from='10' to='255' start='5' end='100'/>"

const scanner = """
  <closed from='0' to='9'/><brightness from='10' to='199' start='0' end='100'/>
  <reset from='200' to='255'/>
  """

const white = "<effect name='white' from='0' to='255' start='0' end='100'/>"

const gobos = """
  <open from='0' to='9'/><effect name='leaves' from='10' to='19'/><closed from='20' to='255'/>
  """

fn frame_for(original: Profile, substitute: Profile, frame: [u8]) -> List<u8> {
  translate(original, substitute, frame).frame
}

fn from_spot(substitute: Profile, spot: Spot) -> List<u8> {
  frame_for(touring_spot(), substitute, spot.frame())
}

// What makes a cue dark in the original.

test "a dimmer's control that's closed or on a reset takes the dimmer down and closes the shutter" {
  (original, spot) = (lamp([scanner]), lamp([dimmer, shutter]))
  (closed, resetting) = (translate(original, spot, [0]), translate(original, spot, [230]))
  expect resetting.frame == [0, 0] and resetting.notes == [:reset]
  expect closed.frame == [0, 0] and closed.notes == []
}

test "a shutter on a reset is closed, and leaves the dimmer up" {
  spot = lamp([dimmer, shutter])
  translation = translate(spot, spot, [51, 230])
  expect translation.frame == [51, 0] and translation.notes == [:reset]
}

test "a dimmer on a reset is at 0, and leaves the shutter open" {
  original =
    lamp(["<brightness from='0' to='199' start='0' end='100'/><reset from='200' to='255'/>"])
  translation = translate(original, lamp([dimmer, shutter]), [230])
  expect translation.frame == [0, 109] and translation.notes == [:reset]
}

test "a substitute that can't go dark refuses a reset on the shutter" {
  (spot, substitute) = (lamp([dimmer, shutter]), lamp([glow]))
  expect frame_for(spot, substitute, [255, 100]) == [255]
  expect translate(spot, substitute, [255, 230]) fails CannotGoDark {}
}

test "a reset on another control, or an idle dimmer or shutter, is still lit" {
  original = lamp([
    "<closed from='0' to='0'/><brightness from='1' to='9' start='0' end='100'/><idle from='10' to='10'/>",
    "<idle from='0' to='0'/><reset from='1' to='1'/>",
  ])

  expect frame_for(original, lamp([dimmer, shutter]), [10, each(u8(0), 1)]) == [255, 109]
}

test "a reset on a primary or a color wheel passes all its light, even between blackouts" {
  reset = "<reset from='251' to='255'/>"
  red = "<red from='0' to='250' start='0' end='100'/>{reset}"
  original = lamp([red, emitters[1], emitters[2]])
  expect frame_for(original, house_par(), [0, 0, 0]) == [0, 0, 0]
  expect frame_for(original, house_par(), [255, 0, 0]) == [255, 0, 0]

  wheel = lamp(["<color name='blank' rgb='#000000' from='0' to='9'/>{reset}"])
  expect frame_for(wheel, house_par(), [0]) == [0, 0, 0]
  expect frame_for(wheel, house_par(), [255]) == [255, 255, 255]
}

test "an emitter whose off is written as closed puts the whole lamp out" {
  blue = "<closed from='0' to='4'/><blue from='5' to='255' start='0' end='100'/>"
  expect frame_for(lamp([emitters[0], emitters[1], blue]), lamp([dimmer]), [255, 0, 0]) == [0]
}

// What a dark cue keeps.

test "a dark cue still sets the angles for the next one" {
  dark = each(Spot { dimmer: 0 }, Spot { shutter: 0 })
  expect from_spot(house_spot(), Spot { ..dark, pan: 0xcccc, tilt: 0x3333 })[3..7]
    == [0xf3, 0xde, 0x32, 0x40]
}

test "a dark cue still sets the color for the next one" {
  expect from_spot(house_spot(), Spot { dimmer: 0, magenta: 255, yellow: 255 })[7] == 29
}

// Following the shutter, and stopping the beam.

test "a fade to black stays a fade, and a snap stays a snap" {
  expect from_spot(house_spot(), Spot { dimmer: 0 })[..3] == [228, 0, 0]
  expect from_spot(house_spot(), Spot { shutter: 0 })[..3] == [14, 255, 255]
}

test "the shutter closes, and not a wheel or a dimmer that's listed before it" {
  spot = lamp([gobos, dimmer, shutter])
  translation = translate(spot, spot, [15, 255, 0])
  expect translation.frame == [14, 255, 0] and translation.notes == []

  both = lamp([scanner, shutter])
  expect frame_for(both, both, [199, 0]) == [199, 0]
}

test "with no plain shutter, a dimmer's control closes before a wheel" {
  spot = lamp([gobos, dimmer, shutter])
  expect frame_for(spot, lamp([gobos, scanner]), [15, 255, 0]) == [14, 0]
  expect frame_for(spot, lamp([gobos, dimmer]), [15, 255, 0]) == [137, 255]
}

test "a dark lamp stays dark, by whatever the substitute has" {
  spot =
    each(Spot { dimmer: 0 }, Spot { shutter: 0 }, Spot { cyan: 255, magenta: 255, yellow: 255 })
  expect from_spot(lamp(["<brightness from='0' to='255' start='100' end='0'/>"]), spot) == [255]
  expect from_spot(lamp([shutter]), spot) == [0]
  expect from_spot(house_par(), spot) == [0, 0, 0]

  expect from_spot(lamp([glow, shutter]), spot)[1] == 0
  expect from_spot(lamp([glow]), spot) fails CannotGoDark {}
}

test "a wheel's black slot is a blackout" {
  wheel = lamp(["<open from='0' to='0'/><color name='blank' rgb='#000000' from='1' to='1'/>"])
  expect from_spot(wheel, Spot { dimmer: 0 }) == [1]
  expect from_spot(wheel, Spot {}) == [0]
}

test "a lamp whose primaries all rise fades to black with its shutter open" {
  spot = lamp([dimmer, shutter])
  expect frame_for(spot, par([shutter]), [0, 100]) == [0, 0, 0, 109]
  expect frame_for(spot, par([shutter]), [0, 0]) == [0, 0, 0, 0]
}

test "behind a dimmer that stops at 20%, the shutter closes and the primaries stay up" {
  gate = "<closed from='0' to='9'/><open from='10' to='255'/>"
  weak = "<brightness from='0' to='255' start='20' end='100'/>"
  translation = translate(lamp([dimmer]), lamp([gate] + emitters + [weak]), [0])
  expect translation.frame == [0, 255, 255, 255, 0] and translation.notes == []
}

// Taking the dimmers out.

test "a blinder's two dimmers both go out" {
  translation = translate(lamp([dimmer]), lamp([dimmer, dimmer]), [0])
  expect translation.frame == [0, 0] and translation.notes == []
}

test "each of several dimmers stops the light if it can, whatever made the cue dark" {
  (original, substitute) =
    (lamp([dimmer, shutter]), lamp([shutter, dimmer, shut_glow, switch, glow]))
  expect frame_for(original, substitute, [0, 100]) == [109, 0, 0, 0, 255]
  expect frame_for(original, substitute, [255, 0]) == [0, 0, 0, 0, 255]
  expect frame_for(original, substitute, [51, 100]) == [109, 51, 255, 1, 255]
}

test "a blackout by red, green and blue takes the dimmer down behind the flags" {
  translation = translate(house_par(), wash([dimmer]), [0, 0, 0])
  expect translation.frame == [0, 255, 255, 255] and translation.notes == []

  // The dimmer, the shutter, which stays open, and the flags.
  expect frame_for(house_par(), touring_spot(), [0, 0, 0])[4..9] == [0, 47, 255, 255, 255]
  expect frame_for(house_par(), touring_spot(), [0, 0, 1])[4..9] == [255, 47, 255, 255, 254]
}

test "so does a black slot, or two filters with no color in common" {
  wheels = lamp([
    dimmer,
    "<color name='red' rgb='#ff0000' from='0' to='0'/><color name='blank' rgb='#000000' from='1' to='1'/>",
    "<open from='0' to='0'/><color name='cyan' rgb='#00ffff' from='1' to='1'/>",
  ])

  frame = each([u8(51), 1, 0], [u8(51), 0, 1])
  expect frame_for(wheels, wash([dimmer]), frame) == [0, 255, 255, 255]
}

test "even on the same lamp, closed flags take the dimmer down" {
  spot = Spot { dimmer: 1, shutter: 0, cyan: 255, magenta: 255, yellow: 255 }
  translation = translate(touring_spot(), touring_spot(), spot.frame())
  expect translation.frame[4..9] == [0, 0, 255, 255, 255] and translation.notes == []
}

test "behind the flags, a dimmer goes out only if it fades to 0 or is the shutter" {
  off = "<brightness from='0' to='0' start='0' end='0'/>"
  (control, value) = each(
    ("{off}<brightness from='1' to='255' start='1' end='100'/>", 0),
    ("<brightness from='0' to='2' start='100' end='0'/>", 2),
    (one_range_switch, 1),
    ("{off}<brightness from='1' to='1' start='100' end='100'/>", 1),
    (switch, 1),
    (glow, 255),
    (shut_glow, 0),
    ("{off}<closed from='1' to='1'/>", 0),
  )
  expect frame_for(house_par(), wash([control]), [0, 0, 0]) == [u8(value), 255, 255, 255]
}

test "a dimmer that can only close stays up, unless it's the shutter behind flags" {
  expect frame_for(house_par(), wash([shut_glow, shutter]), [0, 0, 0]) == [255, 0, 255, 255, 255]
  expect frame_for(house_par(), par([shut_glow]), [0, 0, 0]) == [0, 0, 0, 255]
}

test "a switch that's one range takes a lit cue's level, but stays on in a blackout by color" {
  (original, substitute) = (lamp([dimmer] + emitters), lamp([one_range_switch] + emitters))
  lit = translate(original, substitute, [153, 255, 255, 255])
  expect lit.frame == [1, 255, 255, 255] and lit.notes == [:brightness]

  dark = translate(original, substitute, [255, 0, 0, 0])
  expect dark.frame == [1, 0, 0, 0] and dark.notes == []
}

// Backing up the flags.

test "the shutter closes behind the flags, unless a dimmer is out" {
  translation = translate(lamp([dimmer]), wash([shutter]), [0])
  expect translation.frame == [0, 255, 255, 255] and translation.notes == []
  expect frame_for(house_par(), wash([shutter, glow]), [0, 0, 0]) == [0, 255, 255, 255, 255]
  expect frame_for(house_par(), wash([shutter, switch]), [0, 0, 0]) == [0, 1, 255, 255, 255]

  expect frame_for(house_par(), wash([shutter, dimmer]), [0, 0, 0]) == [109, 0, 255, 255, 255]
  expect frame_for(lamp([dimmer]), wash([shutter, switch]), [0]) == [109, 0, 255, 255, 255]
  expect frame_for(lamp([dimmer]), wash([shutter]), [1]) == [109, 254, 254, 254]
}

test "a flag may fall in steps" {
  (first, second, gate) = each(
    ("red start='100' end='100'", "red start='0' end='0'", 0),
    ("open", "red start='0' end='0'", 0),
    ("red start='0' end='0'", "red start='100' end='100'", 109),
    ("red start='0' end='0'", "open", 109),
    ("idle", "red start='0' end='100'", 109),
  )
  red = "<{first} from='0' to='9'/><{second} from='10' to='19'/>"
  expect frame_for(lamp([dimmer]), lamp([shutter, red, emitters[1], emitters[2]]), [0])[0]
    == u8(gate)
}

// Taking the effects out.

test "white goes out with the primaries, where the show's dimmer or shutter is out" {
  (level, gate) = each((0, 100), (10, 100), (230, 100), (199, 0), (199, 230))
  frame = [u8(255), 255, 255, 255, u8(level), u8(gate)]
  translation = translate(par([white, scanner, shutter]), par([white]), frame)
  expect translation.frame == [0, 0, 0, 0] and translation.notes.all(note => note == :reset)
}

test "any other dark cue keeps its effects, and a lit one doesn't dim them" {
  original = par([white, dimmer])
  expect frame_for(original, par([white]), [0, 0, 0, 255, 255]) == [0, 0, 0, 255]
  expect frame_for(original, par([white]), [255, 255, 255, 255, 51]) == [51, 51, 51, 255]

  blank = "<color name='blank' rgb='#000000' from='0' to='0'/>"
  substitute = par([white, each(dimmer, switch, shut_glow, blank)])
  expect frame_for(original, substitute, [255, 255, 255, 255, 0])[3..] == [255, 0]
}

test "an effect goes off by whatever its control has, except a strobe or a reset" {
  on = "<effect name='white' from='10' to='255' start='5' end='100'/>"
  (others, value) = each(
    ("<closed from='0' to='0'/><idle from='1' to='1'/>", 1),
    ("<color name='red' rgb='#ff0000' from='2' to='2'/>", 2),
    ("<effect name='spin' from='0' to='6' start='-9' end='9'/>", 3),
    ("<closed from='0' to='0'/>", 0),
    ("<reset from='0' to='0'/><strobe from='1' to='2' start='1' end='2'/>", 255),
  )
  expect frame_for(lamp([white, dimmer]), par([on + others]), [255, 0]) == [0, 0, 0, u8(value)]
}

test "a white emitter with no off still shines, with no note" {
  stuck = "<effect name='white' from='0' to='255' start='5' end='100'/>"
  translation = translate(lamp([white, dimmer]), par([stuck]), [255, 0])
  expect translation.frame == [0, 0, 0, 255] and translation.notes == []
}

test "an effect on a primary's control doesn't take that off 0" {
  red = "<red from='0' to='9' start='0' end='100'/>"
  green = "<green from='0' to='9' start='0' end='100'/>"
  blue = """
    <open from='0' to='0'/><blue from='1' to='9' start='0' end='100'/>
    <effect name='white' from='10' to='255' start='0' end='100'/>
    """
  expect frame_for(lamp([white, dimmer]), lamp([red, green, blue]), [255, 0]) == [0, 0, 1]
}

test "behind a shutter that backs up the flags, the effects stay" {
  expect frame_for(lamp([white, dimmer]), wash([shutter, white]), [51, 0]) == [0, 51, 255, 255, 255]
  expect frame_for(lamp([white, dimmer]), wash([white]), [51, 0]) == [0, 255, 255, 255]
}
