// The exact values that a dark cue gets, on each kind of substitute.
import ./lamps { lamp }
import ./profile { Profile }
import ./translation { translate }

const dimmer = "<brightness from='0' to='255' start='0' end='100'/>"
const glow = "<brightness from='0' to='255' start='5' end='100'/>"
const shut_glow = "<closed from='0' to='9'/><brightness from='10' to='255' start='5' end='100'/>"
const switch = "<brightness from='0' to='0' start='0' end='0'/><open from='1' to='1'/>"
const shutter = "<closed from='0' to='19'/><open from='20' to='199'/><reset from='200' to='255'/>"

fn frame_for(original: Profile, substitute: Profile, frame: [u8]) -> List<u8> {
  translate(original, substitute, frame).frame
}

test "a blinder's two dimmers both go out" {
  translation = translate(lamp([dimmer]), lamp([dimmer, dimmer]), [0])
  expect translation.frame == [0, 0] and translation.notes == []
}

test "each of several dimmers stops the light if it can, whatever made the cue dark" {
  (original, substitute) =
    (lamp([dimmer, shutter]), lamp([shutter, dimmer, shut_glow, switch, glow]))
  expect frame_for(original, substitute, [0, 100]) == [109, 0, 0, 0, 255]
  expect frame_for(original, substitute, [255, 0]) == [0, 0, 0, 0, 255]
  expect frame_for(original, substitute, [51, 100]) == [109, 51, 255, 1, 255]
}
