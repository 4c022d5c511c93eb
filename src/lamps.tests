// Lamps for the other tests.
import ./profile { Profile }
import ./profile_xml

pub const touring_spot_xml: [u8] = embed "../examples/touring-spot.xml"
pub const house_spot_xml: [u8] = embed "../examples/house-spot.xml"
pub const house_par_xml: [u8] = embed "../examples/house-par.xml"

pub fn touring_spot() -> Profile { profile_xml.read(touring_spot_xml) }
pub fn house_spot() -> Profile { profile_xml.read(house_spot_xml) }
pub fn house_par() -> Profile { profile_xml.read(house_par_xml) }

// Each of these is the ranges of one control.
pub const dimmer = "<brightness from='0' to='255' start='0' end='100'/>"
pub const percent_dimmer = "<brightness from='0' to='100' start='0' end='100'/>"
pub const glow = "<brightness from='0' to='255' start='5' end='100'/>"
pub const switch = "<brightness from='0' to='0' start='0' end='0'/><open from='1' to='1'/>"
pub const one_range_switch = "<brightness from='0' to='1' start='0' end='100'/>"

pub const shutter =
  "<closed from='0' to='19'/><open from='20' to='199'/><reset from='200' to='255'/>"

// An axis that runs between these angles, over the values from 0 to `last`.
pub fn sweep(axis: Str, start: Int, end: Int, last: Int = 99) -> Text {
  "<angle axis='{axis}' from='0' to='{last}' start='{start}' end='{end}'/>"
}

// A control for each of red, green and blue. Emitters rise, and cyan, magenta and yellow flags
// fall.
pub const emitters: List<Text> = primary_controls(0, 100)
pub const flags: List<Text> = primary_controls(100, 0)

fn primary_controls(start: Int, end: Int) -> List<Text> {
  ["red", "green", "blue"].map(tag => "<{tag} from='0' to='255' start='{start}' end='{end}'/>")
}

// A lamp with one channel for each of these lists of ranges. Its controls are named c1, c2 and so
// on.
pub fn lamp_xml(controls: [Text], name: Str = "Lamp") -> Text {
  var xml = "<fixture name='{name}' channels='{controls.size}'>"
  for i, ranges in controls {
    xml.add("<control name='c{i + 1}' channel='{i + 1}'>{ranges}</control>")
  }

  xml + "</fixture>"
}

pub fn lamp(controls: [Text]) -> Profile { profile_xml.read(lamp_xml(controls)) }

// Three emitters, and then these controls.
pub fn par(others: [Text]) -> Profile { lamp(emitters + others) }

// These controls, and then three flags.
pub fn wash(others: [Text]) -> Profile { lamp(others + flags) }

// The values of the touring spot's controls. By default it's centered, at full and in open white.
pub data Spot {
  pan: u16 = 32768,
  tilt: u16 = 32768,
  dimmer: u8 = 255,
  shutter: u8 = 40,
  cyan: u8 = 0,
  magenta: u8 = 0,
  yellow: u8 = 0,
  gobo: u8 = 0,
  frost: u8 = 0,
  service: u8 = 0,
}

pub fn Spot.frame(self) -> List<u8> {
  rest = [@dimmer, @shutter, @cyan, @magenta, @yellow, @gobo, @frost, @service]
  concat([@pan.be_bytes(), @tilt.be_bytes(), rest])
}
