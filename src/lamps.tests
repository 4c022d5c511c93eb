// Lamps for the other tests.
import ./profile { Profile }
import ./profile_xml

pub const touring_spot_xml: [u8] = embed "../examples/touring-spot.xml"
pub const house_spot_xml: [u8] = embed "../examples/house-spot.xml"
pub const house_par_xml: [u8] = embed "../examples/house-par.xml"

pub fn touring_spot() -> Profile { profile_xml.read(touring_spot_xml) }
pub fn house_spot() -> Profile { profile_xml.read(house_spot_xml) }
pub fn house_par() -> Profile { profile_xml.read(house_par_xml) }

// A lamp with one channel for each of these lists of ranges.
pub fn lamp(controls: [Str]) -> Profile {
  var xml = "<fixture name='Lamp' channels='{controls.size}'>"
  for i, ranges in controls {
    xml.add("<control name='c{i + 1}' channel='{i + 1}'>{ranges}</control>")
  }

  profile_xml.read(xml + "</fixture>")
}

// The values of the touring spot's controls. By default it's centered, at full and in open white.
pub data Spot {
  pan: u16 = 32768,
  tilt: u16 = 32768,
  dimmer: u8 = 255,
  shutter: u8 = 40,
  cyan: u8 = 0,
  magenta: u8 = 0,
  yellow: u8 = 0,
  gobo: u8 = 0,
  frost: u8 = 0,
  service: u8 = 0,
}

pub fn Spot.frame(self) -> List<u8> {
  rest = [@dimmer, @shutter, @cyan, @magenta, @yellow, @gobo, @frost, @service]
  concat([@pan.be_bytes(), @tilt.be_bytes(), rest])
}
