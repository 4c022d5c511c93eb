// How a lamp is hung, and what that does to its pan and tilt.
import ./range { Number }

// In degrees.
pub type Offset = Number where -360 <= it <= 360

pub data Correction { is_inverted: Bool = false, offset: Offset = 0 }

// What a lamp may do to light a spot that's beyond its travel.
pub type Reach = stop | turn | flip

// By default, the lamp hangs as the original did.
pub data Mount {
  pan: Correction = Correction {},
  tilt: Correction = Correction {},
  reach: Reach = :stop,
}
