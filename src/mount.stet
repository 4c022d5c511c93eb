// How a lamp is hung, and what that does to its pan and tilt.
import ./look { Look, Reading }
import ./range { Amount, Number }

// In degrees.
pub type Offset = Number where -360 <= it <= 360

pub data Correction { is_inverted: Bool = false, offset: Offset = 0 }

fn Correction.apply(self, angle: Number) -> Number {
  if @is_inverted { @offset - angle } else { @offset + angle }
}

// What a lamp may do to light a spot that's beyond its travel.
pub type Reach = stop | turn | flip

// By default, the lamp hangs as the original did.
pub data Mount {
  pan: Correction = Correction {},
  tilt: Correction = Correction {},
  reach: Reach = :stop,
}

const half_turn: Number = 180

// Each adds 180° to the pan and negates the tilt, which lights the same spot.
pub type HalfTurns = Int where -4 <= it <= 4

pub fn is_flip(half_turns: HalfTurns) -> Bool { half_turns % 2 != 0 }

// How a lamp is held in one cue. The default changes no angle.
pub data Pose { mount: Mount = Mount {}, half_turns: HalfTurns = 0 }

// The look that lights the same spot from this pose.
pub fn Pose.apply(self, take look: Look) -> Look {
  claim is_posed(look, self, result)
  claim result.is_dark() == look.is_dark()
  claim self != Pose {} or result == look

  var posed = look
  for edit reading in posed.readings { reading.amount = @amount_for(reading) }
  posed
}

pub fn Pose.amount_for(self, reading: Reading) -> Amount {
  claim result.units == posed_units(reading, self)

  match reading.meaning {
    :angle("pan") => @mount.pan.apply(reading.amount) + half_turn * @half_turns
    :angle("tilt") if is_flip(@half_turns) => -@mount.tilt.apply(reading.amount)
    :angle("tilt") => @mount.tilt.apply(reading.amount)
    else => reading.amount
  }
}

// Each pan and tilt is corrected and then turned, and all else is as it was.
pub spec fn is_posed(look: Look, pose: Pose, posed: Look) -> Bool {
  posed.readings.size == look.readings.size and every i, reading in look.readings {
    posed.readings[i].meaning == reading.meaning
      and posed.readings[i].amount.units == posed_units(reading, pose)
  }
}

pub spec fn posed_units(reading: Reading, pose: Pose) -> Int {
  if reading.meaning == :angle("pan") {
    corrected_units(reading, pose.mount.pan) + 180_000_000 * pose.half_turns
  } else if reading.meaning == :angle("tilt") {
    tilt = corrected_units(reading, pose.mount.tilt)
    if pose.half_turns is -3 | -1 | 1 | 3 { -tilt } else { tilt }
  } else {
    reading.amount.units
  }
}

spec fn corrected_units(angle: Reading, correction: Correction) -> Int {
  sign = if correction.is_inverted { -1 } else { 1 }
  sign * angle.amount.units + correction.offset.units
}
