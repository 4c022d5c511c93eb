// What a lamp does on stage, whichever channels make it do that.
import ./profile { Control, Profile }
import ./range { Amount, Meaning, Primary, distance }
import ./tint { Tint }

// What one control is doing.
pub data Reading { meaning: Meaning, amount: Amount }

// In millionths of a degree.
const angle_tolerance = 500_000

// Whether this is near enough to count as the same, and not as an approximation. That's within half
// a degree for an angle, and within 5% for anything else.
pub fn Reading.passes_for(self, wanted: Reading) -> Bool {
  miss = distance(@amount, wanted.amount)
  @meaning == wanted.meaning
    and if @meaning is :angle(_) {
      miss <= angle_tolerance
    } else {
      miss * 20 <= wanted.amount.units.abs()
    }
}

pub const shut = Reading { meaning: :closed, amount: 0 }
pub const dimmed_out = Reading { meaning: :brightness, amount: 0 }

// One reading for each of the lamp's controls. The original's may end with more, for what its
// controls also count as.
pub data Look { readings: List<Reading> }

pub fn reading_of(control: Control, value: u16) -> Reading? {
  proved require control.has_ordered_ranges()
  claim (result is none) == control.ranges.all(range => not range.has(value))
  claim every range in control.ranges {
    if range.has(value) {
      result == Reading { meaning: range.meaning, amount: range.amount_at(value) }
    }
  }

  range = try control.ranges.first_where(range => range.has(value))
  Reading { meaning: range.meaning, amount: range.amount_at(value) }
}

// Whether a lamp of this model has this look when it's sent this frame.
pub spec fn shows(profile: Profile, frame: [u8], look: Look) -> Bool {
  frame.size == profile.channel_count
    and look.readings.size == profile.controls.size
    and every i, control in profile.controls {
      reading_of(control, control.value_in(frame)) == look.readings[i]
    }
}

// Like `shows`, for the original. A shutter on a reset also counts as closed, and a dimmer that's
// closed or on a reset as at 0.
pub spec fn asks_for(profile: Profile, frame: [u8], look: Look) -> Bool {
  count = profile.controls.size
  frame.size == profile.channel_count
    and look.readings.size >= count
    and (every i, control in profile.controls {
      reading_of(control, control.value_in(frame)) == look.readings[i]
    })
    and look.readings[count..].all(extra => extra == shut or extra == dimmed_out)
    and look.readings[count..].has(shut)
      == profile.controls.any(control => counts_as_shut(control, frame))
    and look.readings[count..].has(dimmed_out)
      == profile.controls.any(control => counts_as_dimmed_out(control, frame))
}

spec fn counts_as_shut(control: Control, frame: [u8]) -> Bool {
  control.offers(:closed) and is_on(control, :reset, frame)
}

spec fn counts_as_dimmed_out(control: Control, frame: [u8]) -> Bool {
  control.offers(:brightness) and (is_on(control, :closed, frame) or is_on(control, :reset, frame))
}

spec fn is_on(control: Control, meaning: Meaning, frame: [u8]) -> Bool {
  reading_of(control, control.value_in(frame)) is some(reading) and reading.meaning == meaning
}

pub data UnknownValue { control: Text, value: u16 }

// A value in a gap between ranges is refused, since nobody can say whether the lamp is dark there.
pub fn decode(profile: Profile, frame: [u8]) -> Look {
  require frame.size == profile.channel_count
  claim fails
    == profile.controls.any(control => reading_of(control, control.value_in(frame)) is none)
  claim if succeeds { asks_for(profile, frame, result) }

  var readings = List<Reading>(), is_shut = false, is_dimmed_out = false
  for at, control in profile.controls {
    invariant is_shut == profile.controls[..at].any(done => counts_as_shut(done, frame))
    invariant is_dimmed_out == profile.controls[..at].any(done => counts_as_dimmed_out(done, frame))

    value = control.value_in(frame)
    reading = reading_of(control, value) else fail UnknownValue { control: control.name, value }
    if reading.meaning is :reset and control.offers(:closed) { is_shut = true }
    if reading.meaning is :closed | :reset and control.offers(:brightness) { is_dimmed_out = true }
    readings.push(reading)
  }

  if is_shut { readings.push(shut) }
  if is_dimmed_out { readings.push(dimmed_out) }
  Look { readings }
}

// Whether it's closed, or a dimmer at 0%.
pub fn Reading.stops_light(self) -> Bool { @meaning is :closed or self == dimmed_out }

pub fn Reading.is_effect_on(self) -> Bool { @meaning is :effect(_) and @amount != 0 }

pub fn Reading.blocks(self, primary: Primary) -> Bool {
  match @meaning {
    :closed => true
    :brightness => @amount == 0
    :primary(own) => own == primary and @amount == 0
    :color(filter) => filter.passes(primary) == 0
    :clear | :angle(_) | :effect(_) | :strobe | :reset => false
  }
}

pub fn Look.blocks(self, primary: Primary) -> Bool {
  @readings.any(reading => reading.blocks(primary))
}

// A lamp is dark when something stops each of the three primaries.
pub fn Look.is_dark(self) -> Bool {
  claim result == every primary: Primary {
    any reading in @readings {
      reading.meaning is :closed
        or (reading.meaning is :brightness and reading.amount == 0)
        or (reading.meaning == :primary(primary) and reading.amount == 0)
        or (reading.meaning is :color(filter) and filter.passes(primary) == 0)
    }
  }

  @blocks(:red) and @blocks(:green) and @blocks(:blue)
}

// Whether its colors would make it dark, whatever its dimmer and its shutter did.
pub fn Look.is_dark_by_color(self) -> Bool {
  Primary.all.all(primary => @readings.any(reading => {
    reading.meaning is :primary(_) | :color(_) and reading.blocks(primary)
  }))
}

// Whether it would be dark with its primaries at full.
pub fn Look.is_dark_without_primaries(self) -> Bool {
  Primary.all.all(primary => @readings.any(reading => {
    reading.meaning is not :primary(_) and reading.blocks(primary)
  }))
}

pub spec fn Look.is_closed_by(self, control: Int) -> Bool {
  @readings.get(control) is some(own) and own.meaning is :closed
}

// Whether this control is closed, or at 0%.
pub spec fn Look.is_stopped_by(self, control: Int) -> Bool {
  @readings.get(control) is some(own)
    and (own.meaning is :closed or (own.meaning is :brightness and own.amount == 0))
}

pub spec fn Look.has_no_effect_on(self, control: Int) -> Bool {
  @readings.get(control) is some(own) and (own.meaning is not :effect(_) or own.amount == 0)
}

// Whether the lamp neither strobes nor resets.
pub spec fn Look.is_steady(self) -> Bool {
  @readings.all(reading => not reading.meaning.is_hazard())
}

// How far up the dimmer is, from 0 to 1. A lamp with no dimmer is at full.
pub fn Look.dimmer(self) -> F64 {
  var level = 1.0
  for reading in @readings {
    if reading.meaning is :brightness { level *= fraction(reading.amount) }
  }

  level
}

pub fn Look.tint(self) -> Tint {
  var tint = Tint {}
  for reading in @readings {
    match reading.meaning {
      :color(filter) => tint = tint.through(Tint.of_filter(filter))
      :primary(primary) => tint = tint.through(Tint.of_primary(primary, fraction(reading.amount)))
      :clear | :closed | :brightness | :angle(_) | :effect(_) | :strobe | :reset => {}
    }
  }

  tint
}

// The level of the beam's strongest primary while the shutter is open, from 0 to 1.
pub fn Look.level(self) -> F64 { @dimmer() * @tint().peak() }

pub fn fraction(percent: Amount) -> F64 { F64(percent.units) / 100_000_000.0 }

// No lamp goes beyond full, so a level above 1 is 100%.
pub fn percent(level: F64) -> Amount {
  Amount.units((level * 100_000_000.0).round().to_int_clamped(0, 100_000_000))
}
