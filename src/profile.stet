// A fixture model: its controls, and the channels that carry them.
import ./range { Amount, Meaning, Primary, Range }

// A DMX universe has 512 channels. They're counted from 0 here, and from 1 in files.
pub type Channel = Int where 0 <= it < 512

// One value, on one channel or spread over two.
pub data Control { name: Text, coarse: Channel, fine: Channel?, ranges: List<Range> }

pub fn Control.max_value(self) -> u16 {
  if @fine is none { 255 } else { 65535 }
}

pub fn Control.has_channel(self, channel: Int) -> Bool { @coarse == channel or @fine == channel }

pub fn Control.fits(self, channel_count: Int) -> Bool {
  @coarse < channel_count and (@fine else 0) < channel_count and @fine != @coarse
}

pub fn Control.shares_channel(self, other: Control) -> Bool {
  other.has_channel(@coarse) or (@fine is some(fine) and other.has_channel(fine))
}

pub fn Control.offers(self, meaning: Meaning) -> Bool {
  @ranges.any(range => range.meaning == meaning)
}

pub spec fn Control.dims_to_zero(self) -> Bool {
  any range in @ranges {
    range.meaning is :brightness and min(range.start, range.end) == 0
  }
}

pub spec fn Control.can_stop_light(self) -> Bool { @dims_to_zero() or @offers(:closed) }

pub spec fn Control.can_stop_effects(self) -> Bool {
  any range in @ranges {
    if range.meaning is :effect(_) {
      range.start == 0 or range.end == 0
    } else {
      not range.meaning.is_hazard()
    }
  }
}

pub fn Control.has_ordered_ranges(self) -> Bool {
  every i in 0..@ranges.size {
    every j in 0..i { @ranges[j].last < @ranges[i].first }
  }
}

// A frame has one byte for each of a lamp's channels.
pub fn Control.value_in(self, frame: [u8]) -> u16 {
  require @fits(frame.size)
  claim if @fine is some(fine) {
    result / 256 == frame[@coarse] and result % 256 == frame[fine]
  } else {
    result == frame[@coarse]
  }

  if @fine is some(fine) { u16(frame[@coarse]) * 256 + frame[fine] } else { frame[@coarse] }
}

pub type Profile {
  pub readonly name: Text,
  pub readonly channel_count: Size,
  pub readonly controls: List<Control>,
}
  claim every control in @controls { control.fits(@channel_count) }
  claim every i in 0..@controls.size {
    every j in 0..i { not @controls[i].shares_channel(@controls[j]) }
  }

  // So no channel of a frame is left at a value whose meaning is unknown.
  claim every channel in 0..@channel_count {
    @controls.any(control => control.has_channel(channel))
  }

  // A value has at most one meaning, so no strobe or reset can hide behind another range.
  claim every control in @controls { control.has_ordered_ranges() }
  claim every control in @controls {
    every range in control.ranges { range.last <= control.max_value() }
  }

  // Every control has somewhere safe to rest.
  claim every control in @controls { control.ranges.any(range => not range.meaning.is_hazard()) }

  // The lamp has one cell, so a primary at 0 isn't shining from somewhere else.
  claim every i in 0..@controls.size {
    every j in 0..i {
      every range in @controls[i].ranges {
        range.meaning is not :primary(_) or not @controls[j].offers(range.meaning)
      }
    }
  }

pub data InvalidProfile { reason: Text }

pub fn Profile.new(name: Str, channel_count: Size, controls: [Control]) -> Profile {
  claim if succeeds {
    result.channel_count == channel_count and result.controls == controls
  }

  for i, control in controls {
    if control.problem(channel_count) is some(problem) {
      fail InvalidProfile { reason: "control \"{control.name}\": {problem}" }
    }

    if controls[..i].first_where(other => control.shares_channel(other)) is some(other) {
      fail InvalidProfile { reason: "\"{other.name}\" and \"{control.name}\" share a channel" }
    }

    for primary in Primary.all {
      if not control.offers(:primary(primary)) { continue }
      other = controls[..i].first_where(other => other.offers(:primary(primary))) else continue
      both = "\"{other.name}\" and \"{control.name}\""
      fail InvalidProfile { reason: "{primary.name} is on both {both}, so describe just one cell" }
    }
  }

  // A channel that's left out could be anything, even a reset.
  for channel in 0..channel_count {
    if not controls.any(control => control.has_channel(channel)) {
      fail InvalidProfile { reason: "no control describes channel {channel + 1}" }
    }
  }

  Profile { name, channel_count, controls }
}

fn Control.problem(self, channel_count: Size) -> Text? {
  if not @fits(channel_count) {
    "its channels must differ, and be from 1 to {channel_count}"
  } else if not @has_ordered_ranges() {
    "its ranges overlap"
  } else if @ranges.any(range => range.last > @max_value()) {
    "it has no fine channel, so its values end at 255"
  } else if @ranges.all(range => range.meaning.is_hazard()) {
    "it needs a range that isn't a strobe or a reset"
  } else {
    none
  }
}

pub fn Profile.offers(self, meaning: Meaning) -> Bool {
  @controls.any(control => control.offers(meaning))
}

pub fn Profile.reaches(self, meaning: Meaning, amount: Amount) -> Bool {
  @controls.any(
    control => control.ranges.any(range => range.meaning == meaning and range.reaches(amount))
  )
}

pub spec fn Profile.dims_to_zero(self) -> Bool {
  any control in @controls { control.dims_to_zero() }
}

// Whether a control sets the lamp's level, so that its primaries needn't. An on/off switch that's
// written as two ranges doesn't count. One that's written as one range does, though
// `fades_to_zero` rejects it.
pub fn Profile.has_dimmer(self) -> Bool {
  @controls.any(control => control.ranges.any(range => range.is_dimming()))
}

// Whether it has 0% and a level between off and full. Unlike `has_dimmer`, this counts no on/off
// switch, however it's written.
pub fn Control.fades_to_zero(self) -> Bool {
  claim if @dims_to_zero() and @has_level_between() { result }

  @ranges.any(range => range.dims_to_zero())
    and @ranges.any(range => range.is_dimming() and not range.is_one_range_switch())
}

pub spec fn Control.has_level_between(self) -> Bool {
  any range in @ranges {
    any value: u16 {
      range.meaning is :brightness and range.has(value) and 0 < range.amount_at(value) < 100
    }
  }
}

// A flag is a primary that falls as its value rises, over a range or in steps.
pub fn Profile.has_flag(self) -> Bool {
  claim if @has_falling_primary() { result }

  @controls.any(control => {
    control.ranges.any(range => range.meaning is :primary(_) and range.start > range.end)
      or Primary.all.any(primary => control.steps_down(primary))
  })
}

// Whether the primary has only fixed levels, and ends lower than it starts. An open range is 100%.
fn Control.steps_down(self, primary: Primary) -> Bool {
  if not @offers(:primary(primary)) { return false }
  steps = @ranges.filter(range => range.meaning == :primary(primary) or range.meaning is :clear)
  levels: List<Amount> = steps.map(step => if step.meaning is :clear { 100 } else { step.start })
  steps.all(step => step.start == step.end) and levels[0] > levels[levels.size - 1]
}

pub spec fn Profile.has_falling_primary(self) -> Bool {
  any control in @controls {
    any range in control.ranges { range.meaning is :primary(_) and range.start > range.end }
  }
}

// The position of the control that closes the lamp.
pub fn Profile.shutter(self) -> Size? {
  claim (result is not none) == @offers(:closed)
  claim if result is some(index) { index < @controls.size and @is_shutter(@controls[index]) }

  index = try @controls.find_min_by(control => (control.rank_as_shutter(), control.coarse))
  if @controls[index].offers(:closed) { index } else { none }
}

// The lowest is the best.
fn Control.rank_as_shutter(self) -> Int {
  if not @offers(:closed) { return 3 }
  if @ranges.all(range => range.meaning is :closed | :clear | :strobe | :reset) { return 0 }
  if @offers(:brightness) { 1 } else { 2 }
}

// Of the controls that could close, the shutter is one with no other job. Failing that it's a
// dimmer's, and then any other. Ties go to the lowest channel.
pub spec fn Profile.is_shutter(self, own: Control) -> Bool {
  own.offers(:closed) and every other in @controls {
    is_lower = own.coarse <= other.coarse
    if not other.offers(:closed) {
      true
    } else if other.has_no_other_job() {
      own.has_no_other_job() and is_lower
    } else if other.offers(:brightness) {
      own.has_no_other_job() or (own.offers(:brightness) and is_lower)
    } else {
      own.has_no_other_job() or own.offers(:brightness) or is_lower
    }
  }
}

spec fn Control.has_no_other_job(self) -> Bool {
  every range in @ranges {
    range.meaning is not :brightness | :angle(_) | :primary(_) | :color(_) | :effect(_)
  }
}

// Lays out one value for each control as a frame.
pub fn Profile.pack(self, values: [u16]) -> List<u8> {
  require values.size == @controls.size
  require every i, control in @controls { values[i] <= control.max_value() }

  claim result.size == @channel_count
  claim every i, control in @controls { control.value_in(result) == values[i] }

  var frame = List.filled(@channel_count, u8(0))
  for i, control in @controls {
    if control.fine is some(fine) {
      frame[control.coarse] = u8(values[i] / 256)
      frame[fine] = u8(values[i] % 256)
    } else {
      frame[control.coarse] = u8(values[i])
    }
  }

  frame
}
