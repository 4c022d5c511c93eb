// A frame in the making. It's only changed by asking for a meaning, and always knows its own look.
import ./look { Look, Reading, fraction, reading_of, shows }
import ./profile { Control, Profile }
import ./range { Amount, Meaning, Range, distance }

pub type Draft { pub readonly profile: read Profile, values: List<u16>, pub readonly look: Look }
  claim @values.size == @profile.controls.size and @look.readings.size == @values.size
  claim every i, control in @profile.controls {
    reading_of(control, @values[i]) == @look.readings[i]
  }

// Starts with each control where it does the least to a steady white beam.
pub fn Draft.at_rest(profile: Profile) -> Draft {
  claim result.profile == profile
  claim result.look.is_steady()

  var values = List<u16>(), readings = List<Reading>()
  for index, control in profile.controls {
    setting = resting_setting(index, control)
    values.push(setting.value)
    readings.push(setting.reading)
  }

  Draft { profile, values, look: Look { readings } }
}

// A value for the control at this position, and what it does there. Only this module makes one.
pub type Setting { pub readonly control: Size, value: u16, pub readonly reading: Reading }

pub spec fn Setting.suits(self, profile: Profile) -> Bool {
  @control < profile.controls.size and reading_of(profile.controls[@control], @value) == @reading
}

fn Setting.of(control: Size, range: Range, value: u16) -> Setting {
  reading = Reading { meaning: range.meaning, amount: range.amount_at(value) }
  Setting { control, value, reading }
}

fn Setting.nearest_in(control: Size, range: Range, amount: Amount) -> Setting {
  Setting.of(control, range, range.value_for(amount))
}

fn Setting.resting_in(control: Size, range: Range) -> Setting {
  value = match range.meaning {
    :brightness | :primary(_) => range.value_for(100)
    :effect(_) => range.value_for(0)
    :clear | :closed | :angle(_) | :color(_) | :strobe | :reset => range.usual_value()
  }

  Setting.of(control, range, value)
}

fn resting_setting(index: Size, control: Control) -> Setting {
  proved require control.has_ordered_ranges()
  claim result.control == index and reading_of(control, result.value) == result.reading
  claim not result.reading.meaning.is_hazard()

  setting = least_intrusive(index, control, may_leave_effect_on: true)
    else panic("a profile gives each control a safe range")
  if setting.reading.meaning is :angle(_) { return middle_setting(index, control, setting.reading) }

  setting
}

// Where the control does the least to a steady white beam. It's never a strobe or a reset.
fn least_intrusive(index: Size, control: Control, may_leave_effect_on: Bool) -> Setting? {
  proved require control.has_ordered_ranges()
  claim if result is some(setting) {
    setting.control == index
      and reading_of(control, setting.value) == setting.reading
      and not setting.reading.meaning.is_hazard()
      and (may_leave_effect_on or not setting.reading.is_effect_on())
  }

  claim if control.can_stop_effects() { result is not none }

  var best: Setting? = none
  for range in control.ranges {
    if range.meaning.is_hazard() { continue }
    setting = Setting.resting_in(index, range)
    if setting.reading.is_effect_on() and not may_leave_effect_on { continue }
    if best is some(least) and intrusion(least.reading) <= intrusion(setting.reading) { continue }
    best = setting
  }

  best
}

// The middle of the control's travel on this angle's axis, which may span several ranges.
fn middle_setting(index: Size, control: Control, angle: Reading) -> Setting {
  proved require control.has_ordered_ranges()
  claim result.control == index and reading_of(control, result.value) == result.reading
  claim result.reading.meaning == angle.meaning

  ranges = control.ranges.filter(range => range.meaning == angle.meaning)
  var low = angle.amount, high = angle.amount
  for range in ranges {
    low = min(low, min(range.start, range.end))
    high = max(high, max(range.start, range.end))
  }

  middle = Amount.units((low.units + high.units) / 2)
  range = ranges.min_by(range => distance(range.amount_at(range.value_for(middle)), middle))
    else panic("the angle is in one of them")
  Setting.nearest_in(index, range, middle)
}

// How much a reading does to a steady white beam. It's 0 if it does nothing.
pub fn intrusion(reading: Reading) -> F64 {
  match reading.meaning {
    :clear => 0.0
    :brightness | :primary(_) => 1.0 - fraction(reading.amount)
    :color(filter) => 1.0 - F64(min(filter.red, min(filter.green, filter.blue))) / 255.0
    :angle(_) => 1.0
    :effect(_) => if reading.amount == 0 { 0.0 } else { 2.0 }
    :closed | :strobe | :reset => 3.0
  }
}

// The nearest setting in each range that has this meaning.
pub fn choices(profile: Profile, meaning: Meaning, amount: Amount) -> List<Setting> {
  claim every choice in result { choice.suits(profile) and choice.reading.meaning == meaning }
  claim every control in profile.controls {
    every range in control.ranges {
      if range.meaning == meaning {
        any choice in result {
          choice.reading.amount == range.amount_at(range.value_for(amount))
        }
      }
    }
  }

  var found = List<Setting>()
  for index, control in profile.controls {
    for range in control.ranges {
      if range.meaning == meaning { found.push(Setting.nearest_in(index, range, amount)) }
    }
  }

  found
}

// Finds the setting that has this meaning and the nearest amount. The first wins a tie.
pub fn nearest(profile: Profile, meaning: Meaning, amount: Amount) -> Setting? {
  claim if result is some(choice) { choice.suits(profile) and choice.reading.meaning == meaning }
  claim every control in profile.controls { is_as_near(result, control.ranges, meaning, amount) }
  claim if result is some(choice) { is_nearest(profile, choice.reading, amount) }

  choices(profile, meaning, amount).min_by(choice => distance(choice.reading.amount, amount))
}

// Whether no value with this reading's meaning is nearer to the amount, by more than a millionth.
pub spec fn is_nearest(profile: Profile, own: Reading, amount: Amount) -> Bool {
  every control in profile.controls {
    every range in control.ranges {
      every value: u16 {
        if range.meaning == own.meaning and range.has(value) {
          distance(own.amount, amount) <= distance(range.amount_at(value), amount) + 1
        }
      }
    }
  }
}

// Whether there's a choice that's at least as near as any that these ranges offer.
spec fn is_as_near(best: Setting?, ranges: [Range], meaning: Meaning, amount: Amount) -> Bool {
  every range in ranges {
    if range.meaning == meaning {
      best is some(choice)
        and distance(choice.reading.amount, amount)
          <= distance(range.amount_at(range.value_for(amount)), amount)
    }
  }
}

pub fn Draft.apply(edit self, setting: Setting) {
  proved require setting.suits(@profile)

  @values[setting.control] = setting.value
  @look.readings[setting.control] = setting.reading
}

// Gets as near as the lamp can, which is no change if it has nothing with this meaning. If the
// control was already doing something else, that's lost.
pub fn Draft.aim(edit self, meaning: Meaning, amount: Amount) {
  proved require not meaning.is_hazard() and meaning is not :closed
  claim @profile == old @profile
  claim if (old @look).is_steady() { @look.is_steady() }
  claim if meaning is :brightness and amount == 0 and @profile.dims_to_zero() { @look.is_dark() }
  claim if meaning is :color(filter) and filter.is_black() and @profile.offers(meaning) {
    @look.is_dark()
  }

  // It only changes a control that has this meaning.
  claim every i, control in @profile.controls {
    control.ranges.any(range => range.meaning == meaning)
      or @look.readings[i] == (old @look).readings[i]
  }

  if nearest(@profile, meaning, amount) is some(choice) { @apply(choice) }
}

// Like `aim`, for a dimmer or a primary. An open range on its control passes everything, so that's
// one more setting, at 100%.
pub fn Draft.aim_level(edit self, meaning: Meaning, level: Amount) {
  proved require not meaning.is_hazard()
  claim @profile == old @profile
  claim if (old @look).is_steady() { @look.is_steady() }
  claim every i, control in @profile.controls {
    control.ranges.any(range => range.meaning == meaning)
      or @look.readings[i] == (old @look).readings[i]
  }

  choice = nearest(@profile, meaning, level) else return
  @apply(choice)
  if distance(choice.reading.amount, level) <= distance(100, level) { return }
  open = choices(@profile, :clear, 0).filter(other => other.control == choice.control)
  if open.first() is some(first) { @apply(first) }
}

// It's no change if the lamp has no shutter.
pub fn Draft.close_shutter(edit self) {
  claim @profile == old @profile
  claim has_no_open_shutter(@profile, @look)
  claim every i, control in @profile.controls {
    @look.readings[i] == (old @look).readings[i]
      or (control.offers(:closed) and @look.is_closed_by(i))
  }

  index = @profile.shutter() else return
  range = @profile.controls[index].ranges.first_where(range => range.meaning is :closed)
    else panic("a shutter can close")
  @apply(Setting.resting_in(index, range))
}

pub spec fn has_no_open_shutter(profile: Profile, look: Look) -> Bool {
  if profile.offers(:closed) {
    any i, control in profile.controls { profile.is_shutter(control) and look.is_closed_by(i) }
  }
}

// Has this one control stop all the light if it can, by 0% or else by closing. One that already
// does is left as it is.
pub fn Draft.stop_light(edit self, index: Size) {
  proved require index < @profile.controls.size
  claim @profile == old @profile
  claim if @profile.controls[index].can_stop_light() { @look.is_stopped_by(index) }
  claim @look == old @look or @look.is_stopped_by(index)
  claim every i in 0..@values.size { i == index or @look.readings[i] == (old @look).readings[i] }

  if @look.readings[index].stops_light() { return }
  ranges = @profile.controls[index].ranges
  zero = ranges.first_where(range => range.dims_to_zero())
  range = zero else ranges.first_where(range => range.meaning is :closed) else return
  @apply(Setting.nearest_in(index, range, 0))
}

// Takes this control off its effect if it can, to wherever it does the least.
pub fn Draft.stop_effect(edit self, index: Size) {
  proved require index < @profile.controls.size
  claim @profile == old @profile
  claim if (old @look).is_steady() { @look.is_steady() }
  claim if @profile.controls[index].can_stop_effects() { @look.has_no_effect_on(index) }
  claim @look == old @look or (old @look).readings[index].meaning is :effect(_)
  claim every i in 0..@values.size { i == index or @look.readings[i] == (old @look).readings[i] }

  if not @look.readings[index].is_effect_on() { return }
  off = least_intrusive(index, @profile.controls[index], may_leave_effect_on: false) else return
  @apply(off)
}

pub fn Draft.frame(self) -> List<u8> {
  claim shows(@profile, result, @look)

  @profile.pack(@values)
}

// What a step of encoding promises about the work of the steps before it.
pub spec fn stays_steady(earlier: Draft, later: Draft) -> Bool {
  later.profile == earlier.profile and if earlier.look.is_steady() { later.look.is_steady() }
}

pub spec fn keeps_angles(earlier: Draft, later: Draft) -> Bool {
  every i, own in earlier.look.readings {
    if own.meaning is :angle(_) and has_own_controls(earlier.profile, own.meaning) {
      later.look.readings.get(i) == own
    }
  }
}

// The lamp has this axis, and its controls for it have no other job.
pub spec fn has_own_controls(profile: Profile, axis: Meaning) -> Bool {
  profile.offers(axis) and every control in profile.controls {
    if control.ranges.any(range => range.meaning == axis) {
      every range in control.ranges {
        range.meaning == axis or range.meaning is :clear | :strobe | :reset
      }
    }
  }
}
