// How the substitute goes dark, by the rules under Blackouts in README.md. `black_out` does the
// whole job, and each of its steps is followed by the spec functions that it's checked against.
import ./draft { Draft, has_no_open_shutter, keeps_angles, stays_steady }
import ./look { Look }
import ./profile { Profile }
import ./range { Filter, Primary }

pub data CannotGoDark {}

// The draft already has the dark cue's color, effects, angles and brightness. The first two steps
// make it dark on paper. The other three deal with what a real lamp may still let through.
pub fn black_out(edit draft: Draft, wanted: Look) {
  claim stays_steady(old draft, draft)
  claim keeps_angles(old draft, draft)
  claim if has_blackout(draft.profile) { succeeds }
  claim if succeeds { draft.look.is_dark() }
  claim follows_shutter(draft.profile, wanted, draft.look)
  claim if succeeds { has_each_dimmer_out(draft.profile, draft.look) }
  claim if succeeds { is_backed_by_dimmer(draft.profile, wanted, draft.look) }
  claim if succeeds { has_flags_backed(draft.profile, draft.look) }
  claim if succeeds { has_emitters_out(draft.profile, wanted, draft.look) }

  follow_shutter(edit draft, wanted)
  stop_beam(edit draft)
  take_dimmers_out(edit draft, wanted)
  back_up_flags(edit draft)
  take_effects_out(edit draft, wanted)
}

// The shutter closes where the show's does, so that a snap stays a snap.
fn follow_shutter(edit draft: Draft, wanted: Look) {
  claim stays_steady(old draft, draft)
  claim keeps_angles(old draft, draft)
  claim follows_shutter(draft.profile, wanted, draft.look)

  if wanted.readings.any(reading => reading.meaning is :closed) { draft.close_shutter() }
}

pub spec fn follows_shutter(substitute: Profile, wanted: Look, shown: Look) -> Bool {
  if wanted.readings.any(reading => reading.meaning is :closed) {
    has_no_open_shutter(substitute, shown)
  }
}

// Tries each way of stopping the light in turn, until the lamp is dark. The dimmer goes before the
// shutter, so that a fade to black stays a fade.
fn stop_beam(edit draft: Draft) {
  claim stays_steady(old draft, draft)
  claim keeps_angles(old draft, draft)
  claim if (old draft).look.is_dark() { draft.look == (old draft).look }
  claim if succeeds { draft.look.is_dark() }
  claim if has_blackout(draft.profile) { succeeds }

  if draft.look.is_dark() { return }

  draft.aim(:brightness, 0)
  if draft.look.is_dark() { return }

  draft.close_shutter()
  if draft.look.is_dark() { return }

  for primary in Primary.all { draft.aim(:primary(primary), 0) }
  if draft.look.is_dark() { return }

  slot = black_slot(draft.profile) else fail CannotGoDark {}
  draft.aim(:color(slot), 0)
}

fn black_slot(profile: Profile) -> Filter? {
  claim if result is some(filter) { filter.is_black() and profile.offers(:color(filter)) }
  claim if has_black_slot(profile) { result is not none }

  for control in profile.controls {
    for range in control.ranges {
      if range.meaning is :color(filter) and filter.is_black() { return filter }
    }
  }

  none
}

// Whether the lamp has one setting that stops all its light: a shutter, a dimmer that goes down to
// 0, or a black slot.
pub spec fn has_blackout(profile: Profile) -> Bool {
  profile.offers(:closed) or profile.dims_to_zero() or has_black_slot(profile)
}

spec fn has_black_slot(profile: Profile) -> Bool {
  any control in profile.controls {
    any range in control.ranges {
      range.meaning is :color(Filter { red: 0, green: 0, blue: 0, .. })
    }
  }
}

// The lamp is dark by now if it has one beam and perfect flags. But each of several dimmers may
// have a beam of its own, and flags leak.
fn take_dimmers_out(edit draft: Draft, wanted: Look) {
  claim stays_steady(old draft, draft)
  claim keeps_angles(old draft, draft)
  claim if (old draft).look.is_dark() { draft.look.is_dark() }
  claim every i in 0..draft.profile.controls.size {
    if (old draft).look.is_closed_by(i) { draft.look.is_closed_by(i) }
  }

  claim has_each_dimmer_out(draft.profile, draft.look)
  claim is_backed_by_dimmer(draft.profile, wanted, draft.look)

  controls = draft.profile.controls
  has_several = controls.count(control => control.offers(:brightness)) > 1
  is_by_color = wanted.is_dark_by_color()
  for index, control in controls {
    if not control.offers(:brightness) { continue }
    if has_several or (is_by_color and control.fades_to_zero()) { draft.stop_light(index) }
  }
}

// Several dimmers may each have a lamp of their own, so none passes light that it could stop.
pub spec fn has_each_dimmer_out(substitute: Profile, shown: Look) -> Bool {
  if substitute.controls.count(control => control.offers(:brightness)) > 1 {
    every i, control in substitute.controls {
      if control.offers(:brightness) and control.can_stop_light() { shown.is_stopped_by(i) }
    }
  }
}

// Real flags leak, so a blackout that the show makes with its colors isn't left to the
// substitute's.
pub spec fn is_backed_by_dimmer(substitute: Profile, wanted: Look, shown: Look) -> Bool {
  if has_no_color_left(wanted) {
    every i, control in substitute.controls {
      if control.dims_to_zero() and control.has_level_between() { shown.is_stopped_by(i) }
    }
  }
}

spec fn has_no_color_left(look: Look) -> Bool {
  every primary: Primary {
    any reading in look.readings {
      (reading.meaning == :primary(primary) and reading.amount == 0)
        or (reading.meaning is :color(filter) and filter.passes(primary) == 0)
    }
  }
}

// Flags leak, so the shutter closes behind them unless a dimmer is out. It comes after the other
// ways of going dark, so that it doesn't take the place of any.
fn back_up_flags(edit draft: Draft) {
  claim stays_steady(old draft, draft)
  claim keeps_angles(old draft, draft)
  claim every i, own in (old draft).look.readings {
    draft.look.readings.get(i) == own or draft.look.is_closed_by(i)
  }

  claim has_flags_backed(draft.profile, draft.look)

  for index, control in draft.profile.controls {
    if draft.look.readings[index].stops_light() and control.offers(:brightness) { return }
  }

  if draft.profile.has_flag() { draft.close_shutter() }
}

// A blackout is never left to flags that a shutter could back up.
pub spec fn has_flags_backed(substitute: Profile, shown: Look) -> Bool {
  if substitute.has_falling_primary() {
    has_no_open_shutter(substitute, shown) or any i, control in substitute.controls {
      control.offers(:brightness) and shown.is_stopped_by(i)
    }
  }
}

// A profile can't say which effects shine, so they all go off where primaries have to do the work
// of the show's dimmer or shutter.
fn take_effects_out(edit draft: Draft, wanted: Look) {
  claim stays_steady(old draft, draft)
  claim keeps_angles(old draft, draft)
  claim every i, own in (old draft).look.readings {
    own.meaning is :effect(_) or draft.look.readings.get(i) == own
  }

  claim has_emitters_out(draft.profile, wanted, draft.look)

  if wanted.readings.any(reading => reading.stops_light())
      and not draft.look.is_dark_without_primaries() {
    for index in 0..draft.profile.controls.size { draft.stop_effect(index) }
  }
}

// An effect may be an emitter, which the show's dimmer or shutter stopped and primaries don't.
pub spec fn has_emitters_out(substitute: Profile, wanted: Look, shown: Look) -> Bool {
  if is_shut_or_dimmed_out(wanted) and is_lit_but_for_primaries(shown) {
    every i, control in substitute.controls {
      if control.can_stop_effects() { shown.has_no_effect_on(i) }
    }
  }
}

spec fn is_shut_or_dimmed_out(look: Look) -> Bool {
  any reading in look.readings {
    reading.meaning is :closed or (reading.meaning is :brightness and reading.amount == 0)
  }
}

spec fn is_lit_but_for_primaries(look: Look) -> Bool {
  not is_shut_or_dimmed_out(look) and any primary: Primary {
    every reading in look.readings {
      if reading.meaning is :color(filter) { filter.passes(primary) > 0 }
    }
  }
}
