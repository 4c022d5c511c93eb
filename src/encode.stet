// Chooses the substitute's values for a look.
import ./draft { Draft, choices, has_no_open_shutter, intrusion, is_nearest, nearest }
import ./look { Look, Reading, percent, shows }
import ./profile { Control, Profile }
import ./range { Filter, Meaning, Primary, Range, distance }
import ./tint { Tint }

pub data Encoded { frame: List<u8>, look: Look }
pub data CannotGoDark {}

// There's no reset, and any strobe is one that the audience was meant to see, within 5% of its
// rate.
pub spec fn has_only_asked_hazards(shown: Look, wanted: Look) -> Bool {
  every reading in shown.readings {
    reading.meaning is not :reset
      and if reading.meaning is :strobe {
        not wanted.is_dark() and any asked in wanted.readings {
          asked.meaning is :strobe
            and (reading.amount.units - asked.amount.units).abs() * 20 <= asked.amount.units.abs()
        }
      }
  }
}

// Lit or dark, each axis that nothing competes for is as near as the substitute can get.
pub spec fn is_aimed(substitute: Profile, wanted: Look, shown: Look) -> Bool {
  every asked in wanted.readings {
    if is_uncontested_angle(substitute, wanted, asked) { has_nearest(substitute, shown, asked) }
  }
}

spec fn has_nearest(substitute: Profile, shown: Look, asked: Reading) -> Bool {
  any own in shown.readings {
    own.meaning == asked.meaning and is_nearest(substitute, own, asked.amount)
  }
}

// The show gives this axis one angle, and the substitute has the axis on controls of its own.
spec fn is_uncontested_angle(substitute: Profile, wanted: Look, asked: Reading) -> Bool {
  asked.meaning is :angle(_)
    and every other in wanted.readings { other.meaning != asked.meaning or other == asked }
    and has_own_controls(substitute, asked.meaning)
}

spec fn has_own_controls(profile: Profile, axis: Meaning) -> Bool {
  profile.offers(axis) and every control in profile.controls {
    if control.ranges.any(range => range.meaning == axis) {
      every range in control.ranges {
        range.meaning == axis or range.meaning is :clear | :strobe | :reset
      }
    }
  }
}

// Several dimmers may each have a lamp of their own, so none passes light that it could stop.
pub spec fn has_each_dimmer_out(substitute: Profile, shown: Look) -> Bool {
  if substitute.controls.count(control => control.offers(:brightness)) > 1 {
    every i, control in substitute.controls {
      if control.offers(:brightness) and control.can_stop_light() { shown.is_stopped_by(i) }
    }
  }
}

// Real flags leak, so a blackout that the show makes with its colors isn't left to the
// substitute's.
pub spec fn is_backed_by_dimmer(substitute: Profile, wanted: Look, shown: Look) -> Bool {
  if has_no_color_left(wanted) {
    every i, control in substitute.controls {
      if control.dims_to_zero() and has_level_between(control) { shown.is_stopped_by(i) }
    }
  }
}

spec fn has_no_color_left(look: Look) -> Bool {
  every primary: Primary {
    any reading in look.readings {
      (reading.meaning == :primary(primary) and reading.amount == 0)
        or (reading.meaning is :color(filter) and filter.passes(primary) == 0)
    }
  }
}

spec fn has_level_between(control: Control) -> Bool {
  any range in control.ranges {
    any value: u16 {
      range.meaning is :brightness and range.has(value) and 0 < range.amount_at(value) < 100
    }
  }
}

pub spec fn follows_shutter(substitute: Profile, wanted: Look, shown: Look) -> Bool {
  if wanted.readings.any(reading => reading.meaning is :closed) {
    has_no_open_shutter(substitute, shown)
  }
}

// A blackout is never left to flags that a shutter could back up.
pub spec fn has_flags_backed(substitute: Profile, shown: Look) -> Bool {
  if substitute.has_falling_primary() {
    has_no_open_shutter(substitute, shown) or any i, control in substitute.controls {
      control.offers(:brightness) and shown.is_stopped_by(i)
    }
  }
}

// An effect may be an emitter, which the show's dimmer or shutter stopped and primaries don't.
pub spec fn has_emitters_out(substitute: Profile, wanted: Look, shown: Look) -> Bool {
  if is_shut_or_dimmed_out(wanted) and is_lit_but_for_primaries(shown) {
    every i, control in substitute.controls {
      if control.can_stop_effects() { shown.has_no_effect_on(i) }
    }
  }
}

spec fn is_shut_or_dimmed_out(look: Look) -> Bool {
  any reading in look.readings {
    reading.meaning is :closed or (reading.meaning is :brightness and reading.amount == 0)
  }
}

spec fn is_lit_but_for_primaries(look: Look) -> Bool {
  not is_shut_or_dimmed_out(look) and any primary: Primary {
    every reading in look.readings {
      if reading.meaning is :color(filter) { filter.passes(primary) > 0 }
    }
  }
}

// Where two things need the same control, the later step wins, so the most important come last.
pub fn encode(substitute: Profile, wanted: Look) -> Encoded {
  claim if succeeds { shows(substitute, result.frame, result.look) }
  claim if succeeds and wanted.is_dark() { result.look.is_dark() }
  claim if succeeds and wanted.is_dark() { has_each_dimmer_out(substitute, result.look) }
  claim if succeeds and wanted.is_dark() { has_flags_backed(substitute, result.look) }
  claim if succeeds { is_backed_by_dimmer(substitute, wanted, result.look) }
  claim if succeeds { follows_shutter(substitute, wanted, result.look) }
  claim if succeeds { has_emitters_out(substitute, wanted, result.look) }
  claim if succeeds { has_only_asked_hazards(result.look, wanted) }
  claim if succeeds { is_aimed(substitute, wanted, result.look) }
  claim if not wanted.is_dark() or has_blackout(substitute) { succeeds }

  var draft = Draft.at_rest(substitute)
  if mixes_color(substitute) {
    mix_color(edit draft, wanted)
  } else {
    pick_filter(edit draft, wanted)
  }

  set_effects(edit draft, wanted)
  set_angles(edit draft, wanted)
  spec aimed = draft
  set_brightness(edit draft, wanted)
  if wanted.is_dark() {
    black_out(edit draft, wanted)
    take_dimmers_out(edit draft, wanted)
    back_up_flags(edit draft)
    take_effects_out(edit draft, wanted)
  } else {
    set_strobes(edit draft, wanted)
  }

  proof stays_aimed(aimed, draft, wanted)
  Encoded { frame: draft.frame(), look: draft.look }
}

spec fn stays_steady(earlier: Draft, later: Draft) -> Bool {
  later.profile == earlier.profile and if earlier.look.is_steady() { later.look.is_steady() }
}

spec fn keeps_angles(earlier: Draft, later: Draft) -> Bool {
  every i, own in earlier.look.readings {
    if own.meaning is :angle(_) and has_own_controls(earlier.profile, own.meaning) {
      later.look.readings.get(i) == own
    }
  }
}

proof fn stays_aimed(earlier: Draft, later: Draft, wanted: Look) {
  require is_aimed(earlier.profile, wanted, earlier.look), keeps_angles(earlier, later)
  claim is_aimed(earlier.profile, wanted, later.look)
}

fn mixes_color(profile: Profile) -> Bool {
  Primary.all.all(primary => profile.offers(:primary(primary)))
}

// A switch isn't one, since it has no level between off and full.
fn has_dimmer(profile: Profile) -> Bool {
  profile.controls.any(control => control.ranges.any(is_dimming))
}

fn is_dimming(range: Range) -> Bool {
  range.meaning is :brightness
    and max(range.start, range.end) > 0
    and min(range.start, range.end) < 100
}

// A lamp that mixes color and has no dimmer dims by its primaries.
fn mix_color(edit draft: Draft, wanted: Look) {
  claim stays_steady(old draft, draft)

  tint = wanted.tint()
  dimmer = if has_dimmer(draft.profile) { 1.0 } else { wanted.dimmer() }
  for primary in Primary.all {
    draft.aim_level(:primary(primary), percent(tint.level(primary) * dimmer))
  }
}

// Puts in the one filter that's nearest in color, unless the open beam is as near.
fn pick_filter(edit draft: Draft, wanted: Look) {
  claim stays_steady(old draft, draft)

  if nearest_filter(draft.profile, wanted.tint(), draft.look.tint()) is some(filter) {
    draft.aim(:color(filter), 0)
  }
}

fn nearest_filter(profile: Profile, wanted: Tint, unfiltered: Tint) -> Filter? {
  var best: Filter? = none, least = rank(unfiltered, wanted)
  for control in profile.controls {
    for range in control.ranges {
      :color(filter) = range.meaning else continue
      place = rank(Tint.of_filter(filter), wanted) else continue
      if least is some(lowest) and lowest <= place { continue }
      best = filter
      least = place
    }
  }

  best
}

// The lowest is the best, and black has none. Between shades of one color, that's the show's own,
// or else the brightest, since a dimmer can only take light away.
fn rank(tint: Tint, wanted: Tint) -> (F64, Bool, F64)? {
  miss = try wanted.distance(tint)

  // Rounding lets two shades tie.
  ((miss * 1_000_000.0).round(), tint.peak() != wanted.peak(), -tint.peak())
}

// An effect is left off if that's nearer, as for a touch of frost on a lamp whose frost is in or
// out.
fn set_effects(edit draft: Draft, wanted: Look) {
  claim stays_steady(old draft, draft)

  // An effect that's on several controls goes later, so that it can take one that's left.
  var effects = wanted.readings.filter(reading => reading.meaning is :effect(_))
  effects.sort_by_int(effect => count_matching_controls(draft.profile, effect))
  for effect in effects {
    usable = choices(draft.profile, effect.meaning, effect.amount).filter(choice => {
      distance(choice.reading.amount, effect.amount) < distance(0, effect.amount)
    })

    // It's a match on a free control if there is one, and otherwise the nearest.
    best = usable.min_by(choice => {
      is_ideal = choice.reading.passes_for(effect) and is_free(choice.control, draft.look, wanted)
      (not is_ideal, distance(choice.reading.amount, effect.amount))
    })

    if best is some(choice) { draft.apply(choice) }
  }
}

fn count_matching_controls(profile: Profile, effect: Reading) -> Int {
  matches = choices(profile, effect.meaning, effect.amount)
    .filter(choice => choice.reading.passes_for(effect))
  Set.of(matches.map(choice => choice.control)).size
}

fn set_angles(edit draft: Draft, wanted: Look) {
  claim stays_steady(old draft, draft)
  claim is_aimed(draft.profile, wanted, draft.look)

  for at, reading in wanted.readings {
    invariant every asked in wanted.readings[..at] {
      if is_uncontested_angle(draft.profile, wanted, asked) { is_set(draft, asked) }
    }

    if reading.meaning is :angle(_) { draft.aim(reading.meaning, reading.amount) }
  }
}

spec fn is_set(draft: Draft, asked: Reading) -> Bool {
  nearest(draft.profile, asked.meaning, asked.amount) is some(choice)
    and draft.look.readings.get(choice.control) == choice.reading
}

fn set_brightness(edit draft: Draft, wanted: Look) {
  claim stays_steady(old draft, draft)
  claim keeps_angles(old draft, draft)

  draft.aim_level(:brightness, percent(dimmer_needed(draft.look, wanted)))
}

// The dimmer makes up for a color that passes more or less light than the show's.
fn dimmer_needed(shown: Look, wanted: Look) -> F64 {
  passed = shown.tint().peak()
  if passed > 0.0 { wanted.level() / passed } else { wanted.dimmer() }
}

// A strobe is a match or nothing. So it has to have the right rate, and can't take over a control
// that's dimming, coloring or shaping the beam.
fn set_strobes(edit draft: Draft, wanted: Look) {
  proved require draft.look.is_steady() and not wanted.is_dark()
  claim draft.profile == old draft.profile
  claim has_only_asked_hazards(draft.look, wanted)
  claim keeps_angles(old draft, draft)

  for reading in wanted.readings {
    if reading.meaning is not :strobe { continue }
    matches = choices(draft.profile, :strobe, reading.amount).filter(choice => {
      choice.reading.passes_for(reading) and is_free(choice.control, draft.look, wanted)
    })

    // A control that's holding light back goes first, since it may have no other way to open.
    best = matches.min_by(
      choice => (
        -intrusion(draft.look.readings[choice.control]),
        distance(choice.reading.amount, reading.amount),
      )
    )

    if best is some(choice) { draft.apply(choice) }
  }
}

// Whether the beam can do without what this control is doing.
fn is_free(control: Size, shown: Look, wanted: Look) -> Bool {
  own = shown.readings[control]
  intrusion(own) <= 0.01
    or own.meaning is :closed
    or (own.meaning is :brightness and dimmer_needed(shown, wanted) > 0.99)
}

// Whether the lamp has one setting that stops all its light: a shutter, a dimmer that goes down to
// 0, or a black slot.
pub spec fn has_blackout(profile: Profile) -> Bool {
  profile.offers(:closed) or profile.dims_to_zero() or has_black_slot(profile)
}

spec fn has_black_slot(profile: Profile) -> Bool {
  any control in profile.controls {
    any range in control.ranges {
      range.meaning is :color(Filter { red: 0, green: 0, blue: 0, .. })
    }
  }
}

// The shutter closes where the show's does, and otherwise only if the dimmer isn't enough, so that
// a fade to black stays a fade and a snap stays a snap.
fn black_out(edit draft: Draft, wanted: Look) {
  claim stays_steady(old draft, draft)
  claim keeps_angles(old draft, draft)
  claim if succeeds { draft.look.is_dark() }
  claim follows_shutter(draft.profile, wanted, draft.look)
  claim if has_blackout(draft.profile) { succeeds }

  if wanted.readings.any(reading => reading.meaning is :closed) { draft.close_shutter() }
  if not draft.look.is_dark() { draft.aim(:brightness, 0) }
  if not draft.look.is_dark() { draft.close_shutter() }
  if draft.look.is_dark() { return }

  for primary in Primary.all { draft.aim(:primary(primary), 0) }
  if draft.look.is_dark() { return }

  slot = black_slot(draft.profile) else fail CannotGoDark {}
  draft.aim(:color(slot), 0)
}

fn black_slot(profile: Profile) -> Filter? {
  claim if result is some(filter) { filter.is_black() and profile.offers(:color(filter)) }
  claim if has_black_slot(profile) { result is not none }

  for control in profile.controls {
    for range in control.ranges {
      if range.meaning is :color(filter) and filter.is_black() { return filter }
    }
  }

  none
}

// The lamp is dark by now if it has one beam and perfect flags. But each of several dimmers may
// have a beam of its own, and flags leak.
fn take_dimmers_out(edit draft: Draft, wanted: Look) {
  claim stays_steady(old draft, draft)
  claim keeps_angles(old draft, draft)
  claim if (old draft).look.is_dark() { draft.look.is_dark() }
  claim every i in 0..draft.profile.controls.size {
    if (old draft).look.is_closed_by(i) { draft.look.is_closed_by(i) }
  }

  claim has_each_dimmer_out(draft.profile, draft.look)
  claim is_backed_by_dimmer(draft.profile, wanted, draft.look)

  controls = draft.profile.controls
  has_several = controls.count(control => control.offers(:brightness)) > 1
  is_by_color = wanted.is_dark_by_color()
  for index, control in controls {
    if not control.offers(:brightness) { continue }
    if has_several or (is_by_color and fades_to_zero(control)) { draft.stop_light(index) }
  }
}

// An on/off switch doesn't, even one that's written as two values from 0% to 100%.
fn fades_to_zero(control: Control) -> Bool {
  claim if control.dims_to_zero() and has_level_between(control) { result }

  control.ranges.any(range => range.dims_to_zero()) and control.ranges.any(range => {
    is_off_and_full =
      range.last - range.first == 1 and range.dims_to_zero() and max(range.start, range.end) == 100
    is_dimming(range) and not is_off_and_full
  })
}

// Flags leak, so the shutter closes behind them unless a dimmer is out. It comes after the other
// ways of going dark, so that it doesn't take the place of any.
fn back_up_flags(edit draft: Draft) {
  claim stays_steady(old draft, draft)
  claim keeps_angles(old draft, draft)
  claim every i, own in (old draft).look.readings {
    draft.look.readings.get(i) == own or draft.look.is_closed_by(i)
  }

  claim has_flags_backed(draft.profile, draft.look)

  for index, control in draft.profile.controls {
    if draft.look.readings[index].stops_light() and control.offers(:brightness) { return }
  }

  if draft.profile.has_flag() { draft.close_shutter() }
}

// A profile can't say which effects shine, so they all go off where primaries have to do the work
// of the show's dimmer or shutter.
fn take_effects_out(edit draft: Draft, wanted: Look) {
  claim stays_steady(old draft, draft)
  claim keeps_angles(old draft, draft)
  claim every i, own in (old draft).look.readings {
    own.meaning is :effect(_) or draft.look.readings.get(i) == own
  }

  claim has_emitters_out(draft.profile, wanted, draft.look)

  if wanted.readings.any(reading => reading.stops_light())
      and not draft.look.is_dark_without_primaries() {
    for index in 0..draft.profile.controls.size { draft.stop_effect(index) }
  }
}
