// Chooses the substitute's values for a look.
import ./blackout {
  black_out, follows_shutter, has_blackout, has_each_dimmer_out, has_emitters_out, has_flags_backed,
  is_backed_by_dimmer,
}
import ./draft {
  Draft, choices, has_own_controls, intrusion, is_nearest, keeps_angles, nearest, stays_steady,
}
import ./look { Look, Reading, percent, shows }
import ./profile { Profile }
import ./range { Filter, Meaning, Primary, distance }
import ./tint { Tint }

pub data Encoded { frame: List<u8>, look: Look }

// There's no reset, and any strobe is one that the audience was meant to see, within 5% of its
// rate.
pub spec fn has_only_asked_hazards(shown: Look, wanted: Look) -> Bool {
  every reading in shown.readings {
    reading.meaning is not :reset
      and if reading.meaning is :strobe {
        not wanted.is_dark() and any asked in wanted.readings {
          asked.meaning is :strobe
            and (reading.amount.units - asked.amount.units).abs() * 20 <= asked.amount.units.abs()
        }
      }
  }
}

// Lit or dark, each axis that nothing competes for is as near as the substitute can get.
pub spec fn is_aimed(substitute: Profile, wanted: Look, shown: Look) -> Bool {
  every asked in wanted.readings {
    if is_uncontested_angle(substitute, wanted, asked) { has_nearest(substitute, shown, asked) }
  }
}

spec fn has_nearest(substitute: Profile, shown: Look, asked: Reading) -> Bool {
  any own in shown.readings {
    own.meaning == asked.meaning and is_nearest(substitute, own, asked.amount)
  }
}

// The show gives this axis one angle, and the substitute has the axis on controls of its own.
spec fn is_uncontested_angle(substitute: Profile, wanted: Look, asked: Reading) -> Bool {
  asked.meaning is :angle(_)
    and every other in wanted.readings { other.meaning != asked.meaning or other == asked }
    and has_own_controls(substitute, asked.meaning)
}

// Where two things need the same control, the later step wins, so the most important come last.
pub fn encode(substitute: Profile, wanted: Look) -> Encoded {
  claim if succeeds { shows(substitute, result.frame, result.look) }
  claim if succeeds and wanted.is_dark() { result.look.is_dark() }
  claim if succeeds and wanted.is_dark() { has_each_dimmer_out(substitute, result.look) }
  claim if succeeds and wanted.is_dark() { has_flags_backed(substitute, result.look) }
  claim if succeeds { is_backed_by_dimmer(substitute, wanted, result.look) }
  claim if succeeds { follows_shutter(substitute, wanted, result.look) }
  claim if succeeds { has_emitters_out(substitute, wanted, result.look) }
  claim if succeeds { has_only_asked_hazards(result.look, wanted) }
  claim if succeeds { is_aimed(substitute, wanted, result.look) }
  claim if not wanted.is_dark() or has_blackout(substitute) { succeeds }

  var draft = Draft.at_rest(substitute)
  if mixes_color(substitute) {
    mix_color(edit draft, wanted)
  } else {
    pick_filter(edit draft, wanted)
  }

  set_effects(edit draft, wanted)
  set_angles(edit draft, wanted)
  spec aimed = draft
  set_brightness(edit draft, wanted)
  if wanted.is_dark() { black_out(edit draft, wanted) } else { set_strobes(edit draft, wanted) }

  proof stays_aimed(aimed, draft, wanted)
  Encoded { frame: draft.frame(), look: draft.look }
}

proof fn stays_aimed(earlier: Draft, later: Draft, wanted: Look) {
  require is_aimed(earlier.profile, wanted, earlier.look), keeps_angles(earlier, later)
  claim is_aimed(earlier.profile, wanted, later.look)
}

fn mixes_color(profile: Profile) -> Bool {
  Primary.all.all(primary => profile.offers(:primary(primary)))
}

// A lamp that mixes color and has no dimmer dims by its primaries.
fn mix_color(edit draft: Draft, wanted: Look) {
  claim stays_steady(old draft, draft)

  tint = wanted.tint()
  dimmer = if draft.profile.has_dimmer() { 1.0 } else { wanted.dimmer() }
  for primary in Primary.all {
    draft.aim_level(:primary(primary), percent(tint.level(primary) * dimmer))
  }
}

// Puts in the one filter that's nearest in color, unless the open beam is as near.
fn pick_filter(edit draft: Draft, wanted: Look) {
  claim stays_steady(old draft, draft)

  if nearest_filter(draft.profile, wanted.tint(), draft.look.tint()) is some(filter) {
    draft.aim(:color(filter), 0)
  }
}

fn nearest_filter(profile: Profile, wanted: Tint, unfiltered: Tint) -> Filter? {
  var best: Filter? = none, least = rank(unfiltered, wanted)
  for control in profile.controls {
    for range in control.ranges {
      :color(filter) = range.meaning else continue
      place = rank(Tint.of_filter(filter), wanted) else continue
      if least is some(lowest) and lowest <= place { continue }
      best = filter
      least = place
    }
  }

  best
}

// The lowest is the best, and black has none. Between shades of one color, that's the show's own,
// or else the brightest, since a dimmer can only take light away.
fn rank(tint: Tint, wanted: Tint) -> (F64, Bool, F64)? {
  miss = try wanted.distance(tint)

  // Rounding lets two shades tie.
  ((miss * 1_000_000.0).round(), tint.peak() != wanted.peak(), -tint.peak())
}

// An effect is left off if that's nearer, as for a touch of frost on a lamp whose frost is in or
// out.
fn set_effects(edit draft: Draft, wanted: Look) {
  claim stays_steady(old draft, draft)

  // An effect that's on several controls goes later, so that it can take one that's left.
  var effects = wanted.readings.filter(reading => reading.meaning is :effect(_))
  effects.sort_by_int(effect => count_matching_controls(draft.profile, effect))
  for effect in effects {
    usable = choices(draft.profile, effect.meaning, effect.amount).filter(choice => {
      distance(choice.reading.amount, effect.amount) < distance(0, effect.amount)
    })

    // It's a match on a free control if there is one, and otherwise the nearest.
    best = usable.min_by(choice => {
      is_ideal = choice.reading.passes_for(effect) and is_free(choice.control, draft.look, wanted)
      (not is_ideal, distance(choice.reading.amount, effect.amount))
    })

    if best is some(choice) { draft.apply(choice) }
  }
}

fn count_matching_controls(profile: Profile, effect: Reading) -> Int {
  matches = choices(profile, effect.meaning, effect.amount)
    .filter(choice => choice.reading.passes_for(effect))
  Set.of(matches.map(choice => choice.control)).size
}

fn set_angles(edit draft: Draft, wanted: Look) {
  claim stays_steady(old draft, draft)
  claim is_aimed(draft.profile, wanted, draft.look)

  for at, reading in wanted.readings {
    invariant every asked in wanted.readings[..at] {
      if is_uncontested_angle(draft.profile, wanted, asked) { is_set(draft, asked) }
    }

    if reading.meaning is :angle(_) { draft.aim(reading.meaning, reading.amount) }
  }
}

spec fn is_set(draft: Draft, asked: Reading) -> Bool {
  nearest(draft.profile, asked.meaning, asked.amount) is some(choice)
    and draft.look.readings.get(choice.control) == choice.reading
}

fn set_brightness(edit draft: Draft, wanted: Look) {
  claim stays_steady(old draft, draft)
  claim keeps_angles(old draft, draft)

  draft.aim_level(:brightness, percent(dimmer_needed(draft.look, wanted)))
}

// The dimmer makes up for a color that passes more or less light than the show's.
fn dimmer_needed(shown: Look, wanted: Look) -> F64 {
  passed = shown.tint().peak()
  if passed > 0.0 { wanted.level() / passed } else { wanted.dimmer() }
}

// A strobe is a match or nothing. So it has to have the right rate, and can't take over a control
// that's dimming, coloring or shaping the beam.
fn set_strobes(edit draft: Draft, wanted: Look) {
  proved require draft.look.is_steady() and not wanted.is_dark()
  claim draft.profile == old draft.profile
  claim has_only_asked_hazards(draft.look, wanted)
  claim keeps_angles(old draft, draft)

  for reading in wanted.readings {
    if reading.meaning is not :strobe { continue }
    matches = choices(draft.profile, :strobe, reading.amount).filter(choice => {
      choice.reading.passes_for(reading) and is_free(choice.control, draft.look, wanted)
    })

    // A control that's holding light back goes first, since it may have no other way to open.
    best = matches.min_by(
      choice => (
        -intrusion(draft.look.readings[choice.control]),
        distance(choice.reading.amount, reading.amount),
      )
    )

    if best is some(choice) { draft.apply(choice) }
  }
}

// Whether the beam can do without what this control is doing.
fn is_free(control: Size, shown: Look, wanted: Look) -> Bool {
  own = shown.readings[control]
  intrusion(own) <= 0.01
    or own.meaning is :closed
    or (own.meaning is :brightness and dimmer_needed(shown, wanted) > 0.99)
}
