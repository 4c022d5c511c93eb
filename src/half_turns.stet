// Chooses how many half turns a lamp takes for one passage.
import ./look { Look, Reading }
import ./mount { HalfTurns, Mount, Pose, is_flip, posed_units }
import ./profile { Profile }
import ./range { Amount, Meaning, Range, distance }

// What one row asks of its lamp. The angles are the original's pans and tilts, not yet corrected.
pub data Target { lamp: Text, mount: Mount, is_lit: Bool, angles: List<Reading> }

const axes: List<Meaning> = [:angle("pan"), :angle("tilt")]

pub fn Target.of(lamp: Str, mount: Mount, look: Look) -> Target {
  claim result.lamp == lamp and result.mount == mount and result.is_lit != look.is_dark()
  claim result.angles
    == look.readings.filter(reading => reading.meaning is :angle("pan") | :angle("tilt"))

  angles = look.readings.filter(reading => axes.has(reading.meaning))
  Target { lamp, mount, is_lit: not look.is_dark(), angles }
}

// A lamp's ranges of pan and tilt, whichever controls they're on.
pub fn travel_of(profile: Profile) -> List<Range> {
  claim every range: Range {
    result.has(range)
      == (range.meaning is :angle("pan") | :angle("tilt")
        and any control in profile.controls { control.ranges.has(range) })
  }

  profile.controls.flat_map(control => control.ranges).filter(range => axes.has(range.meaning))
}

const all_half_turns: List<HalfTurns> = [-4, -3, -2, -1, 0, 1, 2, 3, 4]

pub fn choose(travel: [Range], passage: [Target]) -> HalfTurns {
  claim is_best(travel, passage, result)

  allowed = all_half_turns.filter(turns => passage.all(target => target.allows(travel, turns)))
  prove every turns: HalfTurns { allowed.has(turns) == is_allowed(travel, passage, turns) }
  best = allowed.min_by(turns => rank(travel, passage, turns)) else panic("0 is always allowed")
  prove every other in allowed { is_as_good(travel, passage, best, other) }

  best
}

// The number is allowed, and no other that's allowed comes before it.
pub spec fn is_best(travel: [Range], passage: [Target], chosen: HalfTurns) -> Bool {
  opaque
  is_allowed(travel, passage, chosen) and every other: HalfTurns {
    if is_allowed(travel, passage, other) { is_as_good(travel, passage, chosen, other) }
  }
}

spec fn is_allowed(travel: [Range], passage: [Target], half_turns: HalfTurns) -> Bool {
  every target in passage { is_allowed_by(travel, target, half_turns) }
}

spec fn is_allowed_by(travel: [Range], target: Target, half_turns: HalfTurns) -> Bool {
  match half_turns {
    0 => true
    -4 | -2 | 2 | 4 => target.mount.reach is :turn | :flip
    else => target.mount.reach is :flip
      and is_steered(travel, target, :angle("pan"))
      and is_steered(travel, target, :angle("tilt"))
  }
}

spec fn is_steered(travel: [Range], target: Target, axis: Meaning) -> Bool {
  travel.any(range => range.meaning == axis)
    and any angle in target.angles { angle.meaning == axis }
}

spec fn is_as_good(travel: [Range], passage: [Target], a: HalfTurns, b: HalfTurns) -> Bool {
  worse = worst_lit_miss(travel, passage, a) - worst_lit_miss(travel, passage, b)
  more = total_miss(travel, passage, a) - total_miss(travel, passage, b)
  (worse, more, a.abs() % 2, a.abs(), a) <= (0, 0, b.abs() % 2, b.abs(), b)
}

spec fn worst_lit_miss(travel: [Range], passage: [Target], half_turns: HalfTurns) -> Int {
  last = passage.last() else return 0
  earlier = worst_lit_miss(travel, passage[..passage.size - 1], half_turns)
  if last.is_lit { max(earlier, row_miss(travel, last, half_turns)) } else { earlier }
}

spec fn total_miss(travel: [Range], passage: [Target], half_turns: HalfTurns) -> Int {
  opaque
  passage.sum(target => row_miss(travel, target, half_turns))
}

spec fn row_miss(travel: [Range], target: Target, half_turns: HalfTurns) -> Int {
  opaque
  pose = Pose { mount: target.mount, half_turns }
  target.angles.sum(angle => angle_miss(travel, angle.meaning, posed_units(angle, pose)))
}

spec fn angle_miss(travel: [Range], axis: Meaning, units: Int) -> Int {
  least_of(travel.filter(range => range.meaning == axis).map(range => units_beyond(range, units)))
}

spec fn units_beyond(range: Range, units: Int) -> Int {
  (low, high) = (min(range.start.units, range.end.units), max(range.start.units, range.end.units))
  max(0, max(low - units, units - high))
}

// It's 0 if there are none.
spec fn least_of(misses: [Int]) -> Int {
  claim every miss in misses { result <= miss }
  claim if misses.size == 0 { result == 0 } else { misses.has(result) }

  last = misses.last() else return 0
  if misses.size == 1 { last } else { min(least_of(misses[..misses.size - 1]), last) }
}

fn Target.allows(self, travel: [Range], half_turns: HalfTurns) -> Bool {
  claim result == is_allowed_by(travel, self, half_turns)

  match @mount.reach {
    :stop => half_turns == 0
    :turn => not is_flip(half_turns)
    :flip => not is_flip(half_turns)
      or axes.all(
        axis => travel.any(range => range.meaning == axis)
          and @angles.any(angle => angle.meaning == axis)
      )
  }
}

// The lowest is the best. A long passage's total miss can outgrow an Int.
fn rank(travel: [Range], passage: [Target], half_turns: HalfTurns) -> (Int, i128, Bool, Int, Int) {
  claim result.0 == worst_lit_miss(travel, passage, half_turns)
  claim result.1 == total_miss(travel, passage, half_turns)
  claim result.2 == (half_turns.abs() % 2 == 1)
    and result.3 == half_turns.abs()
    and result.4 == half_turns

  var worst_lit = 0, total = i128(0)
  for target in passage {
    miss = target.miss(travel, half_turns)
    if target.is_lit { worst_lit = max(worst_lit, miss) }
    total += miss
  }

  (worst_lit, total, is_flip(half_turns), half_turns.abs(), half_turns)
}

// In millionths of a degree.
fn Target.miss(self, travel: [Range], half_turns: HalfTurns) -> Int {
  claim result == row_miss(travel, self, half_turns)

  pose = Pose { mount: @mount, half_turns }
  @angles.sum(angle => shortfall(travel, angle.meaning, pose.amount_for(angle)))
}

// How far an angle is from the nearest range of its axis. It's 0 if the substitute lacks the axis.
fn shortfall(travel: [Range], axis: Meaning, angle: Amount) -> Int {
  claim result == angle_miss(travel, axis, angle.units)

  travel.filter(range => range.meaning == axis).map(range => distance_from(range, angle)).min()
    else 0
}

fn distance_from(range: Range, angle: Amount) -> Int {
  if range.reaches(angle) {
    0
  } else {
    min(distance(range.start, angle), distance(range.end, angle))
  }
}
