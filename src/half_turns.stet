// Chooses how many half turns a lamp takes for one passage.
import ./look { Look, Reading }
import ./mount { HalfTurns, Mount, Pose, is_flip }
import ./profile { Profile }
import ./range { Amount, Meaning, Range, distance }

// What one row asks of its lamp. The angles are the original's pans and tilts, not yet corrected.
pub data Target { lamp: Text, mount: Mount, is_lit: Bool, angles: List<Reading> }

const axes: List<Meaning> = [:angle("pan"), :angle("tilt")]

pub fn Target.of(lamp: Str, mount: Mount, look: Look) -> Target {
  angles = look.readings.filter(reading => axes.has(reading.meaning))
  Target { lamp, mount, is_lit: not look.is_dark(), angles }
}

// The first wins a tie: no flip, then the nearest to 0, then the negative one.
const by_preference: List<HalfTurns> = [0, -2, 2, -4, 4, -1, 1, -3, 3]

pub fn choose(substitute: Profile, passage: [Target]) -> HalfTurns {
  allowed = by_preference.filter(turns => passage.all(target => target.allows(substitute, turns)))
  allowed.min_by(turns => misses(substitute, passage, turns)) else panic("0 is always allowed")
}

fn Target.allows(self, substitute: Profile, half_turns: HalfTurns) -> Bool {
  match @mount.reach {
    :stop => half_turns == 0
    :turn => not is_flip(half_turns)
    :flip => not is_flip(half_turns)
      or axes.all(axis => substitute.offers(axis) and @angles.any(angle => angle.meaning == axis))
  }
}

// The worst miss of a lit row, and then the total of all the rows, which can outgrow an Int.
fn misses(substitute: Profile, passage: [Target], half_turns: HalfTurns) -> (Int, i128) {
  var worst_lit = 0, total = i128(0)
  for target in passage {
    miss = target.miss(substitute, half_turns)
    if target.is_lit { worst_lit = max(worst_lit, miss) }
    total += miss
  }

  (worst_lit, total)
}

// In millionths of a degree.
fn Target.miss(self, substitute: Profile, half_turns: HalfTurns) -> Int {
  pose = Pose { mount: @mount, half_turns }
  @angles.sum(angle => shortfall(substitute, angle.meaning, pose.amount_for(angle)))
}

// How far an angle is from the nearest range of its axis. It's 0 if the substitute lacks the axis.
fn shortfall(substitute: Profile, axis: Meaning, angle: Amount) -> Int {
  var least: Int? = none
  for control in substitute.controls {
    for range in control.ranges {
      if range.meaning != axis { continue }
      beyond = distance_from(range, angle)
      least = min(beyond, least else beyond)
    }
  }

  least else 0
}

fn distance_from(range: Range, angle: Amount) -> Int {
  if range.reaches(angle) {
    0
  } else {
    min(distance(range.start, angle), distance(range.end, angle))
  }
}
