// Cuts each lamp's rows into passages, and holds it one way through each, so that the audience
// never sees it swing round.
import ./half_turns { Target, choose }
import ./mount { HalfTurns, Pose, is_flip }
import ./profile { Profile }

// How one row is aimed. The first lit row of a flipped passage is the one that reveals the flip.
pub data Aim { pose: Pose = Pose {}, reveals_flip: Bool = false }

// The targets are the whole sheet's, in order.
pub fn plan(substitute: Profile, targets: [Target]) -> List<Aim> {
  starts = passage_starts(targets)
  var turns = Map<Int, HalfTurns>()
  for start, rows in List.filled_by(targets.size, at => at).group_by(at => starts[at]) {
    turns[start] = choose(substitute, rows.map(at => targets[at]))
  }

  var aims = List<Aim>(), seen_lit = Set<Int>()
  for at, target in targets {
    (start, half_turns) = (starts[at], turns[starts[at]])
    reveals_flip = is_flip(half_turns) and target.is_lit and not seen_lit.has(start)
    aims.push(Aim { pose: Pose { mount: target.mount, half_turns }, reveals_flip })
    if target.is_lit { seen_lit.add(start) }
  }

  aims
}

// For each row, the position of the first row of its passage.
fn passage_starts(targets: [Target]) -> List<Int> {
  var starts = List<Int>(), latest = Map<Text, Int>()
  for at, target in targets {
    if latest.get(target.lamp) is some(before) and (targets[before].is_lit or target.is_lit) {
      starts.push(starts[before])
    } else {
      starts.push(at)
    }

    latest[target.lamp] = at
  }

  starts
}
