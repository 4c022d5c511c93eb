// Cuts each lamp's rows into passages, and holds it one way through each, so that the audience
// never sees it swing round.
import ./half_turns { Target, choose, is_best, travel_of }
import ./mount { HalfTurns, Pose, is_flip }
import ./profile { Profile }
import ./range { Range }

// How one row is aimed. The first lit row of a flipped passage is the one that reveals the flip.
pub data Aim { pose: Pose = Pose {}, reveals_flip: Bool = false }

// The targets are the whole sheet's, in order.
pub fn plan(substitute: Profile, targets: [Target]) -> List<Aim> {
  claim never_swings_in_view(targets, result)
  claim is_planned(travel_of(substitute), targets, passage_starts(targets), result)

  starts = passage_starts(targets)
  turns = choose_for_each(travel_of(substitute), targets, starts)
  var aims = List<Aim>(), seen_lit = Set<Int>()
  for at, target in targets {
    invariant every start: Int {
      seen_lit.has(start) == is_lit_before(targets, starts, start, at)
    }

    invariant aims.size == at and every i, aim in aims {
      aim.pose.mount == targets[i].mount
        and turns.get(starts[i]) == aim.pose.half_turns
        and aim.reveals_flip == (aim.pose.half_turns % 2 != 0 and is_first_lit(targets, starts, i))
    }

    (start, half_turns) = (starts[at], turns[starts[at]])
    reveals_flip = is_flip(half_turns) and target.is_lit and not seen_lit.has(start)
    aims.push(Aim { pose: Pose { mount: target.mount, half_turns }, reveals_flip })
    if target.is_lit { seen_lit.add(start) }
  }

  aims
}

// A lamp's half turns change only between two of its rows that are both dark.
pub spec fn never_swings_in_view(targets: [Target], aims: [Aim]) -> Bool {
  aims.size == targets.size and every at, target in targets {
    every before in 0..at {
      if are_neighbors(targets, before, at)
          and aims[before].pose.half_turns != aims[at].pose.half_turns {
        not targets[before].is_lit and not target.is_lit
      }
    }
  }
}

// They're rows of one lamp, which has none between them.
spec fn are_neighbors(targets: [Target], before: Int, at: Int) -> Bool {
  0 <= before < at < targets.size
    and targets[before].lamp == targets[at].lamp
    and every between in before + 1..at { targets[between].lamp != targets[at].lamp }
}

// Each row has its own mount and the best half turns for its passage, and reveals a flip just if
// it's the first lit row of a flipped one.
spec fn is_planned(travel: [Range], targets: [Target], starts: [Int], aims: [Aim]) -> Bool {
  aims.size == targets.size and starts.size == targets.size and every at, aim in aims {
    aim.pose.mount == targets[at].mount
      and is_best(travel, passage_from(targets, starts, starts[at]), aim.pose.half_turns)
      and aim.reveals_flip == (aim.pose.half_turns % 2 != 0 and is_first_lit(targets, starts, at))
  }
}

spec fn passage_from(targets: [Target], starts: [Int], start: Int) -> [Target] {
  require starts.size == targets.size

  range_list(0, targets.size).filter(at => starts[at] == start).map(at => targets[at])
}

spec fn is_first_lit(targets: [Target], starts: [Int], at: Int) -> Bool {
  require 0 <= at < targets.size and starts.size == targets.size

  targets[at].is_lit and not is_lit_before(targets, starts, starts[at], at)
}

spec fn is_lit_before(targets: [Target], starts: [Int], start: Int, end: Int) -> Bool {
  require end <= targets.size and starts.size == targets.size

  any at in 0..end { starts[at] == start and targets[at].is_lit }
}

// For each row, the position of the first row of its passage.
fn passage_starts(targets: [Target]) -> List<Int> {
  claim result.size == targets.size and is_cut(targets, result)

  var starts = List<Int>(), latest = Map<Text, Int>()
  for at, target in targets {
    invariant starts.size == at and is_cut(targets, starts)
    invariant every lamp, last in latest { 0 <= last < at and targets[last].lamp == lamp }
    invariant every i in 0..at { latest.get(targets[i].lamp) is some(last) and i <= last }

    if latest.get(target.lamp) is some(before) and (targets[before].is_lit or target.is_lit) {
      starts.push(starts[before])
    } else {
      starts.push(at)
    }

    latest[target.lamp] = at
  }

  starts
}

// A row begins a passage if it's its lamp's first, or it and its neighbor before are both dark.
// Otherwise it's in that neighbor's passage.
spec fn is_cut(targets: [Target], starts: [Int]) -> Bool {
  every at, start in starts {
    (start == at or any before in 0..at { are_neighbors(targets, before, at) })
      and every before in 0..at {
        if are_neighbors(targets, before, at) {
          are_dark = not targets[before].is_lit and not targets[at].is_lit
          start == if are_dark { at } else { starts[before] }
        }
      }
  }
}

// Each passage's half turns, by the position of its first row.
fn choose_for_each(travel: [Range], targets: [Target], starts: [Int]) -> Map<Int, HalfTurns> {
  proved require starts.size == targets.size
  claim every start in starts { result.has(start) }
  claim every start, half_turns in result {
    is_best(travel, passage_from(targets, starts, start), half_turns)
  }

  positions = List.filled_by(targets.size, at => at)
  prove positions == range_list(0, targets.size)
  var turns = Map<Int, HalfTurns>()
  for start, rows in positions.group_by(at => starts[at]) {
    passage = rows.map(at => targets[at])
    prove rows == positions.filter(at => starts[at] == start)
    prove passage == passage_from(targets, starts, start)
    turns[start] = choose(travel, passage)
  }

  turns
}
