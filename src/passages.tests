import ./lamps { house_spot }
import ./look { Reading }
import ./mount { Mount }
import ./range { Amount }

fn lit(lamp: Str, pan: Amount = 0) -> Target {
  angles: List<Reading> = [
    Reading { meaning: :angle("pan"), amount: pan },
    Reading { meaning: :angle("tilt"), amount: 40 },
  ]
  Target { lamp, mount: Mount { reach: :flip }, is_lit: true, angles }
}

fn dark(lamp: Str, pan: Amount = 0) -> Target { Target { ..lit(lamp, pan), is_lit: false } }

test "one dark row doesn't cut a passage, since the lamp fades into it and out of it" {
  expect passage_starts([dark("A"), lit("A"), dark("A"), lit("A"), dark("A")]) == [0, 0, 0, 0, 0]
}

test "there's a cut between every two dark neighbors" {
  expect passage_starts([lit("A"), dark("A"), dark("A"), dark("A"), lit("A")]) == [0, 0, 2, 3, 3]
}

test "another lamp's rows neither cut a passage nor join two" {
  expect passage_starts([dark("A"), dark("B"), lit("A"), dark("B"), dark("A")]) == [0, 1, 0, 3, 0]
}

test "each passage takes its own half turns, and only its first lit row reveals a flip" {
  flipped: List<Target> = [
    dark("A", 170),
    lit("A", 170),
    dark("A", 216),
    lit("A", 216),
    dark("A", 216),
  ]
  turned: List<Target> = [dark("A", 200), lit("A", 200), dark("A", 200)]
  aims = plan(house_spot(), flipped + turned + flipped)
  expect aims.map(aim => aim.pose.half_turns)
    == [-1, -1, -1, -1, -1, -2, -2, -2, -1, -1, -1, -1, -1]
  for at, aim in aims { expect aim.reveals_flip == (at is 1 | 9) }
}

expect plan(house_spot(), []) == []
