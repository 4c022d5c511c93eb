import ./lamps { lamp, sweep }
import ./mount { Correction, Reach }

fn travel_on(controls: [Text]) -> List<Range> { travel_of(lamp(controls)) }

fn head(pan: (Int, Int), tilt: (Int, Int) = (-110, 110)) -> List<Range> {
  travel_on([sweep("pan", pan.0, pan.1), sweep("tilt", tilt.0, tilt.1)])
}

fn lit(reach: Reach, pan: Amount, tilt: Amount = 0) -> Target {
  Target {
    lamp: "A",
    mount: Mount { reach },
    is_lit: true,
    angles: [
      Reading { meaning: :angle("pan"), amount: pan },
      Reading { meaning: :angle("tilt"), amount: tilt },
    ],
  }
}

fn dark(reach: Reach, pan: Amount) -> Target { Target { ..lit(reach, pan), is_lit: false } }

test "a lamp takes only the half turns that its reach allows" {
  (reach, expected) = each((Reach.stop, 0), (Reach.turn, -2), (Reach.flip, -1))
  expect choose(head((-180, 180)), [lit(reach, 170), lit(reach, 216)]) == expected
}

test "the worst lit miss counts for more than the total, and for more than any dark row" {
  near = lit(:turn, 190)
  expect choose(head((-180, 180)), [near, near, near, lit(:turn, 169)]) == 0
  expect choose(head((-180, 180)), [dark(:turn, 0), lit(:turn, 180.000001)]) == -2
}

test "between equal lit misses, the total counts dark rows too" {
  expect choose(head((-270, 270)), [lit(:turn, 200), dark(:turn, 280)]) == -2
  expect choose(head((-90, 90)), [dark(:flip, 200)]) == -1
}

test "a tie goes to no flip, then to the nearest to 0, then to the negative" {
  expect choose(head((-720, 720)), [lit(:flip, 0)]) == 0
  expect choose(head((500, 720)), [lit(:flip, 0)]) == 4
  expect choose(head((300, 720)), [lit(:flip, 0)]) == 2
  expect choose(head((-720, 720), tilt: (0, 90)), [lit(:flip, 0, -45)]) == -1
}

test "a row's miss is its pan's plus its tilt's" {
  // It's 10° and 10° with none, and 15° and 0° with a flip.
  expect choose(head((-65, 90), tilt: (0, 90)), [lit(:flip, 100, -10)]) == -1
}

test "an angle in a gap misses by its distance from the nearer range" {
  split = travel_on([
    sweep("pan", -30, -300) + "<angle axis='pan' from='100' to='199' start='90' end='300'/>",
  ])
  expect choose(split, [lit(:turn, 15)]) == 0
  expect choose(split, [lit(:turn, 16)]) == -2
}

test "misses go by the corrected angles" {
  mount = Mount { pan: Correction { is_inverted: true, offset: -90 }, reach: :turn }
  expect choose(head((-180, 180)), [Target { ..lit(:turn, 100), mount }]) == 2
}

test "a flip needs both axes, in every row and in the substitute" {
  both = lit(:flip, 170)
  one = Target { ..dark(:flip, 0), angles: [both.angles[each(0, 1)]] }
  expect choose(head((-90, 90)), [both, both]) == -1
  expect choose(head((-90, 90)), [both, one]) == 0
  expect choose(travel_on([sweep("pan", -90, 90)]), [both]) == 0
  expect choose(travel_on([sweep("tilt", 0, 90)]), [lit(:flip, 170, -45)]) == 0
}
