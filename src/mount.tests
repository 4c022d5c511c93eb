fn look_at(pan: Amount, tilt: Amount) -> Look {
  Look {
    readings: [
      Reading { meaning: :angle("pan"), amount: pan },
      Reading { meaning: :angle("tilt"), amount: tilt },
      Reading { meaning: :angle("zoom"), amount: 25 },
      Reading { meaning: :effect("pan"), amount: 100 },
      Reading { meaning: :clear, amount: 0 },
    ],
  }
}

const crooked = Mount {
  pan: Correction { is_inverted: true, offset: 90 },
  tilt: Correction { offset: -2.5 },
}

test "an angle is inverted before it gains its offset, and other axes are left alone" {
  expect Pose { mount: crooked }.apply(look_at(30, 40)) == look_at(60, 37.5)
}

test "half turns act on the corrected angles" {
  expect Pose { mount: crooked, half_turns: 1 }.apply(look_at(30, 40)) == look_at(240, -37.5)
  expect Pose { mount: crooked, half_turns: -2 }.apply(look_at(30, 40)) == look_at(-300, 37.5)
  expect Pose { mount: crooked, half_turns: -3 }.apply(look_at(30, 40)) == look_at(-480, -37.5)
}

test "the default pose changes nothing" (pan: Amount, tilt: Amount) {
  expect Pose {}.apply(look_at(pan, tilt)) == look_at(pan, tilt)
}

test "a profile's largest angle can take the largest offset and every half turn" {
  sign = each(-1, 1)
  mount = Mount { pan: Correction { offset: Number(360) * sign } }
  expect Pose { mount, half_turns: 4 * sign }.apply(look_at(Number(1_000_000) * sign, 0))
    == look_at(Number(1_001_080) * sign, 0)
}
