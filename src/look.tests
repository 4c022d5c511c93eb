import ./lamps { Spot, house_par, house_spot, lamp, touring_spot }

fn look_of(spot: Spot) -> Look { decode(touring_spot(), spot.frame()) }

test "a frame is decoded into physical meanings" {
  look = look_of(Spot { pan: 0xcccc, dimmer: 51, shutter: 68, gobo: 45 })
  expect look.readings[0] == Reading { meaning: :angle("pan"), amount: 162 }
  expect look.readings[3] == Reading { meaning: :strobe, amount: 2 }
  expect look.readings[7] == Reading { meaning: :effect("window"), amount: 100 }
  expect look.dimmer() == 0.2
}

test "a lamp is dark by its dimmer, its shutter or its colors" {
  expect look_of(Spot { dimmer: 0 }).is_dark()
  expect look_of(Spot { shutter: 31 }).is_dark()
  expect look_of(Spot { cyan: 255, magenta: 255, yellow: 255 }).is_dark()
  expect decode(house_par(), [0, 0, 0]).is_dark()
}

test "the faintest light isn't dark" {
  expect not look_of(Spot { dimmer: 1, shutter: 32, cyan: 255, magenta: 255 }).is_dark()
  expect not decode(house_par(), [0, 0, 1]).is_dark()
  expect not decode(house_spot(), [255, 0, 1, 0, 0, 0, 0, 0, 0]).is_dark()
}

test "two filters with no color in common are dark" {
  wheels = lamp([
    "<color name='red' rgb='#ff0000' from='0' to='255'/>",
    "<open from='0' to='9'/><color name='cyan' rgb='#00ffff' from='10' to='255'/>",
  ])

  expect decode(wheels, [0, 10]).is_dark() and not decode(wheels, [0, 9]).is_dark()
}

test "a value that the profile doesn't describe is refused" {
  expect decode(touring_spot(), Spot { gobo: 80 }.frame()) fails UnknownValue {
    control: "gobo",
    value: 80,
  }
}
