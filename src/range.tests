fn pan(first: u16, last: u16, start: Amount, end: Amount) -> Range {
  Range { first, last, meaning: :angle("pan"), start, end }
}

test "amounts run in a straight line, up or down" {
  expect pan(10, 20, -90, 90).amount_at(15) == 0
  expect pan(10, 20, -90, 90).amount_at(11) == -72
  expect pan(10, 20, 90, -90).amount_at(11) == 72
  expect pan(7, 7, 45, 45).amount_at(7) == 45
}

test "an amount that's out of reach gets the nearer end" {
  expect pan(10, 20, -90, 90).value_for(91) == 20
  expect pan(10, 20, 90, -90).value_for(91) == 10
  expect pan(0, 65535, -1_000_000, 1_000_000).value_for(999_999) == 65535
}

test "a range with one meaning is entered in its middle, or at 0" {
  expect pan(10, 20, 5, 5).value_for(5) == 15
  expect pan(0, 20, 5, 5).value_for(5) == 0
}

test "every step of a two-channel control reads back as itself" {
  range = each(pan(0, 65535, -270, 270), pan(0, 65535, 1, 0))
  for value in 0..=65535 {
    expect range.value_for(range.amount_at(u16(value))) == u16(value)
  }
}

test "no value is nearer than the chosen one" (steps: u8, start: Amount, end: Amount, aim: Amount) {
  range = pan(3, 4 + u16(steps), start, end)
  miss = distance(range.amount_at(range.value_for(aim)), aim)

  // `amount_at` drops what's beyond the sixth place, which can tip a near tie by one millionth.
  for value in range.first..=range.last { expect miss <= distance(range.amount_at(value), aim) + 1 }
}
