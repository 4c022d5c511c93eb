// A range of control values, and what it means on stage.

// Six places tell apart all the steps of a two-channel control.
pub type Number = Decimal(6)

// Degrees, percent, hertz or an effect's own unit. The bounds keep the arithmetic inside an Int.
// A profile's amounts end at a million, and an offset and four half turns can add 1,080 to that.
pub type Amount = Number where -1_001_080 <= it <= 1_001_080

pub type Primary = red | green | blue

// A slot on a color wheel, with how much of each primary it passes.
pub data Filter { name: Text, red: u8, green: u8, blue: u8 }

pub fn Filter.passes(self, primary: Primary) -> u8 {
  match primary {
    :red => @red
    :green => @green
    :blue => @blue
  }
}

pub fn Filter.is_black(self) -> Bool { @red == 0 and @green == 0 and @blue == 0 }

pub type Meaning =
  | clear             // an open shutter, an empty slot or an idle channel
  | closed            // a closed shutter
  | brightness        // in percent
  | angle(Text)       // in degrees, on an axis such as pan
  | primary(Primary)  // in percent, from an emitter or through a mixing flag
  | color(Filter)
  | effect(Text)  // off when its amount is 0
  | strobe        // in hertz
  | reset

// The meanings that approximation must never select.
pub fn Meaning.is_hazard(self) -> Bool { self is :strobe | :reset }

// The amount runs in a straight line, up or down, from `start` at the value `first` to `end` at the
// value `last`.
pub data Range { first: u16, last: u16, meaning: Meaning, start: Amount = 0, end: Amount = 0 }
  where first < last or (first == last and start == end)

pub fn Range.has(self, value: u16) -> Bool { @first <= value <= @last }

pub fn Range.reaches(self, amount: Amount) -> Bool {
  @start <= amount <= @end or @end <= amount <= @start
}

pub fn Range.dims_to_zero(self) -> Bool { @meaning is :brightness and min(@start, @end) == 0 }

// Whether it's brightness, and isn't fixed at 0% or at 100%.
pub fn Range.is_dimming(self) -> Bool {
  @meaning is :brightness and max(@start, @end) > 0 and min(@start, @end) < 100
}

// An on/off switch that's written as one range, whose two values are 0% and 100%.
pub fn Range.is_one_range_switch(self) -> Bool {
  @last - @first == 1 and @dims_to_zero() and max(@start, @end) == 100
}

pub fn Range.amount_at(self, value: u16) -> Amount {
  require @has(value)
  claim @reaches(result)
  claim if value == @first { result == @start }
  claim if value == @last { result == @end }

  // It's less than a millionth from the straight line.
  claim if @first < @last {
    (
      (result.units - @start.units) * (@last - @first)
        - (@end.units - @start.units) * (value - @first)
    ).abs() < @last - @first
  }

  if @start == @end { return @start }
  rise = (@end.units - @start.units) * Int(value - @first) / Int(@last - @first)
  Amount.units(@start.units + rise)
}

// Where every value means the same, the middle is furthest from the neighboring ranges. But 0 has
// no neighbor below, and is what an operator expects to see on an unused channel.
pub fn Range.usual_value(self) -> u16 {
  claim @has(result)

  if @first == 0 and @start == @end { 0 } else { @first + (@last - @first) / 2 }
}

// Returns the value whose amount is nearest. An amount that's out of reach gets the nearer end.
pub fn Range.value_for(self, amount: Amount) -> u16 {
  claim @has(result)
  claim if amount <= min(@start, @end) { @amount_at(result) == min(@start, @end) }
  claim if amount >= max(@start, @end) { @amount_at(result) == max(@start, @end) }

  // `amount_at` drops what's beyond the sixth place, which can tip a near tie by one millionth.
  claim every value: u16 {
    if @has(value) {
      distance(@amount_at(result), amount) <= distance(@amount_at(value), amount) + 1
    }
  }

  if @start == @end { return @usual_value() }
  span = distance(@start, @end)
  along = if @start < @end { amount.units - @start.units } else { @start.units - amount.units }
  if along <= 0 { return @first }
  if along >= span { return @last }
  @first + u16((along * Int(@last - @first) + span / 2) / span)
}

// In millionths.
pub fn distance(a: Amount, b: Amount) -> Int { (a.units - b.units).abs() }
