// The color of a beam, as how much of each primary it has, from 0 to 1. Filters in a row multiply.
import ./range { Filter, Primary }

pub data Tint { red: F64 = 1.0, green: F64 = 1.0, blue: F64 = 1.0 }

pub fn Tint.of_filter(filter: Filter) -> Tint {
  Tint {
    red: F64(filter.red) / 255.0,
    green: F64(filter.green) / 255.0,
    blue: F64(filter.blue) / 255.0,
  }
}

// White, with one primary turned down to this level.
pub fn Tint.of_primary(primary: Primary, level: F64) -> Tint {
  match primary {
    :red => Tint { red: level }
    :green => Tint { green: level }
    :blue => Tint { blue: level }
  }
}

pub fn Tint.level(self, primary: Primary) -> F64 {
  match primary {
    :red => @red
    :green => @green
    :blue => @blue
  }
}

pub fn Tint.through(self, other: Tint) -> Tint {
  Tint { red: @red * other.red, green: @green * other.green, blue: @blue * other.blue }
}

pub fn Tint.peak(self) -> F64 { max(@red, max(@green, @blue)) }

// The same color at full brightness. Black has none.
pub fn Tint.at_full(self) -> Tint? {
  peak = @peak()
  if peak == 0.0 { return none }
  Tint { red: @red / peak, green: @green / peak, blue: @blue / peak }
}

// How far apart two colors are, whatever their brightness. It's none if either is black.
pub fn Tint.distance(self, other: Tint) -> F64? {
  ours = try @at_full()
  theirs = try other.at_full()
  Primary.all.sum(primary => (ours.level(primary) - theirs.level(primary)).powi(2)).sqrt()
}
