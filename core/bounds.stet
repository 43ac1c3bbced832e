// A field's bounds, and what follows from them: clamping and sensitivity.
//
// Values are counted in whole steps, so that sums and noise are exact. Rounding in a sum of floats
// could let one person move it by more than the sensitivity.

part shown_sensitivity

// A number of steps. The range is symmetric, so that every magnitude fits too.
pub type Steps = Int where it > Int.min_value()

// How many binary digits an F64 has.
pub const float_digits = 53

// How large a step is. `decimal(2)` counts hundredths, and `binary(2)` counts quarters.
pub type Grid = decimal(u8) | binary(i16)

// Returns the nearest whole number of steps. This and `to_number` are inline since a table calls
// them for each person.
pub inline fn Grid.to_steps(self, number: F64) -> F64 {
  match self {
    :decimal(places) => (number * F64.from_decimal(1, places)).round()
    :binary(places) => number.ldexp(places).round()
  }
}

pub inline fn Grid.to_number(self, steps: F64) -> F64 {
  match self {
    :decimal(places) => steps / F64.from_decimal(1, places)
    :binary(places) => steps.ldexp(-Int(places))
  }
}

pub data Bounds {
  // Both ends are included.
  low: Steps,
  high: Steps,
  grid: Grid,
  // A magnitude that the sensitivity has to cover too, as an approximate bound may allow it.
  reach: Steps = 0,
} where low <= high

// Returns the number in steps, or the nearer bound if it's outside them.
pub fn Bounds.clamp(self, number: F64) -> Int {
  claim @low <= result <= @high
  claim if @grid.to_steps(number).to_int() is some(steps) { result == steps.clamp(@low, @high) }

  @grid.to_steps(number).to_int_clamped(@low, @high)
}

// Returns the most steps by which adding or removing one record can change a sum.
pub fn Bounds.sensitivity(self) -> Int {
  claim every value in @low..=@high { -result <= value <= result }
  claim result >= @reach

  // It's no larger than it has to be, since that would only add noise.
  claim result >= 0 and (result == @high or result == -@low or result == @reach)

  max(max(@low.abs(), @high.abs()), @reach)
}
