// Every time, and every length of time, is a whole number of microseconds.
pub const millisecond = 1000
pub const second = 1000 * millisecond
pub const minute = 60 * second
pub const hour = 60 * minute
pub const day = 24 * hour

// What's known of a time, or of a length of time. Both ends are included, and none is no limit.
pub data Range { low: Int?, high: Int? }
  where if low is some(least) and high is some(most) { least <= most } else { true }

pub spec fn is_in(value: Int, range: Range) -> Bool {
  (range.low else value) <= value <= (range.high else value)
}

pub fn Range.nearest(self, value: Int) -> Int {
  claim is_in(result, self)
  claim if is_in(value, self) { result == value }

  if @low is some(low) and value < low { return low }
  if @high is some(high) and value > high { return high }
  value
}

// The value to assume when one is needed, which is the middle if the range has two ends.
pub fn Range.typical(self, otherwise: Int) -> Int {
  claim is_in(result, self)

  if @low is some(low) and @high is some(high) { return low + (high - low) / 2 }
  @nearest(otherwise)
}

expect Range { low: 2, high: 8 }.typical(0) == 5
expect Range { low: none, high: -3 }.typical(0) == -3
