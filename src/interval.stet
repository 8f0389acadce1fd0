// Arithmetic on numbers that are only known to be between two others.
//
// Rounding a float never reverses an order. So a formula that's worked out on intervals holds what
// the same formula gives in floats, with no allowance for rounding. It holds little else if each
// wide interval appears in the formula just once.

pub data Interval { low: F64, high: F64 }

pub fn Interval.at(number: F64) -> Interval { Interval { low: number, high: number } }

pub fn Interval.plus(self, other: Interval) -> Interval {
  Interval { low: @low + other.low, high: @high + other.high }
}

pub fn Interval.minus(self, other: Interval) -> Interval {
  Interval { low: @low - other.high, high: @high - other.low }
}

pub fn Interval.negated(self) -> Interval { Interval { low: -@high, high: -@low } }

pub fn Interval.scaled(self, factor: F64) -> Interval {
  if factor < 0.0 { return Interval { low: @high * factor, high: @low * factor } }
  Interval { low: @low * factor, high: @high * factor }
}

pub fn Interval.times(self, other: Interval) -> Interval {
  @scaled(other.low).hull(@scaled(other.high))
}

pub fn Interval.squared(self) -> Interval {
  (least, most) = (max(max(@low, -@high), 0.0), max(-@low, @high))
  Interval { low: least * least, high: most * most }
}

// Returns the smallest interval that holds both.
pub fn Interval.hull(self, other: Interval) -> Interval {
  Interval { low: min(@low, other.low), high: max(@high, other.high) }
}
