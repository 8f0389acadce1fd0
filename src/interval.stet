// Arithmetic on numbers that are only known to be between two others.
//
// Rounding a float never reverses an order. So a formula that's worked out on intervals holds what
// the same formula gives in floats, with no allowance for rounding. It holds little else if each
// wide interval appears in the formula just once.

part proofs/interval

pub data Interval { low: F64, high: F64 }

pub spec fn Interval.has(self, number: F64) -> Bool { @low <= number <= @high }

pub spec fn Interval.is_within(self, limit: F64) -> Bool {
  -limit <= @low <= limit and -limit <= @high <= limit
}

pub spec fn Interval.is_finite(self) -> Bool { @low.is_finite() and @high.is_finite() }

pub spec fn Interval.is_between(self, from: F64, to: F64) -> Bool { from <= @low <= @high <= to }

pub fn Interval.length(self) -> F64 { @high - @low }

pub fn Interval.plus(self, other: Interval) -> Interval {
  Interval { low: @low + other.low, high: @high + other.high }
}

pub fn Interval.minus(self, other: Interval) -> Interval {
  Interval { low: @low - other.high, high: @high - other.low }
}

pub fn Interval.negated(self) -> Interval { Interval { low: -@high, high: -@low } }

pub fn Interval.scaled(self, factor: F64) -> Interval {
  if factor < 0.0 { return Interval { low: @high * factor, high: @low * factor } }
  Interval { low: @low * factor, high: @high * factor }
}

pub fn Interval.times(self, other: Interval) -> Interval {
  @scaled(other.low).hull(@scaled(other.high))
}

// The divisor has to be positive.
pub fn Interval.over(self, divisor: Interval) -> Interval {
  Interval {
    low: @low / if @low < 0.0 { divisor.low } else { divisor.high },
    high: @high / if @high < 0.0 { divisor.high } else { divisor.low },
  }
}

pub fn Interval.squared(self) -> Interval {
  (a, b) = (@low * @low, @high * @high)
  Interval { low: if @low <= 0.0 <= @high { 0.0 } else { min(a, b) }, high: max(a, b) }
}

// Returns the smallest interval that holds both.
pub fn Interval.hull(self, other: Interval) -> Interval {
  Interval { low: min(@low, other.low), high: max(@high, other.high) }
}
