// Why each operation on intervals holds the same operation on any numbers in them.

part of interval

pub proof fn plus_holds(a: Interval, x: F64, b: Interval, y: F64) {
  require a.is_finite(), b.is_finite(), a.has(x), b.has(y)
  claim a.plus(b).has(x + y)

  prove a.low + b.low <= x + b.low <= x + y
  prove x + y <= a.high + y <= a.high + b.high
}

pub proof fn minus_holds(a: Interval, x: F64, b: Interval, y: F64) {
  require a.is_finite(), b.is_finite(), a.has(x), b.has(y)
  claim a.minus(b).has(x - y)

  prove a.low - b.high <= x - b.high <= x - y
  prove x - y <= a.high - y <= a.high - b.low
}

pub proof fn scaled_holds(a: Interval, x: F64, factor: F64) {
  require a.is_finite(), factor.is_finite(), a.has(x)
  claim a.scaled(factor).has(x * factor)
}

pub proof fn times_holds(a: Interval, x: F64, b: Interval, y: F64) {
  require a.is_finite(), b.is_finite(), a.has(x), b.has(y)
  claim a.times(b).has(x * y)

  scaled_holds(a, x, b.low)
  scaled_holds(a, x, b.high)
  scaled_holds(b, y, x)
}

pub proof fn over_holds(a: Interval, x: F64, b: Interval, y: F64) {
  require a.is_finite(), b.is_finite(), b.low > 0.0, a.has(x), b.has(y)
  claim a.over(b).has(x / y)

  prove a.over(b).low <= a.low / y <= x / y
  prove x / y <= a.high / y <= a.over(b).high
}

pub proof fn square_grows(small: F64, large: F64) {
  require 0.0 <= small <= large or large <= small <= 0.0, large.is_finite()
  claim 0.0 <= small * small <= large * large

  prove small * small <= small * large <= large * large
}

pub proof fn squared_holds(a: Interval, x: F64) {
  require a.is_finite(), a.has(x)
  claim a.squared().has(x * x) and a.squared().low >= 0.0

  // A square is no more than that of the end on its own side of 0.
  square_grows(x, if x < 0.0 { a.low } else { a.high })
  if a.low > 0.0 { square_grows(a.low, x) }
  if a.high < 0.0 { square_grows(a.high, x) }
}

pub proof fn holds_no_longer(outer: Interval) {
  require outer.is_finite()

  claim not outer.length().is_nan() and (outer.length() <= 0.0 or outer.low <= outer.high)
  claim every inner: Interval {
    if inner.is_finite() and outer.low <= inner.low and inner.high <= outer.high {
      inner.length() <= outer.length()
    }
  } by {
    prove inner.high - inner.low <= outer.high - inner.low <= outer.high - outer.low
  }
}
