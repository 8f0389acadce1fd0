// A length that's only known to be between two numbers.

// Both are in millimeters. There's no most if the length's end couldn't be seen.
pub type Range { pub readonly least: F64, pub readonly most: F64? }

Range is Equal

Range is Shown {
  // It's rounded outward, so what's printed still holds the length.
  fn text(self) -> Text {
    // A known range may start at -0.0, which would print with its sign.
    least = @least.abs().floor().to_fixed(0)
    most = @most else return "at least {least} mm"
    "{least} to {most.abs().ceil().to_fixed(0)} mm"
  }
}

pub data BadRange { least: F64, most: F64 }

BadRange is Shown {
  fn text(self) -> Text {
    "{@least} to {@most} isn't a range, whose ends are finite, in order and not negative"
  }
}

// Makes a range from two known numbers, such as a maker's sizes for a sofa.
pub fn Range.new(least: F64, most: F64) -> Range fails BadRange {
  claim never panics
  claim succeeds == (least.is_finite() and most.is_finite() and 0.0 <= least <= most)
  claim if succeeds { result.least == least and result.most == most }

  if not (0.0 <= least <= most and most.is_finite()) { fail BadRange { least, most } }
  Range { least, most }
}

// Whether `inner` is a range in order, and every length that it allows is in this one too.
pub spec fn Range.contains(self, inner: Range) -> Bool {
  if not (@least <= inner.least) { return false }
  inner_most = inner.most else return @most is none
  most = @most else return inner.least <= inner_most
  inner.least <= inner_most <= most
}

// An infinite most stands for none. This isn't a method, which would let callers skip the checks in
// `Range.new`.
pub fn measured_range(least: F64, most: F64) -> Range {
  claim every length: F64 {
    if least <= length { result.starts_by(length) }
  } by {
    rounding_keeps_order(least, length)
  }

  claim every length: F64 {
    if length <= most { result.reaches(length) }
  } by {
    // The same holds for the most.
    rounding_keeps_order(length, most)
  }

  claim (result.most is not none) == most.is_finite()

  Range { least: to_microns(least), most: if most.is_finite() { to_microns(most) } else { none } }
}

// Rounds a length in millimeters to three places. Without that, floats could make a gap of just
// 768 mm print as 769, or too narrow for a thing of 768.
pub fn to_microns(length: F64) -> F64 {
  claim if length.abs() <= 1e9 { (result - length).abs() <= 0.001 }

  (length * 1000.0 + 0.5).floor() / 1000.0
}

// These two compare a range with a length that's rounded as its own ends are.
pub spec fn Range.starts_by(self, length: F64) -> Bool {
  opaque
  @least <= to_microns(length)
}

pub spec fn Range.reaches(self, length: F64) -> Bool {
  opaque
  most = @most else return true
  to_microns(length) <= most
}

proof fn rounding_keeps_order(short: F64, long: F64) {
  require short <= long
  claim to_microns(short) <= to_microns(long)

  prove short * 1000.0 <= long * 1000.0
  prove short * 1000.0 + 0.5 <= long * 1000.0 + 0.5
  prove (short * 1000.0 + 0.5).floor() <= (long * 1000.0 + 0.5).floor()
}
