type Small = Int where -4 <= it <= 4

fn numbers_in(ends: [Small; 2]) -> List<F64> {
  List.filled_by((ends[1] - ends[0]).abs() + 1, i => F64(min(ends[0], ends[1]) + i))
}

fn around(numbers: [F64]) -> Interval {
  Interval { low: numbers.min() else panic("none"), high: numbers.max() else panic("none") }
}

test "each result is the smallest interval that holds every answer" (
  first: [Small; 2],
  second: [Small; 2],
) {
  (xs, ys) = (numbers_in(first), numbers_in(second))
  (a, b) = (around(xs), around(ys))
  expect a.plus(b) == around(xs.flat_map(x => ys.map(y => x + y)))
  expect a.minus(b) == around(xs.flat_map(x => ys.map(y => x - y)))
  expect a.times(b) == around(xs.flat_map(x => ys.map(y => x * y)))
  if b.low > 0.0 {
    expect a.over(b) == around(xs.flat_map(x => ys.map(y => x / y)))
  }

  expect a.squared() == around(xs.map(x => x * x))
  expect a.negated() == around(xs.map(x => -x))
  expect a.hull(b) == around(xs + ys)
}
