// What the walks outward from a tap have found so far.

part of thing

// Whether some passed mark is at `marks.low` or before, and some at `marks.high` or after.
spec fn go_as_far(line: Line, points: [Point], marks: Interval) -> Bool {
  (any low: F64 {
    is_passed_mark(low, line, points) and low.is_finite() and low <= marks.low
  })
    and (any high: F64 {
      is_passed_mark(high, line, points) and high.is_finite() and high >= marks.high
    })
}

// Whether `marks` has whatever mark reading `i` makes, and that reading doesn't hide the end.
spec fn is_allowed_for(line: Line, points: [Point], i: Int, marks: Interval, reach: Int) -> Bool {
  if is_passed(line, points, i) { return marks.has(line.own_mark(points[i])) }
  if not is_stop(line, points, i) { return true }
  marks.has(line.mark(points[i].ray, points[i - 1].depth))
    and not (line.is_in_front(points[i]) and are_apart(points[i - 1], points[i], reach))
}
