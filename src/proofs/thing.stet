// What the walks outward from a tap have found so far.

part of thing

// Whether some passed mark is at `marks.low` or before, and some at `marks.high` or after.
spec fn go_as_far(line: Line, points: [Point], marks: Interval) -> Bool {
  (any low: F64 {
    is_passed_mark(low, line, points) and low.is_finite() and low <= marks.low
  })
    and (any high: F64 {
      is_passed_mark(high, line, points) and high.is_finite() and high >= marks.high
    })
}

// Whether `marks` has whatever marks reading `i` makes, and it bounds the end if it's the stop.
spec fn is_allowed_for(line: Line, points: [Point], i: Int, marks: Interval, reach: Int) -> Bool {
  if is_passed(line, points, i) { return marks.has(line.own_mark(points[i])) }
  if not is_stop(line, points, i) { return true }
  (last, stop) = (points[i - 1], points[i])
  marks.has(line.mark(stop.ray, last.depth))
    and (line.is_in_front(stop) or marks.has(line.carried_mark(stop.ray, last)))
    and bounds_the_end(line, last, stop, reach)
}
