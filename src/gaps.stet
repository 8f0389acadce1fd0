// Finds the longest stretch of a line that nothing is in the way of.

import ./interval { Interval }

// A stretch is clear of this if it ends by `begins`, or starts at `ends` or later. The two may be
// the wrong way round, for something that's only in the way of a stretch that passes both.
pub data Obstacle { begins: F64, ends: F64 }

pub spec fn is_clear(gap: Interval, obstacles: [Obstacle]) -> Bool {
  every obstacle in obstacles { gap.high <= obstacle.begins or obstacle.ends <= gap.low }
}

pub spec fn are_finite(obstacles: [Obstacle]) -> Bool {
  every obstacle in obstacles { obstacle.begins.is_finite() and obstacle.ends.is_finite() }
}

// Returns the length of the longest clear stretch between `from` and `to`, or 0 if there's none.
pub fn longest_gap(obstacles: [Obstacle], from: F64, to: F64) -> F64 {
  spec is_sane = are_finite(obstacles) and from.is_finite() and to.is_finite()

  claim if is_sane { result >= 0.0 }
  claim every gap: Interval {
    if is_sane and gap.is_between(from, to) and is_clear(gap, obstacles) { gap.length() <= result }
  }

  claim if is_sane and result > 0.0 {
    any gap: Interval {
      gap.is_between(from, to) and is_clear(gap, obstacles) and result <= gap.length()
    }
  }

  var sorted = copy obstacles
  sorted.sort_with((a, b) => a.begins < b.begins)
  var start = from, longest = 0.0
  spec var best = Interval { low: from, high: from }
  for i, obstacle in sorted {
    invariant if is_sane { longest >= 0.0 and start.is_finite() and from <= start }
    invariant if is_sane {
      every j in 0..i { sorted[j].ends <= start }
    }

    invariant if is_sane and longest > 0.0 {
      best.is_between(from, to) and is_clear(best, sorted) and longest <= best.length()
    }

    invariant every gap: Interval {
      if is_sane and gap.is_between(from, to) and is_clear(gap, sorted) {
        gap.length() <= longest or start <= gap.low
      }
    }

    free = Interval { low: start, high: min(obstacle.begins, to) }
    proof if is_sane { interval.holds_no_longer(free) }
    prove if is_sane {
      every j in i..sorted.size { free.high <= sorted[j].begins }
    }

    spec best = if free.length() > longest { free } else { best }
    longest = max(longest, free.length())
    start = max(start, obstacle.ends)
  }

  rest = Interval { low: start, high: to }
  proof if is_sane { interval.holds_no_longer(rest) }
  prove if is_sane { is_clear(rest, obstacles) }
  prove if is_sane and longest > 0.0 { is_clear(best, obstacles) }
  max(longest, rest.length())
}
