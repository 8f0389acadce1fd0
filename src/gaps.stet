// Finds the longest stretch of a line that nothing is in the way of.

// A stretch is clear of this if it ends by `begins`, or starts at `ends` or later. The two may be
// the wrong way round, for something that's only in the way of a stretch that passes both.
pub data Obstacle { begins: F64, ends: F64 }

// Returns the length of the longest clear stretch between `from` and `to`, or 0 if there's none.
pub fn longest_gap(take obstacles: List<Obstacle>, from: F64, to: F64) -> F64 {
  obstacles.sort_with((a, b) => a.begins < b.begins)
  var start = from, longest = 0.0
  for obstacle in obstacles {
    longest = max(longest, min(obstacle.begins, to) - start)
    start = max(start, obstacle.ends)
  }

  max(longest, to - start)
}
