type Small = Int where 0 <= it <= 20

test "the longest gap is the longest of all the clear stretches" (
  pairs: List<(Small, Small)>,
  from: Small,
  to: Small,
) {
  var longest = 0
  for start in from..=to {
    for end in start..=to {
      if pairs.all(((begins, ends)) => end <= begins or ends <= start) {
        longest = max(longest, end - start)
      }
    }
  }

  obstacles = pairs.map(((begins, ends)) => Obstacle { begins: F64(begins), ends: F64(ends) })
  expect longest_gap(obstacles, F64(from), F64(to)) == F64(longest)
}
