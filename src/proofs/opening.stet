// What the proofs about an opening say of its sights.

part of opening

spec fn are_sane_sights(sights: [Sight]) -> Bool {
  every sight in sights { sight.is_sane() }
}

spec fn allow(sights: [Sight], line: Line, points: [Point]) -> Bool {
  sights.size == points.size and every i, sight in sights { sight.allows(line, points[i]) }
}
