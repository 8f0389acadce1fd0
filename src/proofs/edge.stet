// Why the search for an edge ends, and finds only edges that the format can hold.

part of edge

spec fn Pair.is_in(self, square: Square) -> Bool {
  square.has(@first.x, @first.y) and square.has(@second.x, @second.y)
}

spec fn Vector.steps(self) -> Int { @x.abs() + @y.abs() }

spec fn Vector.is_short(self) -> Bool { @x.abs() < tile_size and @y.abs() < tile_size }

// Whether two directions are in one quadrant, and next to each other in the Stern-Brocot tree.
spec fn are_neighbors(from: Vector, to: Vector) -> Bool {
  (min(from.x, to.x) >= 0 or max(from.x, to.x) <= 0)
    and (min(from.y, to.y) >= 0 or max(from.y, to.y) <= 0)
    and from.x * to.y - from.y * to.x == 1
}

// The search goes on only if the direction at right angles to the pair is strictly between `from`
// and `to`. It's then a sum of at least one of each, so their own sum is no longer than a square's
// side.
proof fn stays_short(pair: Pair, square: Square, from: Vector, to: Vector) {
  spec sum = Vector { x: from.x + to.x, y: from.y + to.y }

  require pair.is_in(square),
    are_neighbors(from, to),
    from.is_short(),
    to.is_short(),
    pair.gap(sum) <= 0

  claim if pair.gap(from) > 0 or pair.gap(to) > 0 { sum.is_short() }
  claim are_neighbors(from, sum) and are_neighbors(sum, to) and from.steps() > 0 and to.steps() > 0

  // The two gaps are the weights that make the pair's normal from `from` and `to`.
  (a, b) = (pair.gap(from), pair.gap(to))
  prove pair.gap(sum) == a + b
  prove a * to.x - b * from.x == pair.first.y - pair.second.y
  prove a * to.y - b * from.y == pair.second.x - pair.first.x
  if a > 0 or b > 0 {
    weighted_sum_is_longer(a, b, to.x, from.x)
    weighted_sum_is_longer(a, b, to.y, from.y)
  }
}

proof fn weighted_sum_is_longer(a: Int, b: Int, p: Int, q: Int) {
  require min(a, b) < 0 < max(a, b), min(p, q) >= 0 or max(p, q) <= 0
  claim (p + q).abs() <= (a * p - b * q).abs()
}

// Whether a pixel's a * x + b * y is in the range that the threshold's field was made to span.
spec fn is_spanned(direction: Vector, pixel: Vector, square: Square) -> Bool {
  (a, b) = (direction.x, direction.y)
  b < 0
    or 0
      <= direction.dot(pixel) + 1 - least_threshold(a, b, square)
      <= (a.abs() + b) * (square.size - 1)
}

proof fn spans(direction: Vector, pixel: Vector, square: Square) {
  require square.has(pixel.x, pixel.y)
  claim is_spanned(direction, pixel, square)
}

proof fn spans_both(pair: Pair, direction: Vector, square: Square) {
  spec backward = Vector { x: -direction.x, y: -direction.y }

  require pair.is_in(square)

  claim is_spanned(direction, pair.first, square) and is_spanned(direction, pair.second, square)
  claim is_spanned(backward, pair.first, square) and is_spanned(backward, pair.second, square)

  // The edge may face either way.
  spans(direction, pair.first, square)
  spans(direction, pair.second, square)
  spans(backward, pair.first, square)
  spans(backward, pair.second, square)
}

proof fn ends_are_set(row: u64) {
  claim row == 0
    or (has_bit(row, row.trailing_zeros()) and has_bit(row, 63 - row.leading_zeros())) by bits
}
