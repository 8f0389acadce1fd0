import random
import ./scenes { square_at }

fn pixels_where(square: Square, is_in: fn(Int, Int) -> Bool) -> Mask {
  var mask = [u64(0); tile_size]
  for y in square.y..square.y + square.size {
    for x in square.x..square.x + square.size {
      if is_in(x, y) { mask[y] |= u64(1) << x }
    }
  }

  mask
}

// Finds an edge between two sets, and checks its sides and its round trip through bits.
fn checked_edge(first: Mask, second: Mask, square: Square) -> Edge? {
  edge = try Edge.between(first, second, square)
  beyond = pixels_where(square, (x, y) => edge.is_beyond(x, y))
  has_all = [first, second].map(set => tile_size.all_below(y => set[y] & ~beyond[y] == 0))
  has_none = [first, second].map(set => tile_size.all_below(y => set[y] & beyond[y] == 0))
  expect (has_all[0] and has_none[1]) or (has_none[0] and has_all[1])

  (near_side, far_side) = edge.sides(square)
  expect pixels_where(square, (x, y) => (far_side[y] >> x) & 1 == 1) == beyond
  expect pixels_where(square, (x, y) => (near_side[y] >> x) & 1 == 0) == beyond

  var output = Writer.new()
  edge.write(square, edit output)
  bytes = output.finish()
  var input = Reader.new(bytes)
  expect Edge.read(square, edit input) == edge
  edge
}

test "an upright edge is found halfway across a gap, and takes four bits" {
  square = square_at([1, 0, 0])
  left = pixels_where(square, (x, _) => x <= 33)
  right = pixels_where(square, (x, _) => x >= 38)
  edge = checked_edge(left, right, square) else panic("they're apart")
  expect edge == Edge { a: 1, b: 0, threshold: 36 }

  var output = Writer.new()
  edge.write(square, edit output)
  expect output.finish() == [0b011_1]
}

test "a level edge is found from either side" {
  square = square_at([2, 0, 0])
  above = pixels_where(square, (_, y) => y < 35)
  below = pixels_where(square, (_, y) => y >= 35)
  expect checked_edge(above, below, square) == Edge { a: 0, b: 1, threshold: 35 }
  expect checked_edge(below, above, square) == Edge { a: 0, b: 1, threshold: 35 }
}

type Order = Int where 1 <= it <= 6

test "any straight cut is found exactly" (seed: u32, order: Order) {
  var rng = random.new(seed)
  square = square_at(List.filled_by(6 - order, _ => rng.below(4)))
  (a, b) = (rng.normal(), rng.normal())
  size = F64(square.size - 1)
  c = a * (F64(square.x) + size * rng.float()) + b * (F64(square.y) + size * rng.float())
  first = pixels_where(square, (x, y) => a * F64(x) + b * F64(y) < c)
  second = pixels_where(square, (x, y) => a * F64(x) + b * F64(y) >= c)
  expect checked_edge(first, second, square) is not none
}

test "the cut that needs the largest factors" {
  square = Square.whole_tile()
  first = pixels_where(square, (x, y) => 125 * x - 123 * y < 63)
  second = pixels_where(square, (x, y) => 125 * x - 123 * y >= 63)
  expect checked_edge(first, second, square) is not none
}

// A grid of 4 by 4 has 174 threshold functions (OEIS A114146), two of which leave a side empty.
test "exactly the straight cuts of a small square are found" {
  square = square_at([3, 0, 1, 2])
  var found = 0, first = [u64(0); tile_size], second = [u64(0); tile_size]
  for pattern in 0..1 << 16 {
    for y in 0..4 {
      first[square.y + y] = u64((pattern >> (4 * y)) % 16) << square.x
      second[square.y + y] = ~first[square.y + y]
    }

    if Edge.between(first, second, square) is not none { found += 1 }
  }

  expect found == 172
}
