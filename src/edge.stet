// A straight edge across a square.
//
// With x and y counted from the square's top left pixel, a pixel is beyond the edge when
// a * x + b * y >= c. Either b > 0, or b = 0 and a = 1. It's written as:
//
//   natural  b, at most 128
//   signed   a, at most 128 either way, and left out if b is 0
//   field    c - 1, less the least value that a * x + b * y has in the square. The field is just
//            wide enough for an edge that leaves a pixel on each side
//
// So an upright or a level edge is cheap, and every way of cutting a square with a straight line
// can still be written exactly. That matters because one pixel on the wrong side spoils a fit.

part proofs/edge

import ./bits { Reader, Width, Writer, field_at, longest_code, natural_at, signed_at }
import ./damaged { Damaged }
import ./square { Mask, Place, Square, is_in, tile_size }

const max_factor = 2 * tile_size

type Factor = Int where -max_factor <= it <= max_factor
type Threshold = Int where -(1 << 16) <= it <= 1 << 16

// Unlike c, the threshold is for the tile's own x and y.
pub type Edge { a: Factor, b: Factor, threshold: Threshold }
  claim @b > 0 or (@b == 0 and @a == 1)

Edge is Equal

// Whether the field for its threshold can hold it, in this square.
pub spec fn Edge.is_for(self, square: Square) -> Bool {
  opaque
  0 <= @threshold - least_threshold(@a, @b, square) < 1 << threshold_width(@a, @b, square)
}

pub inline fn Edge.is_beyond(self, x: Place, y: Place) -> Bool {
  i32(@a) * i32(x) + i32(@b) * i32(y) >= i32(@threshold)
}

// Returns the pixels on the near side and on the far side, in the square's rows.
pub fn Edge.sides(self, square: Square) -> (Mask, Mask) {
  claim every x: Place, y: Place {
    if square.has(x, y) {
      is_in(result.1, x, y) == @is_beyond(x, y) and is_in(result.0, x, y) != @is_beyond(x, y)
    }
  }

  var before = [u64(0); tile_size], beyond = [u64(0); tile_size]
  for y in square.y..square.y + square.size {
    beyond[y] = @columns_beyond(y)
    before[y] = ~beyond[y]
  }

  (before, beyond)
}

inline fn Edge.columns_beyond(self, y: Place) -> u64 {
  claim every x in 0..tile_size { has_bit(result, x) == @is_beyond(x, y) }

  rest = @threshold - @b * y
  if @a > 0 {
    columns_from(rest.ceil_div(@a))
  } else if @a < 0 {
    ~columns_from((1 - rest).ceil_div(-@a))
  } else {
    columns_from(if rest <= 0 { 0 } else { tile_size })
  }
}

fn columns_from(x: Int) -> u64 {
  claim every k in 0..tile_size { has_bit(result, k) == (k >= x) }

  if x >= tile_size { 0 } else { ~u64(0) <<% max(x, 0) }
}

data Vector { x: Factor, y: Factor }

fn Vector.dot(self, other: Vector) -> Int { @x * other.x + @y * other.y }

const axes = [
  Vector { x: 1, y: 0 },
  Vector { x: 0, y: 1 },
  Vector { x: -1, y: 0 },
  Vector { x: 0, y: -1 },
]

// Returns an edge that has the square's pixels of `first` on one side and those of `second` on the
// other, if there is one and neither set is empty.
//
// It searches the Stern-Brocot tree of directions, so it finds one with small factors. A direction
// that fails gives two pixels that it puts in the wrong order, and they say which way to turn.
pub fn Edge.between(first: Mask, second: Mask, square: Square) -> Edge? {
  claim if result is some(edge) { edge.is_for(square) }
  claim never panics
  claim terminates

  var pair = try closest_pair(first, second, square, axes[0])

  // The axes come first, since a slight slant would often do too, and takes more bits.
  for axis in axes {
    if separates(axis, first, second, square, edit pair) { return pair.edge(axis) }
  }

  for quadrant in 0..4 {
    var from = axes[quadrant], to = axes[(quadrant + 1) % 4]
    loop {
      // Both stay shorter than a tile's side, so their sum is a direction that the format has.
      invariant pair.is_in(square) and are_neighbors(from, to) and from.is_short() and to.is_short()
      decreases 4 * tile_size - from.steps() - to.steps()

      direction = Vector { x: from.x + to.x, y: from.y + to.y }
      if separates(direction, first, second, square, edit pair) { return pair.edge(direction) }

      proof stays_short(pair, square, from, to)
      if pair.gap(from) > 0 {
        to = direction
      } else if pair.gap(to) > 0 {
        from = direction
      } else {
        break
      }
    }
  }

  none
}

// Whether all of `second` is further along the direction than all of `first`. It leaves in `pair`
// the two pixels that settle it.
fn separates(
  direction: Vector,
  first: Mask,
  second: Mask,
  square: Square,
  edit pair: Pair,
) -> Bool {
  proved require square.meets(first), square.meets(second), pair.is_in(square)
  claim pair.is_in(square) and result == (pair.gap(direction) > 0)

  // The last pair often rules out the next direction too, which saves a pass over the rows.
  if pair.gap(direction) <= 0 { return false }
  pair = closest_pair(first, second, square, direction) else panic("neither set is empty")
  pair.gap(direction) > 0
}

// A pixel from each of two sets.
data Pair { first: Vector, second: Vector }

fn Pair.gap(self, direction: Vector) -> Int { direction.dot(@second) - direction.dot(@first) }

// Returns the edge that's halfway between the two pixels, and at right angles to the direction.
fn Pair.edge(self, direction: Vector) -> Edge {
  proved require direction.y != 0 or direction.x.abs() == 1
  proved require @is_in(Square.whole_tile()), @gap(direction) > 0
  claim every square: Square {
    if @is_in(square) { result.is_for(square) }
  } by {
    spans_both(self, direction, square)
  }

  claim never panics

  threshold = direction.dot(@first) + (@gap(direction) + 1) / 2
  if direction.y > 0 or (direction.y == 0 and direction.x > 0) {
    Edge { a: direction.x, b: direction.y, threshold }
  } else {
    Edge { a: -direction.x, b: -direction.y, threshold: 1 - threshold }
  }
}

// Returns the pixel of `first` that's furthest along the direction, and the least far of `second`.
fn closest_pair(first: Mask, second: Mask, square: Square, direction: Vector) -> Pair? {
  claim (result is not none) == (square.meets(first) and square.meets(second))
  claim if result is some(pair) { pair.is_in(square) }

  backward = Vector { x: -direction.x, y: -direction.y }
  Pair {
    first: try furthest(first, square, direction),
    second: try furthest(second, square, backward),
  }
}

fn furthest(pixels: Mask, square: Square, direction: Vector) -> Vector? {
  claim (result is not none) == square.meets(pixels)
  claim if result is some(pixel) { square.has(pixel.x, pixel.y) }

  // The key has the distance above the position, so that one `max` keeps both without a branch.
  var best = Int.min_value()
  columns = square.columns()
  for y in square.y..square.y + square.size {
    invariant (best == Int.min_value()) == every done in square.y..y { pixels[done] & columns == 0 }
    invariant best == Int.min_value() or square.has(best & 63, (best >> 6) & 63)

    row = pixels[y] & columns
    x = if direction.x > 0 { 63 - row.leading_zeros() } else { row.trailing_zeros() }
    key = (direction.dot(Vector { x, y }) * tile_size + y) * tile_size + x
    proof ends_are_set(row)
    best = max(best, if row == 0 { Int.min_value() } else { key })
  }

  if best == Int.min_value() { none } else { Vector { x: best & 63, y: (best >> 6) & 63 } }
}

pub spec fn edge_at(file: [u8], at: Int, square: Square) -> (Edge, Int)? {
  opaque
  (b, after_b) = try natural_at(file, at)
  (a, after_a) = if b > 0 { try signed_at(file, after_b) } else { (1, after_b) }
  if a.abs() > max_factor or b > max_factor { return none }
  (offset, end) = try field_at(file, after_a, threshold_width(a, b, square))
  (Edge { a, b, threshold: least_threshold(a, b, square) + offset }, end)
}

pub fn Edge.write(self, square: Square, edit output: Writer) {
  proved require @is_for(square)
  claim output.position() <= (old output).position() + 3 * longest_code
  claim every file: List<u8> {
    if output.starts(file) {
      (old output).starts(file)
        and edge_at(file, (old output).position(), square) == some((self, output.position()))
    }
  }

  output.natural(@b)
  if @b > 0 { output.signed(@a) }
  output.field(@threshold - least_threshold(@a, @b, square), threshold_width(@a, @b, square))
}

pub fn Edge.read(square: Square, edit input: Reader) -> Edge fails Damaged {
  claim edge_at(input.bytes, old input.position, square)
    == if succeeds { some((result, input.position)) } else { none }
  claim if succeeds { result.is_for(square) }

  b = Factor.of(input.natural()) else fail :malformed
  a = Factor.of(if b > 0 { input.signed() } else { 1 }) else fail :malformed
  offset = input.field(threshold_width(a, b, square))
  Edge { a, b, threshold: least_threshold(a, b, square) + offset }
}

fn least_threshold(a: Factor, b: Factor, square: Square) -> Int {
  x: Place = if a < 0 { square.x + square.size - 1 } else { square.x }
  a * x + b * square.y + 1
}

fn threshold_width(a: Factor, b: Factor, square: Square) -> Width {
  max((a.abs() + b.abs()) * (square.size - 1) - 1, 0).bit_width()
}
