// A picture is cut into tiles, and each tile into squares that can be split in four.

must not panic

pub const tile_size = 64
pub const tile_area = tile_size * tile_size

// A column or a row of a tile.
pub type Place = Int where 0 <= it < tile_size

// A width or a height within a tile.
pub type Span = Int where 1 <= it <= tile_size

// A set of a tile's pixels, in which bit x of item y stands for the pixel at (x, y).
pub type Mask = [u64; tile_size]

pub spec fn is_in(mask: Mask, x: Place, y: Place) -> Bool { has_bit(mask[y], x) }

pub proof fn same_pixels(a: Mask, b: Mask) {
  require every x: Place, y: Place { is_in(a, x, y) == is_in(b, x, y) }
  claim a == b

  prove every y in 0..tile_size { a[y] == b[y] } by {
    x = (a[y] ^ b[y]).trailing_zeros()
    prove a[y] == b[y] or is_in(a, x, y) != is_in(b, x, y)
  }
}

// The position is that of the top left pixel.
pub type Square { pub readonly x: Place, pub readonly y: Place, pub readonly size: Span }
  where x + size <= tile_size and y + size <= tile_size
  claim @size is 1 | 2 | 4 | 8 | 16 | 32 | 64 and @x % @size == 0 and @y % @size == 0

Square is Equal

pub fn Square.whole_tile() -> Square { Square { x: 0, y: 0, size: tile_size } }

// The size is 2 to this power.
pub fn Square.order(self) -> Int {
  claim 0 <= result <= 6

  @size.bit_width() - 1
}

// A pixel's turn in a walk that splits every square, and goes through the quarters in order. Its
// bits are those of x and y, interleaved.
pub spec fn turn(x: Place, y: Place) -> Int {
  opaque

  claim 0 <= result < tile_area

  spread(x) + 2 * spread(y)
}

spec fn spread(n: Place) -> Int {
  (n & 1) + 2 * (n & 2) + 4 * (n & 4) + 8 * (n & 8) + 16 * (n & 16) + 32 * (n & 32)
}

// A square's pixels have the turns from its start up to its end.
pub spec fn Square.start(self) -> Int { turn(@x, @y) }

pub spec fn Square.end(self) -> Int {
  opaque

  claim @start() < result <= tile_area

  @start() + @size * @size
}

// How many pixels a walk has passed when it's at this square, where none is the walk's end.
pub spec fn passed(square: Square?) -> Int {
  if square is some(next) { next.start() } else { tile_area }
}

// Whether it's the top left quarter of a larger square, or the whole tile.
pub spec fn Square.is_first(self) -> Bool { @x % (2 * @size) == 0 and @y % (2 * @size) == 0 }

// After a square's quarter comes its next quarter, and after the last, whatever follows the square.
pub proof fn quarters_are_in_order(square: Square, index: Int) {
  require square.size > 1, 0 <= index < 4
  claim square.quarter(index).next()
    == if index < 3 { some(square.quarter(index + 1)) } else { square.next() }

  quarter_starts(square, index)
  prove square.quarter(index).end()
    == if index < 3 { square.quarter(index + 1).start() } else { square.end() }

  if square.quarter(index).next() is some(next) {
    if index < 3 {
      start_decides(next, square.quarter(index + 1))
    } else {
      if square.next() is some(other) { start_decides(next, other) }
    }
  }
}

proof fn quarter_starts(square: Square, index: Int) {
  spec quarter = square.quarter(index)

  require square.size > 1, 0 <= index < 4

  claim quarter.start() == square.start() + index * quarter.size * quarter.size
}

// Of the squares that start at one pixel, only the largest isn't a first quarter.
proof fn start_decides(a: Square, b: Square) {
  require a.start() == b.start(), not a.is_first(), not b.is_first()
  claim a == b
}

pub proof fn has_its_turns(square: Square) {
  claim every x: Place, y: Place {
    square.has(x, y) == (square.start() <= turn(x, y) < square.end())
  }
}

// Returns the top left, top right, bottom left or bottom right quarter.
pub fn Square.quarter(self, index: Int) -> Square {
  require @size > 1, 0 <= index < 4
  claim 2 * result.size == @size
  claim if index == 0 { result.start() == @start() }

  half = @size / 2
  Square {
    x: if index % 2 == 1 { @x + half } else { @x },
    y: if index >= 2 { @y + half } else { @y },
    size: half,
  }
}

// Returns the square that follows this one and all of its parts, in a walk that goes through each
// square's quarters in order.
pub fn Square.next(self) -> Square? {
  claim passed(result) == @end()
  claim if result is some(next) { next.size >= @size and not next.is_first() }

  var square = self
  while square.size < tile_size {
    invariant square.end() == @end()
    decreases tile_size - square.size

    Square { x, y, size } = square
    proof alignment(square)
    if x & size == 0 { return Square { x: x + size, y, size } }
    if y & size == 0 { return Square { x: x - size, y: y + size, size } }
    square = Square { x: x - size, y: y - size, size: 2 * size }
  }

  none
}

proof fn alignment(square: Square) {
  claim (square.x & square.size == 0) == (square.x % (2 * square.size) == 0)
  claim (square.y & square.size == 0) == (square.y % (2 * square.size) == 0)
}

pub fn Square.has(self, x: Int, y: Int) -> Bool { @x <= x < @x + @size and @y <= y < @y + @size }

// Returns the square's columns, as a row of a Mask.
pub fn Square.columns(self) -> u64 {
  claim every x in 0..tile_size { has_bit(result, x) == (@x <= x < @x + @size) }

  first_columns(@size) <<% @x
}

// Whether any of the square's pixels is in the mask.
pub fn Square.meets(self, mask: Mask) -> Bool {
  claim result == any x: Place, y: Place { @has(x, y) and is_in(mask, x, y) }

  columns = @columns()
  prove every y in @y..@y + @size {
    if mask[y] & columns != 0 {
      any x: Place { @has(x, y) and is_in(mask, x, y) }
    }
  }

  mask[@y..@y + @size].any(row => row & columns != 0)
}

pub fn first_columns(count: Span) -> u64 { ~u64(0) >> (tile_size - count) }

// Returns the pixels that a picture covers, in a tile that it may only partly fill.
pub fn top_left(width: Span, height: Span) -> Mask {
  claim every x: Place, y: Place { is_in(result, x, y) == (x < width and y < height) }

  var mask = [u64(0); tile_size]
  mask[..height].fill(first_columns(width))
  mask
}
