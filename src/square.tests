fn split_down_to(square: Square, size: Int) -> Square {
  var first = square
  while first.size > size { first = first.quarter(0) }
  first
}

test "a walk visits the quarters in order, and then leaves their parent" {
  tile = Square.whole_tile()
  for index in 0..3 { expect tile.quarter(index).next() == tile.quarter(index + 1) }
  expect tile.quarter(0).quarter(3).quarter(3).next() == tile.quarter(1)
  expect tile.quarter(3).quarter(3).next() is none and tile.next() is none
}

test "a walk covers each pixel once" {
  size = each(1, 4, 64)
  var covered = [u64(0); tile_size], next: Square? = Square.whole_tile()
  while next is some(start) {
    square = split_down_to(start, size)
    expect not square.meets(covered)
    for y in square.y..square.y + size { covered[y] |= square.columns() }
    expect square.meets(covered)
    next = square.next()
  }

  expect covered == top_left(64, 64)
}
