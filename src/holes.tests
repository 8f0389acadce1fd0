import ./square { Place, Span, first_columns, top_left }

fn written(measured: Mask, inside: Mask) -> List<u8> {
  var output = Writer.new()
  write(measured, inside, edit output)
  output.finish()
}

test "a tile that's full or blank takes a bit or two, even at the border" {
  expect written(top_left(64, 64), top_left(64, 64)) == [0b0]
  expect written(top_left(37, 5), top_left(37, 5)) == [0b0]
  expect written([0; 64], top_left(37, 5)) == [0b01]
}

test "one hole, worked by hand" {
  var measured = top_left(64, 64)
  measured[1] &= ~u64(0b100)

  // Five mixed squares, the bitmap, and then three full squares of each of four sizes.
  expect written(measured, top_left(64, 64)) == [0b1111_1111, 0b1111_1111, 0b1111_1110, 0b11, 0]
}

data Hole { x: Place, y: Place, width: Span, height: Span }

test "reading undoes writing" (holes: List<Hole>, width: Span, height: Span) {
  inside = top_left(width, height)
  var measured = copy inside
  for hole in holes {
    for y in hole.y..min(hole.y + hole.height, tile_size) {
      measured[y] &= ~(first_columns(hole.width) <<% hole.x)
    }
  }

  bytes = written(measured, inside)
  var input = Reader.new(bytes)
  expect read(inside, edit input) == measured
  expect input.rest().is_empty()
}
