test "the codes, worked by hand" {
  var writer = Writer.new()
  writer.natural(0)   // 1
  writer.natural(2)   // 0 1 1
  writer.signed(-2)   // 0 0 1 0 0
  writer.field(5, 3)  // 1 0 1
  expect writer.finish() == [0b0100_1101, 0b0000_1010]
}

type Item = field(u32, Width) | natural(Natural) | signed(Signed)

fn low_bits(value: u32, width: Width) -> Int { Int(value) % (1 << width) }

test "reading undoes writing" (items: List<Item>) {
  var writer = Writer.new()
  for item in items {
    match item {
      :field(value, width) => writer.field(low_bits(value, width), width)
      :natural(value) => writer.natural(value)
      :signed(value) => writer.signed(value)
    }
  }

  bytes = writer.finish()
  var reader = Reader.new(bytes)
  for item in items {
    match item {
      :field(value, width) => expect Int(reader.field(width)) == low_bits(value, width)
      :natural(value) => expect reader.natural() == value
      :signed(value) => expect reader.signed() == value
    }
  }

  expect reader.rest().is_empty()
}

test "reading past the end fails" {
  var reader = Reader.new([0b1000_0000])
  expect reader.natural() fails :malformed
  expect reader.field(9) fails :malformed
  expect reader.field(8) == 128
  expect reader.flag() fails :malformed
}

test "a code that's too long is refused" {
  var reader = Reader.new([0, 0, 0, 2, 255, 255, 255, 255])
  expect reader.natural() fails :malformed
}
