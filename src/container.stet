// The outside of a file. In fields of bits (see bits.stet), it has:
//
//   32 bits   the letters DPL1
//   16 bits   each of the width, the height, and the tolerance's three terms
//   1 bit     whether a camera follows, as four 32-bit floats: focal x and y, and center x and y
//   natural   for each tile, row by row, its size in bytes. These are padded to a whole byte
//   bytes     each tile, which is its holes (holes.stet) and then its patches (patches.stet)
//   32 bits   the CRC-32 of everything before it

must not panic

import crc
import ./bits { Natural, Reader, Writer }
import ./camera { Camera, is_possible }
import ./damaged { Damaged }
import ./picture { Side }
import ./square { tile_size }
import ./tolerance { Tolerance }

const signature = "DPL1"

pub data Header { width: Side, height: Side, tolerance: Tolerance, camera: Camera? }

pub fn tiles_along(side: Side) -> Int { (side + tile_size - 1) / tile_size }

// A tile of 4,096 separate planes takes about 20 KB.
pub type TileBytes = List<u8> where it.size < 1 << 24

pub data Container { header: Header, tiles: List<TileBytes> }
  where tiles.size == tiles_along(header.width) * tiles_along(header.height)

pub fn Container.write(self) -> List<u8> {
  Header { width, height, tolerance, camera } = @header
  var output = Writer.new()
  for letter in signature.bytes { output.field(letter, 8) }
  for side in [width, height] { output.field(side, 16) }
  for term in [tolerance.base, tolerance.per_meter, tolerance.per_square_meter] {
    output.field(term, 16)
  }

  output.flag(camera is not none)
  if camera is some(lens) {
    for number in [lens.focal_x, lens.focal_y, lens.center_x, lens.center_y] {
      output.field(number.bits(), 32)
    }
  }

  for tile in @tiles { output.natural(tile.size) }
  var bytes = output.finish()
  for tile in @tiles { bytes.extend(tile) }
  bytes.put_le32(crc.crc32(0, bytes))
  bytes
}

pub fn Container.read(bytes: [u8]) -> Container fails Damaged {
  var input = Reader.new(checked_body(bytes))
  width = read_u16(edit input)
  height = read_u16(edit input)
  base = read_u16(edit input)
  per_meter = read_u16(edit input)
  per_square_meter = read_u16(edit input)
  tolerance = Tolerance { base, per_meter, per_square_meter }
  header = Header { width, height, tolerance, camera: read_camera(edit input) }

  var sizes = List<Natural>()
  for _ in 0..tiles_along(width) * tiles_along(height) { sizes.push(input.natural()) }

  var rest = input.rest(), tiles = List<TileBytes>()
  for size in sizes {
    if size == 0 or size > rest.size or size >= 1 << 24 { fail :malformed }
    tiles.push(copy rest[..size])
    rest = rest[size..]
  }

  if not rest.is_empty() { fail :malformed }
  Container { header, tiles }
}

// Returns what's between the signature and the checksum.
fn checked_body(bytes: [u8]) -> [u8] fails Damaged {
  if not bytes.starts_with(signature) { fail :not_a_scan }
  end = bytes.size - 4
  if end < signature.size or crc.crc32(0, bytes[..end]) != bytes.load_le32(end) {
    fail :bad_checksum
  }

  bytes[signature.size..end]
}

fn read_u16(edit input: Reader) -> u16 fails Damaged { u16(input.field(16)) }

fn read_camera(edit input: Reader) -> Camera? fails Damaged {
  if not input.flag() { return none }
  focal_x = F32.from_bits(input.field(32))
  focal_y = F32.from_bits(input.field(32))
  center_x = F32.from_bits(input.field(32))
  center_y = F32.from_bits(input.field(32))
  if not (is_possible(focal_x, center_x) and is_possible(focal_y, center_y)) { fail :malformed }
  Camera { focal_x, focal_y, center_x, center_y }
}
