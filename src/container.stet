// The outside of a file. In fields of bits (see bits.stet), it has:
//
//   32 bits   the letters DPL1, or DPL2 for a file that has its furthest reading
//   16 bits   each of the width, the height, and the tolerance's three terms
//   1 bit     whether a camera follows, as four 32-bit floats: focal x and y, and center x and y
//   16 bits   in DPL2 only, the furthest reading of the picture that was packed
//   natural   for each tile, row by row, its size in bytes. These are padded to a whole byte
//   bytes     each tile, which is its holes (holes.stet) and then its patches (patches.stet)
//   32 bits   the CRC-32 of everything before it

part proofs/container

must not panic

import crc
import ./bits { Natural, Reader, Writer, field_at, flag_at, natural_at }
import ./camera { Camera, is_calibration }
import ./damaged { Damaged }
import ./picture { Side }
import ./square { tile_size }
import ./tolerance { Tolerance }

const first_signature = "DPL1"
const second_signature = "DPL2"
const signature_size = 4

pub data Header {
  width: Side,
  height: Side,
  tolerance: Tolerance,
  camera: Camera?,
  furthest: u16? = none,
}

pub fn tiles_along(side: Side) -> Int { (side + tile_size - 1) / tile_size }

// A tile of 4,096 separate planes takes about 20 KB.
pub type TileBytes = List<u8> where 0 < it.size < 1 << 24

pub data Container { header: Header, tiles: List<TileBytes> }
  where tiles.size == tiles_along(header.width) * tiles_along(header.height)

// Whether these bytes are a file that holds just this header and these tiles.
pub spec fn Container.is_held_by(self, file: [u8]) -> Bool {
  opaque
  is_sealed(file) and @is_in_body(file[signature_size..file.size - 4], has_furthest(file))
}

fn has_signature(file: [u8]) -> Bool {
  file.starts_with(first_signature) or file.starts_with(second_signature)
}

fn has_furthest(file: [u8]) -> Bool { file.starts_with(second_signature) }

// Whether a file has a signature, and the right checksum.
pub spec fn is_sealed(file: [u8]) -> Bool {
  end = file.size - 4
  end >= signature_size and has_signature(file) and crc.crc32(0, file[..end]) == file.load_le32(end)
}

pub fn Container.write(self) -> List<u8> {
  claim @is_held_by(result)

  var output = Writer.new()
  @header.write(edit output)
  spec at = output.position()
  for i, tile in @tiles {
    invariant every file: List<u8> {
      if output.starts(file) {
        identical(header_at(file, @header.furthest is not none), some((@header, at)))
          and sizes_at(file, at, i)
            == some((@tiles[..i].map(each_tile => each_tile.size), output.position()))
      }
    }

    output.natural(tile.size)
  }

  index = output.finish()
  signature = if @header.furthest is none { first_signature } else { second_signature }
  var bytes = concat([signature, index])
  for i, tile in @tiles {
    invariant bytes == signature.bytes + index + joined(@tiles[..i])

    bytes.extend(tile)
  }

  bytes.put_le32(crc.crc32(0, bytes))
  bytes
}

fn Header.write(self, edit output: Writer) {
  proved require output.position() == 0
  claim every file: List<u8> {
    if output.starts(file) {
      identical(header_at(file, @furthest is not none), some((self, output.position())))
    }
  }

  output.field(@width, 16)
  output.field(@height, 16)
  output.field(@tolerance.base, 16)
  output.field(@tolerance.per_meter, 16)
  output.field(@tolerance.per_square_meter, 16)
  write_camera(@camera, edit output)
  if @furthest is some(depth) { output.field(depth, 16) }
}

fn write_camera(camera: Camera?, edit output: Writer) {
  claim every file: List<u8> {
    if output.starts(file) {
      (old output).starts(file)
        and identical(camera_at(file, (old output).position()), some((camera, output.position())))
    }
  }

  output.flag(camera is not none)
  lens = camera else return
  output.field(lens.focal_x.bits(), 32)
  output.field(lens.focal_y.bits(), 32)
  output.field(lens.center_x.bits(), 32)
  output.field(lens.center_y.bits(), 32)
}

pub fn Container.read(bytes: [u8]) -> Container fails Damaged {
  claim if succeeds { is_sealed(bytes) }
  claim every held: Container {
    if held.is_held_by(bytes) { succeeds and identical(result, held) }
  }

  var input = Reader.new(checked_body(bytes))
  header = Header.read(has_furthest(bytes), edit input)
  sizes = read_sizes(tiles_along(header.width) * tiles_along(header.height), edit input)
  Container { header, tiles: cut_into_tiles(input.rest(), sizes) }
}

fn Header.read(with_furthest: Bool, edit input: Reader) -> Header fails Damaged {
  proved require input.position == 0
  claim identical(
    header_at(input.bytes, with_furthest),
    if succeeds { some((result, input.position)) } else { none },
  )

  width = read_u16(edit input)
  height = read_u16(edit input)
  base = read_u16(edit input)
  per_meter = read_u16(edit input)
  per_square_meter = read_u16(edit input)
  tolerance = Tolerance { base, per_meter, per_square_meter }
  camera = read_camera(edit input)
  furthest = if with_furthest { some(read_u16(edit input)) } else { none }
  Header { width, height, tolerance, camera, furthest }
}

fn read_sizes(count: Size, edit input: Reader) -> List<Size> fails Damaged {
  claim if succeeds { result.size == count }
  claim if sizes_at(input.bytes, old input.position, count) is some((sizes, end)) {
    succeeds and result == sizes and input.position == end
  }

  var sizes = List<Size>()
  for i in 0..count {
    invariant sizes_at(input.bytes, old input.position, i) is some((so_far, end))
      and so_far == sizes
      and end == input.position

    proof if sizes_at(input.bytes, old input.position, i + 1) is none {
      shorter_index_reads(input.bytes, old input.position, i + 1, count)
    }

    sizes.push(input.natural())
  }

  sizes
}

fn cut_into_tiles(bytes: [u8], sizes: [Size]) -> List<TileBytes> fails Damaged {
  claim if succeeds { result.size == sizes.size }
  claim every held: List<TileBytes> {
    if are_sizes_of(sizes, held) and bytes == joined(held) { succeeds and result == held }
  }

  var rest = bytes, tiles = List<TileBytes>()
  for i, size in sizes {
    invariant every held: List<TileBytes> {
      if are_sizes_of(sizes, held) and bytes == joined(held) {
        tiles == held[..i] and rest == joined(held[i..])
      }
    }

    if size == 0 or size > rest.size or size >= 1 << 24 { fail :malformed }
    tiles.push(copy rest[..size])
    rest = rest[size..]
  }

  if not rest.is_empty() { fail :malformed }
  tiles
}

// Returns what's between the signature and the checksum.
fn checked_body(bytes: [u8]) -> [u8] fails Damaged {
  claim succeeds == is_sealed(bytes)
  claim if succeeds { result == bytes[signature_size..bytes.size - 4] }

  if not has_signature(bytes) { fail :not_a_scan }
  end = bytes.size - 4
  if end < signature_size or crc.crc32(0, bytes[..end]) != bytes.load_le32(end) {
    fail :bad_checksum
  }

  bytes[signature_size..end]
}

fn read_u16(edit input: Reader) -> u16 fails Damaged { u16(input.field(16)) }

fn read_camera(edit input: Reader) -> Camera? fails Damaged {
  claim identical(
    camera_at(input.bytes, old input.position),
    if succeeds { some((result, input.position)) } else { none },
  )

  if not input.flag() { return none }
  focal_x = F32.from_bits(input.field(32))
  focal_y = F32.from_bits(input.field(32))
  center_x = F32.from_bits(input.field(32))
  center_y = F32.from_bits(input.field(32))
  if not is_calibration(focal_x, focal_y, center_x, center_y) { fail :malformed }
  Camera { focal_x, focal_y, center_x, center_y }
}
