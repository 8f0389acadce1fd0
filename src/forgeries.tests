// Files that a stranger might send, for the other tests. Each has the right checksum.

import crc
import depthplanes { pack }
import random
import ./container { Container, Header, tiles_along }
import ./picture { Side }
import ./scenes { drawn }

// Replaces the last four bytes with the right checksum, as someone who forged a file would.
pub fn resealed(file: [u8]) -> List<u8> {
  var bytes = copy file[..file.size - 4]
  bytes.put_le32(crc.crc32(0, bytes))
  bytes
}

// Sets one to three bytes to drawn values. Their positions are drawn from `first` to `last`.
pub fn forged(edit rng: random.Rng, file: [u8], first: Int, last: Int) -> List<u8> {
  var bytes = copy file
  for _ in 0..rng.between(1, 3) { bytes[rng.between(first, last)] = u8(rng.below(256)) }
  resealed(bytes)
}

// Returns a file that opens, but in which the chosen tiles can't be read. They're numbered row by
// row, from 0.
pub fn with_broken_tiles(file: [u8], is_broken: fn(Int) -> Bool) -> List<u8> {
  var contents = Container.read(file)
  for i, edit tile in contents.tiles {
    // The first two bits say that the tile has no holes and one plane. That plane's first number
    // needs a bit that's set, and the tile ends without one.
    if is_broken(i) { tile = [0] }
  }

  contents.write()
}

// The file of a picture with no readings, made without the memory for that picture.
pub fn empty_file(width: Side, height: Side) -> List<u8> {
  one_tile = Container.read(pack(drawn(1, 1, (_, _) => 0)))
  tiles = List.filled(tiles_along(width) * tiles_along(height), one_tile.tiles[0])
  Container { header: Header { ..one_tile.header, width, height }, tiles }.write()
}
