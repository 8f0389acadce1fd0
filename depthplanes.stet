// Stores depth pictures as flat patches that are split along straight edges.
//
// `pack` turns a Picture into the bytes of a file, and `Scan.open` reads them. The format is
// described at the top of src/container.stet, and in the files that it names.

pub module

import ./src/camera
import ./src/container { Container, Header, TileBytes }
import ./src/damaged
import ./src/divide
import ./src/picture
import ./src/scan
import ./src/square { tile_size }
import ./src/tile { Tile }
import ./src/tolerance

pub type Picture = picture.Picture
pub type Side = picture.Side
pub type WrongSize = picture.WrongSize
pub type Tolerance = tolerance.Tolerance
pub type Camera = camera.Camera
pub type Length = camera.Length
pub type Scan = scan.Scan
pub type Outline = scan.Outline
pub type Outside = scan.Outside
pub type Unmeasurable = scan.Unmeasurable
pub type Damaged = damaged.Damaged

// Returns the bytes of a file that holds the picture to within the tolerance. The file can only
// give lengths if it has the camera that took the picture.
pub fn pack(
  original: Picture,
  allowed: Tolerance = Tolerance.standard(),
  taken_by: Camera? = none,
) -> List<u8> {
  claim original.is_kept_by(Scan.open(result).unpack(), allowed)

  file = pack_unchecked(original, allowed, taken_by)

  // The original is likely to be thrown away, so the promise is checked on the very bytes.
  stored = Scan.open(file).unpack() catch _ { panic("a packed picture can be read") }
  if not original.is_kept_by(stored, allowed) { panic("a packed picture is within the tolerance") }
  file
}

fn pack_unchecked(original: Picture, allowed: Tolerance, taken_by: Camera?) -> List<u8> {
  var tile = Tile.new(allowed), tiles = List<TileBytes>()
  for top in 0..original.height by tile_size {
    for left in 0..original.width by tile_size {
      tile.load(original, left, top)
      tiles.push(divide.pack_tile(tile))
    }
  }

  header = Header {
    width: original.width,
    height: original.height,
    tolerance: allowed,
    camera: taken_by,
  }

  Container { header, tiles }.write()
}
