// Decides how a tile is divided into patches.

import ./bits { Writer }
import ./holes
import ./patches { PatchWriter }
import ./square { Square }
import ./tile { Tile }

// Returns a tile's holes and then its patches, padded to a whole byte.
pub fn pack_tile(tile: Tile) -> List<u8> {
  var bits = Writer.new()
  holes.write(tile.measured, tile.inside, edit bits)
  var output = PatchWriter.new(bits)
  divide(tile, Square.whole_tile(), edit output)
  output.finish()
}

fn divide(tile: Tile, square: Square, edit output: PatchWriter) {
  if not square.meets(tile.measured) { return }
  if tile.fit_plane(square, tile.inside) is some(plane) { return output.cover(square, :one(plane)) }

  // A single pixel always fits, so this ends.
  output.split(square)
  for index in 0..4 { divide(tile, square.quarter(index), edit output) }
}
