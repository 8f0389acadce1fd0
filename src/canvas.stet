// Works out all the pixels of a tile from its patches.

import ./patches { Patch }
import ./square { Place, Square, tile_size }

pub type Canvas { rows: [[u16; tile_size]; tile_size] }

pub fn Canvas.new() -> Canvas { Canvas { rows: [[0; tile_size]; tile_size] } }

pub simd fn Canvas.paint(edit self, square: Square, patch: Patch) {
  (left, right) = (square.x, square.x + square.size)
  for y in square.y..square.y + square.size {
    edit row = @rows[y]
    match patch {
      :one(plane) => for x in left..right { row[x] = plane.depth_at(x, y) }
      :two(edge, before, beyond) => for x in left..right {
        (near_side, far_side) = (before.depth_at(x, y), beyond.depth_at(x, y))
        row[x] = if edge.is_beyond(x, y) { far_side } else { near_side }
      }
    }
  }
}

// Copies the start of a row, with 0 for each pixel that wasn't measured.
pub fn Canvas.copy_row(self, y: Place, measured: u64, edit output: [u16]) {
  require 1 <= output.size <= tile_size

  output.copy_from(@rows[y][..output.size])
  var missing = ~measured
  while missing.trailing_zeros() < output.size {
    decreases missing

    output[missing.trailing_zeros()] = 0
    missing &= missing -% 1
  }
}
