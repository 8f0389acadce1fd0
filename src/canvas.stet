// Works out all the pixels of a tile from its patches.

import ./patches { Patch }
import ./square { Place, Square, tile_size }

pub type Canvas { pub readonly rows: [[u16; tile_size]; tile_size] }

pub fn Canvas.new() -> Canvas { Canvas { rows: [[0; tile_size]; tile_size] } }

pub simd fn Canvas.paint(edit self, square: Square, patch: Patch) {
  claim every x: Place, y: Place {
    @rows[y][x] == if square.has(x, y) { patch.depth_at(x, y) } else { (old @rows)[y][x] }
  }

  for y in square.y..square.y + square.size { paint_row(edit @rows[y], square, patch, y) }
}

inline fn paint_row(edit row: [u16; tile_size], square: Square, patch: Patch, y: Place) {
  claim every x: Place {
    row[x]
      == if square.x <= x < square.x + square.size { patch.depth_at(x, y) } else { (old row)[x] }
  }

  (left, right) = (square.x, square.x + square.size)
  match patch {
    :one(plane) => for x in left..right { row[x] = plane.depth_at(x, y) }
    :two(edge, before, beyond) => for x in left..right {
      (near_side, far_side) = (before.depth_at(x, y), beyond.depth_at(x, y))
      row[x] = if edge.is_beyond(x, y) { far_side } else { near_side }
    }
  }
}

// Copies the start of a row, with 0 for each pixel that wasn't measured.
pub fn Canvas.copy_row(self, y: Place, measured: u64, edit output: [u16]) {
  require 1 <= output.size <= tile_size
  claim every x in 0..output.size {
    output[x] == if has_bit(measured, x) { @rows[y][x] } else { 0 }
  }

  output.copy_from(@rows[y][..output.size])
  var missing = ~measured
  while missing.trailing_zeros() < output.size {
    invariant every x in 0..output.size {
      if has_bit(measured, x) {
        not has_bit(missing, x) and output[x] == @rows[y][x]
      } else {
        has_bit(missing, x) or output[x] == 0
      }
    }

    decreases missing

    output[missing.trailing_zeros()] = 0
    missing &= missing -% 1
  }
}
