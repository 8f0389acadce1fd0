// How a tile was divided before it was blanked, and what that offers when it's divided again.

import ./patches { Patch }
import ./plane { Plane }
import ./square { Place, Square, is_in }
import ./tile { Tile }

// What covers each of a tile's squares that isn't split.
pub type Division = Map<Square, Patch>

// Returns a plane of the square's earlier patch, if one fits all the readings that are left.
pub fn earlier_plane(tile: Tile, earlier: Division, square: Square) -> Plane? {
  proved require is_kept_by_all(tile, earlier)
  claim if result is some(plane) { tile.is_kept_by(:one(plane), square) }
  claim if earlier.get(square) is some(:one(plane)) { result == plane }

  tile.one_plane_of(try earlier.get(square), square)
}

// Whether each earlier patch is within the tile's tolerance at every reading of its square.
pub spec fn is_kept_by_all(tile: Tile, earlier: Division) -> Bool {
  opaque
  every square, patch in earlier { tile.is_kept_by(patch, square) }
}

// Whether splitting the square has to end, because any single pixel fits a plane, or else because
// each reading comes to an earlier square.
pub spec fn can_cover(tile: Tile, earlier: Division, square: Square) -> Bool {
  opaque
  tile.ladder.is_for(tile.tolerance) or every x: Place, y: Place {
    if square.has(x, y) and is_in(tile.measured, x, y) { is_covered(earlier, x, y, square.size) }
  }
}

// Whether the pixel is in an earlier square that's no larger than this.
pub spec fn is_covered(earlier: Division, x: Place, y: Place, size: Int) -> Bool {
  any part: Square { earlier.has(part) and part.has(x, y) and part.size <= size }
}

pub proof fn can_cover_quarters(tile: Tile, earlier: Division, square: Square) {
  require can_cover(tile, earlier, square), square.meets(tile.measured), not earlier.has(square)
  claim square.size > 1 or tile.ladder.is_for(tile.tolerance)
  claim if square.size > 1 {
    every index in 0..4 { can_cover(tile, earlier, square.quarter(index)) }
  }

  prove every x: Place, y: Place, part: Square {
    if square.has(x, y) and part.has(x, y) and part.size <= square.size {
      part == square or 2 * part.size <= square.size
    }
  }
}
