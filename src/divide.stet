// Decides how a tile is divided into patches. A square gets one plane if that fits, or else two, or
// else it's split in four.
//
// Blanking divides a tile again, from its decoded depths and with no tolerance. A new fit often
// can't give just those depths, so a square's `earlier` patch backs up each search: one of its
// planes is tried if no new plane fits, and the whole patch if no new pair does. A new fit comes
// first, since it depends only on the readings that are left. One plane comes before any two, since
// a plane that's no longer needed shows what was blanked. Packing has no earlier patches.

import ./bits { Writer }
import ./division { Division, can_cover, can_cover_quarters, earlier_plane, is_kept_by_all }
import ./holes
import ./patches { Patch, PatchWriter, Walk, longest_patch, tile_depth }
import ./picture { is_kept }
import ./plane { Plane }
import ./square { Place, Square, has_its_turns, is_in, passed, quarters_are_in_order, turn }
import ./tile { Tile }
import ./two_planes

// Returns a tile's holes and then its patches, padded to a whole byte. If the tile's depths were
// decoded from `earlier`, its patches are tried as well, so that none of its squares is split.
pub fn pack_tile(tile: Tile, earlier: Division = Map()) -> List<u8> {
  proved require tile.has_readings_inside()
  proved require is_kept_by_all(tile, earlier), can_cover(tile, earlier, Square.whole_tile())
  claim 0 < result.size < 1 << 24
  claim never panics except ["deep recursion"]

  // A reader gets each pixel back from these bytes, as the promise says.
  claim every x: Place, y: Place {
    tile_depth(result, tile.ladder, tile.inside, x, y) is some(stored)
      and is_kept(tile.depth(x, y), stored, tile.tolerance)
  }

  var bits = Writer.new()
  holes.write(tile.measured, tile.inside, edit bits)
  var output = PatchWriter.new(bits)
  whole = Square.whole_tile()
  divide(tile, earlier, whole, tile.fit_plane(whole, tile.inside), edit output)
  output.finish()
}

// `one_plane` is the square's single plane, if one fits. The caller has had to find that already,
// because the search for two planes starts from the quarters that are flat.
fn divide(
  tile: Tile,
  earlier: Division,
  square: Square,
  one_plane: Plane?,
  edit output: PatchWriter,
) {
  proved require tile.has_readings_inside(), one_plane == tile.fit_plane(square, tile.inside)
  proved require is_kept_by_all(tile, earlier), can_cover(tile, earlier, square)

  // Each patch that's written keeps the promise at every pixel of its square.
  claim before PatchWriter.cover(_, covered, patch) { tile.is_kept_by(patch, covered) }

  // A square is split only after one plane and two planes have both been tried, and have failed.
  // The claims of the two searches say what they have to try.
  claim before PatchWriter.split(_, split) {
    tile.fit_plane(split, tile.inside) is none and two_planes.fit(square: split) returned none
  }

  claim before PatchWriter.split(_, split) { not earlier.has(split) }

  claim before two_planes.fit(_, tried, planes) {
    tried.size > 1
      and every i in 0..4 { planes[i] == tile.fit_plane(tried.quarter(i), tile.inside) }
  }

  claim every file: List<u8> {
    if output.output.starts(file) {
      (old output).output.starts(file)
        and keeps_between(tile, file, (old output).walk(square), output.walk(square.next()))
    }
  }

  claim output.output.position() <= (old output).output.position() + most_bits(square)
  claim never panics except ["deep recursion"]
  decreases square.size

  proof has_its_turns(square)
  if not square.meets(tile.measured) { return }
  if one_plane is some(plane) { return cover(tile, square, :one(plane), edit output) }
  if earlier_plane(tile, earlier, square) is some(plane) {
    return cover(tile, square, :one(plane), edit output)
  }

  // A single pixel always fits one plane, new or earlier, so this square has quarters.
  proof if not earlier.has(square) { can_cover_quarters(tile, earlier, square) }
  quarters = [
    tile.fit_plane(square.quarter(0), tile.inside),
    tile.fit_plane(square.quarter(1), tile.inside),
    tile.fit_plane(square.quarter(2), tile.inside),
    tile.fit_plane(square.quarter(3), tile.inside),
  ]

  if two_planes.fit(tile, square, quarters) is some(patch) {
    return cover(tile, square, patch, edit output)
  }

  // An earlier pair is sure to fit, where the square's quarters might have no planes that do.
  if earlier.get(square) is some(patch) { return cover(tile, square, patch, edit output) }

  output.split(square)
  for index in 0..4 {
    invariant output.output.position()
      <= (old output).output.position() + 2 + index * most_bits(square.quarter(0))

    // The quarters so far take a reader from this square to the next of them.
    invariant every file: List<u8> {
      next = if index < 4 { some(square.quarter(index)) } else { square.next() }
      if output.output.starts(file) {
        (old output).output.starts(file)
          and keeps_between(tile, file, (old output).walk(square), output.walk(next))
      }
    }

    proof quarters_are_in_order(square, index)
    divide(tile, earlier, square.quarter(index), quarters[index], edit output)
  }
}

// Writes a square's patch. It's a function so that this is proved once, whichever patch is chosen.
inline fn cover(tile: Tile, square: Square, patch: Patch, edit output: PatchWriter) {
  proved require square.meets(tile.measured), tile.is_kept_by(patch, square)
  claim every file: List<u8> {
    if output.output.starts(file) {
      (old output).output.starts(file)
        and keeps_between(tile, file, (old output).walk(square), output.walk(square.next()))
    }
  }

  claim output.output.position() <= (old output).output.position() + longest_patch

  proof has_its_turns(square)
  output.cover(square, patch)
}

// Whether a reader gets from one point of its walk to another, and each measured pixel on the way
// gets a depth that keeps the promise.
spec fn keeps_between(tile: Tile, file: [u8], from: Walk, to: Walk) -> Bool {
  passed(from.next) <= passed(to.next) and every x: Place, y: Place {
    depth = from.depth(file, tile.ladder, tile.measured, x, y)
    if is_in(tile.measured, x, y) and turn(x, y) >= passed(from.next) {
      if turn(x, y) < passed(to.next) {
        depth is some(stored) and tile.allows(x, y, stored)
      } else {
        depth == to.depth(file, tile.ladder, tile.measured, x, y)
      }
    }
  }
}

// At worst there's a patch for each pixel, and fewer splits than that.
spec fn most_bits(square: Square) -> Int { (longest_patch + 2) * square.size * square.size - 2 }
