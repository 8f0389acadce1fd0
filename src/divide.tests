import ./bits { Reader }
import ./patches { Patch, PatchReader }
import ./picture { Picture }
import ./scenes { drawn }
import ./tolerance { Tolerance }

// Packs a picture of one tile, reads it back, and checks each pixel of each patch.
fn patches_of(
  picture: Picture,
  tolerance: Tolerance = Tolerance.standard(),
) -> List<(Square, Patch)> {
  var tile = Tile.new(tolerance)
  tile.load(picture, 0, 0)
  bytes = pack_tile(tile)
  var input = Reader.new(bytes)
  measured = holes.read(tile.inside, edit input)
  var reader = PatchReader.new(input), found = List<(Square, Patch)>(), checked = 0
  while reader.next(tile.ladder, measured) is some((square, patch)) {
    found.push((square, patch))
    for y in square.y..min(square.y + square.size, picture.height) {
      for x in square.x..min(square.x + square.size, picture.width) {
        depth = picture.depths[y * picture.width + x]
        if depth == 0 { continue }
        expect tolerance.accepts(depth, patch.depth_at(x, y))
        checked += 1
      }
    }
  }

  expect checked == picture.depths.count(depth => depth != 0)
  found
}

fn sizes_of(picture: Picture) -> List<Int> { patches_of(picture).map(((square, _)) => square.size) }

test "a blank tile has no patches" { expect sizes_of(drawn(64, 64, (_, _) => 0)).is_empty() }

test "holes don't split a wall" {
  expect sizes_of(drawn(64, 64, (x, y) => if (x * y) % 5 == 1 { 0 } else { 2000 + 9 * x })) == [64]
}

test "only the squares around a box are split" {
  box = drawn(64, 64, (x, y) => if 16 <= x < 24 and 16 <= y < 24 { 1200 } else { 3000 })
  expect sizes_of(box) == [16, 16, 16, 8, 8, 8, 8, 32, 32, 32]
}

test "a square with no readings is passed over" {
  picture = drawn(64, 64, (x, y) => if y >= 32 { 0 } else { 1000 + 900 * ((x / 16 + y / 16) % 2) })
  expect sizes_of(picture) == List.filled(8, 16)
}

test "any depths are covered within the tolerance" (depths: [u16; 35], tolerance: Tolerance) {
  expect patches_of(drawn(7, 5, (x, y) => depths[7 * y + x]), tolerance).size <= 35
}
