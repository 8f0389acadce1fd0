import ./bits { Reader }
import ./ladder { Ladder }
import ./patches { PatchReader }
import ./picture { Picture }
import ./scenes { cluttered, drawn }
import ./tolerance { Tolerance }

// Packs a picture of one tile, reads it back, and checks each pixel of each patch.
fn patches_of(
  picture: Picture,
  tolerance: Tolerance = Tolerance.standard(),
) -> List<(Square, Patch)> {
  patches_in(Tile.new(tolerance), picture, Map())
}

fn patches_in(take tile: Tile, picture: Picture, earlier: Division) -> List<(Square, Patch)> {
  tile.load(picture, 0, 0)
  bytes = pack_tile(tile, earlier)
  var input = Reader.new(bytes)
  measured = holes.read(tile.inside, edit input)
  var reader = PatchReader.new(input), found = List<(Square, Patch)>(), checked = 0
  while reader.next(tile.ladder, measured) is some((square, patch)) {
    found.push((square, patch))
    for y in square.y..min(square.y + square.size, picture.height) {
      for x in square.x..min(square.x + square.size, picture.width) {
        depth = picture.depths[y * picture.width + x]
        if depth == 0 { continue }
        expect tile.tolerance.accepts(depth, patch.depth_at(x, y))
        checked += 1
      }
    }
  }

  expect checked == picture.depths.count(depth => depth != 0)
  found
}

fn sizes_of(picture: Picture) -> List<Int> { patches_of(picture).map(((square, _)) => square.size) }

test "a blank tile has no patches" { expect sizes_of(drawn(64, 64, (_, _) => 0)).is_empty() }

test "holes don't split a wall" {
  expect sizes_of(drawn(64, 64, (x, y) => if (x * y) % 5 == 1 { 0 } else { 2000 + 9 * x })) == [64]
}

test "only the squares around a box are split" {
  box = drawn(64, 64, (x, y) => if 16 <= x < 24 and 16 <= y < 24 { 1200 } else { 3000 })
  expect sizes_of(box) == [16, 16, 16, 8, 8, 8, 8, 32, 32, 32]
}

test "a square with no readings is passed over" {
  picture = drawn(64, 64, (x, y) => if y >= 32 { 0 } else { 1000 + 900 * ((x / 16 + y / 16) % 2) })
  expect sizes_of(picture) == List.filled(8, 16)
}

test "any depths are covered within the tolerance" (depths: [u16; 35], tolerance: Tolerance) {
  expect patches_of(drawn(7, 5, (x, y) => depths[7 * y + x]), tolerance).size <= 35
}

// Returns how far the least-squares plane is from the pixel that it misses most. It's worked out
// plainly, with no running sums. It's none if the format has no plane like it.
fn worst_plain_error(picture: Picture, square: Square) -> F64? {
  var points = List<[F64; 3]>()
  middle = F64(square.size - 1) / 2.0
  for y in 0..square.size {
    for x in 0..square.size {
      depth = picture.depths[(square.y + y) * 64 + square.x + x]
      if depth != 0 { points.push([F64(x) - middle, F64(y) - middle, F64(depth)]) }
    }
  }

  mean = [0, 1, 2].map(i => points.sum(point => point[i]) / F64(points.size))
  moments = [(0, 0), (0, 1), (1, 1), (0, 2), (1, 2)].map(((i, j)) => {
    points.sum(point => (point[i] - mean[i]) * (point[j] - mean[j]))
  })

  (xx, xy, yy, xz, yz) = (moments[0], moments[1], moments[2], moments[3], moments[4])
  slope_x = (xz * yy - yz * xy) / (xx * yy - xy * xy)
  slope_y = (yz * xx - xz * xy) / (xx * yy - xy * xy)
  center = mean[2] - slope_x * mean[0] - slope_y * mean[1]
  if not (1.0 <= center <= 65_500.0 and slope_x.abs() < 2000.0 and slope_y.abs() < 2000.0) {
    return none
  }

  points.map(point => (center + slope_x * point[0] + slope_y * point[1] - point[2]).abs()).max()
}

test "no square is split that a plainly fitted plane would cover" (seed: u32) {
  picture = cluttered(64, 64, seed)
  kept =
    patches_of(picture, Tolerance { ..Tolerance.exact(), base: 20 }).map(((square, _)) => square)
  var pending: List<Square> = [Square.whole_tile()]
  while pending.pop() is some(square) {
    is_split = kept.any(part => part.size < square.size and square.has(part.x, part.y))
    if not is_split or square.size < 8 { continue }

    // Rounding a plane to the format moves it by up to one unit, and a pixel by half a millimeter.
    unit = 20.0 * 4.0 / F64(square.size)
    if worst_plain_error(picture, square) is some(error) { expect error > 20.0 - unit - 0.5 }
    for index in 0..4 { pending.push(square.quarter(index)) }
  }
}

// Packs a picture of one tile, and then divides what's decoded again, without the pixels that are
// gone. It returns both divisions, and checks that no depth has moved.
fn divided_twice(
  picture: Picture,
  is_gone: fn(Int, Int) -> Bool,
) -> (List<(Square, Patch)>, List<(Square, Patch)>) {
  first = patches_of(picture)
  decoded = drawn(picture.width, picture.height, (x, y) => {
    if is_gone(x, y) or picture.depths[y * picture.width + x] == 0 { return 0 }
    (_, patch) = first.first_where(((square, _)) => square.has(x, y)) else panic("it's covered")
    patch.depth_at(x, y)
  })

  tile = Tile.on(Ladder.new(Tolerance.standard()), Tolerance.exact())
  (first, patches_in(tile, decoded, Map.of_pairs(first)))
}

test "dividing again moves no depth, and splits no square further" (seed: u32) {
  (first, second) = divided_twice(cluttered(30, 24, seed), (x, y) => x < seed % 30 and y < 9)
  for (square, _) in second {
    expect not first.any(
      ((before, _)) => before.size > square.size and before.has(square.x, square.y)
    )
  }
}

test "dividing again drops the plane of what's gone" {
  step = drawn(64, 64, (x, y) => if x < 40 { 1900 + 7 * x / 3 + y / 5 } else { 900 + 11 * y / 7 })

  // Three pixels are too few to find their plane from.
  corner = each(0, 61)
  (first, second) = divided_twice(step, (x, y) => not (corner <= x < corner + 3 and y == x))
  expect first.map(((_, patch)) => patch.plane_count()) == [2]
  expect second.map(((square, patch)) => (square.size, patch.plane_count())) == [(64, 1)]
}
