import random
import ./scenes { Quarters, square_at }
import ./square { top_left }

fn sums_of(depth_at: fn(Int, Int) -> Int) -> RunningSums {
  var sums = RunningSums.new()
  for y in 0..tile_size {
    var row = [u16(0); tile_size]
    for x in 0..tile_size { row[x] = u16(depth_at(x, y)) }
    sums.set_row(y, row)
  }

  sums
}

test "running sums match adding up each pixel" (seed: u32, quarters: Quarters) {
  square = square_at(quarters)
  var rng = random.new(seed), region = top_left(64, 64)
  for y in 0..tile_size by 2 { region[y] = rng.next() }
  depths = List.filled_by(64 * 64, _ => if rng.chance(0.2) { 0 } else { rng.below(65_536) })

  var plain = Sums {}
  for i, z in depths {
    (x, y) = (i % 64, i / 64)
    if z == 0 or not square.has(x, y) or (region[y] >> x) % 2 == 0 { continue }
    plain.count += 1
    plain.x += x
    plain.y += y
    plain.xx += x * x
    plain.xy += x * y
    plain.yy += y * y
    plain.z += z
    plain.xz += x * z
    plain.yz += y * z
  }

  expect sums_of((x, y) => depths[y * 64 + x]).over(square, region) == plain
}

fn best_plane_of(depth_at: fn(Int, Int) -> Int) -> Estimate? {
  square = Square.whole_tile().quarter(3)
  sums_of(depth_at).over(square, top_left(64, 64)).best_plane(square)
}

test "a plane is found, despite holes" {
  found = best_plane_of((x, y) => if (x * y) % 3 == 1 { 0 } else { 2000 + 3 * x - 5 * y })
  Estimate { center, slope_x, slope_y } = found else panic("there are pixels")

  // The products of covariances pass 53 bits, so the last digit may be off.
  expect center.is_near(1905.0, 1e-12)
    and slope_x.is_near(3.0, 1e-12)
    and slope_y.is_near(-5.0, 1e-12)
}

test "the largest depths don't overflow" {
  expect best_plane_of((_, _) => 65_535)
    == Estimate { center: 65_535.0, slope_x: 0.0, slope_y: 0.0 }
}

test "a line of pixels, one pixel and none" {
  line = best_plane_of((x, y) => if x == y { 100 + 4 * x } else { 0 })
  expect line == Estimate { center: 290.0, slope_x: 2.0, slope_y: 2.0 }
  dot = best_plane_of((x, y) => if x == 40 and y == 33 { 700 } else { 0 })
  expect dot == Estimate { center: 700.0, slope_x: 0.0, slope_y: 0.0 }
  expect best_plane_of((_, _) => 0) is none
}
