// The header and the index as the format describes them, for the proof that a file reads back.

part of container

spec fn Container.is_in_body(self, body: [u8], with_furthest: Bool) -> Bool {
  (header, at) = header_at(body, with_furthest) else return false
  (sizes, end) = sizes_at(body, at, @tiles.size) else return false
  identical(header, @header)
    and are_sizes_of(sizes, @tiles)
    and end <= 8 * body.size
    and 0 <= end
    and body[(end + 7) / 8..] == joined(@tiles)
}

spec fn are_sizes_of(sizes: [Int], tiles: [TileBytes]) -> Bool {
  sizes.size == tiles.size and every i, tile in tiles { sizes[i] == tile.size and tile.size > 0 }
}

spec fn joined(tiles: [TileBytes]) -> [u8] { tiles.flat_map(tile => tile) }

spec fn header_at(body: [u8], with_furthest: Bool) -> (Header, Int)? {
  opaque
  (width, _) = try field_at(body, 0, 16)
  (height, _) = try field_at(body, 16, 16)
  (base, _) = try field_at(body, 32, 16)
  (per_meter, _) = try field_at(body, 48, 16)
  (per_square_meter, _) = try field_at(body, 64, 16)
  (camera, end) = try camera_at(body, 80)
  tolerance = Tolerance {
    base: u16(base),
    per_meter: u16(per_meter),
    per_square_meter: u16(per_square_meter),
  }

  if not with_furthest { return (Header { width, height, tolerance, camera }, end) }
  (furthest, after) = try field_at(body, end, 16)
  (Header { width, height, tolerance, camera, furthest: u16(furthest) }, after)
}

spec fn camera_at(body: [u8], at: Int) -> (Camera?, Int)? {
  opaque
  (has_camera, start) = try flag_at(body, at)
  if not has_camera { return (none, start) }
  (focal_x, focal_y) = (try float_at(body, start), try float_at(body, start + 32))
  (center_x, center_y) = (try float_at(body, start + 64), try float_at(body, start + 96))
  if not is_calibration(focal_x, focal_y, center_x, center_y) { return none }
  (Camera { focal_x, focal_y, center_x, center_y }, start + 128)
}

spec fn float_at(body: [u8], at: Int) -> F32? { F32.from_bits(u32((try field_at(body, at, 32)).0)) }

// The first `count` sizes in the index.
spec fn sizes_at(body: [u8], at: Int, count: Int) -> ([Int], Int)? {
  decreases count

  if count <= 0 { return ([], at) }
  (sizes, last) = try sizes_at(body, at, count - 1)
  (size, end) = try natural_at(body, last)
  (sizes + [size], end)
}

proof fn shorter_index_reads(body: [u8], at: Int, count: Int, more: Int) {
  require count <= more, sizes_at(body, at, count) is none
  claim sizes_at(body, at, more) is none
  decreases more - count

  if count < more { shorter_index_reads(body, at, count, more - 1) }
}
