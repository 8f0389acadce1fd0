// Removes a rectangle's readings from a packed file.
//
// The original picture is gone, and a stored depth may already be at the end of its tolerance. So
// the readings that are left are fitted with no tolerance at all, and none of them moves.

part of scan

// Returns the bytes of a new file that has no readings in a rectangle, including its border. `from`
// and `to` are opposite corners. Every other pixel keeps its depth, and only the tiles that the
// rectangle touches are read.
pub fn Scan.blank(self, from: (Int, Int), to: (Int, Int)) -> List<u8> fails Damaged | Outside {
  if not is_inside(from, @width(), @height()) { fail Outside { x: from.0, y: from.1 } }
  if not is_inside(to, @width(), @height()) { fail Outside { x: to.0, y: to.1 } }

  area = Rectangle.between(from, to)
  across = tiles_along(@width())
  var file = @file, canvas = Canvas.new(), tile = Tile.on(@ladder, Tolerance.exact())
  for i, edit bytes in file.tiles {
    (left, top) = (i % across * tile_size, i / across * tile_size)
    if area.touches(left, top) { bytes = @blank_tile(area, left, top, edit canvas, edit tile) }
  }

  file.write()
}

// Returns the new bytes of the tile whose top left pixel is (left, top).
fn Scan.blank_tile(
  self,
  area: Rectangle,
  left: Size,
  top: Size,
  edit canvas: Canvas,
  edit tile: Tile,
) -> TileBytes fails Damaged {
  require left < @width(), top < @height()

  rest = area.cut_from(@paint_tile(left, top, edit canvas), left, top)
  tile.load_decoded(canvas, rest, @inside(left, top))

  // An exact file can hold any depth, so it needs nothing that was fitted to what's now gone.
  earlier = if @tolerance() == Tolerance.exact() { Division() } else { @division(left, top) }
  divide.pack_tile(tile, earlier)
}

fn Scan.division(self, left: Size, top: Size) -> Division fails Damaged {
  require left < @width(), top < @height()

  var (measured, patches) = @open_tile(left, top)
  var division = Division()
  while patches.next(@ladder, measured) is some((square, patch)) {
    decreases tile_area - patches.passed()

    division[square] = patch
  }

  division
}
