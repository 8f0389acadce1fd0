// Removes a rectangle's readings from a packed file.
//
// The original picture is gone, and a stored depth may already be at the end of its tolerance. So
// the readings that are left are fitted with no tolerance at all, and none of them moves.

part of scan

// Returns the bytes of a new file that has no readings in a rectangle, including its border. `from`
// and `to` are opposite corners. Every other pixel keeps its depth, and only the tiles that the
// rectangle touches are read.
pub fn Scan.blank(self, from: (Int, Int), to: (Int, Int)) -> List<u8> fails Damaged | Outside {
  spec are_inside = is_inside(from, @width(), @height()) and is_inside(to, @width(), @height())

  // The only recursion is `divide`, which is at most seven calls deep.
  claim never panics except ["deep recursion"]
  claim terminates
  claim (fails Outside) == not are_inside
  claim (fails Damaged) == (are_inside and @has_broken_tile_in(Rectangle.between(from, to)))

  // The new file opens, with the same header. A broken tile is just as broken as it was.
  claim if succeeds { identical(Scan.open(result).file.header, @file.header) }
  claim if succeeds {
    every x in 0..@width(), y in 0..@height() {
      Scan.open(result).stored(x, y)
        == if is_between(from, to, x, y) { some(0) } else { @stored(x, y) }
    }
  }

  if not is_inside(from, @width(), @height()) { fail Outside { x: from.0, y: from.1 } }
  if not is_inside(to, @width(), @height()) { fail Outside { x: to.0, y: to.1 } }

  area = Rectangle.between(from, to)
  across = tiles_along(@width())
  var file = @file, canvas = Canvas.new(), tile = Tile.on(@ladder, Tolerance.exact())
  for i, edit bytes in file.tiles {
    // Each tile so far is blanked if the rectangle touches it, and is otherwise the same bytes.
    invariant every j in 0..i { @is_blanked_at(j, file.tiles[j], area) }

    (left, top) = (i % across * tile_size, i / across * tile_size)
    prove @corner_of(i) == (left, top)
    if area.touches(left, top) { bytes = @blank_tile(area, left, top, edit canvas, edit tile) }
  }

  proof tiles_are_blanked(self, file, area)
  file.write()
}

// Returns the new bytes of the tile whose top left pixel is (left, top).
fn Scan.blank_tile(
  self,
  area: Rectangle,
  left: Size,
  top: Size,
  edit canvas: Canvas,
  edit tile: Tile,
) -> TileBytes fails Damaged {
  require left < @width(), top < @height()
  proved require left % tile_size == 0, top % tile_size == 0
  proved require tile.ladder == @ladder, tile.tolerance == Tolerance.exact()
  claim tile.ladder == @ladder and tile.tolerance == Tolerance.exact()
  claim fails == @is_broken(left, top)
  claim if succeeds { @is_blanked(result, area, left, top) }

  rest = area.cut_from(@paint_tile(left, top, edit canvas), left, top)
  tile.load_decoded(canvas, rest, @inside(left, top))

  // An exact file can hold any depth, so it needs nothing that was fitted to what's now gone.
  if @tolerance() == Tolerance.exact() { return divide.pack_tile(tile) }

  earlier = @division(left, top)
  proof division_fits(self, earlier, tile, left, top)
  divide.pack_tile(tile, earlier)
}

fn Scan.division(self, left: Size, top: Size) -> Division fails Damaged {
  require left < @width(), top < @height()
  proved require left % tile_size == 0, top % tile_size == 0
  claim if fails { @is_broken(left, top) }
  claim if succeeds { @is_divided(result, left, top, tile_area) }

  var (measured, patches) = @open_tile(left, top)
  var division = Division()
  while patches.next(@ladder, measured) is some((square, patch)) {
    invariant @is_divided(division, left, top, patches.passed())
    invariant every x: Place, y: Place {
      if is_in(measured, x, y) and turn(x, y) >= patches.passed() {
        @stored(left + x, top + y) == patches.depth(@ladder, measured, x, y)
      }
    }

    decreases tile_area - patches.passed()

    proof has_its_turns(square)
    division[square] = patch
  }

  division
}
