import ./ladder { Depth }
import ./scenes { square_at }
import ./tolerance { Tolerance }

// Its rungs are at 1, 11, 21 and so on.
fn ladder_of_tens() -> Ladder {
  Ladder.new(Tolerance { base: 10, per_meter: 0, per_square_meter: 0 })
}

test "a plane, worked by hand" {
  // The square is 8 by 8, at (32, 8), so it has one fine bit and its unit is 5 mm.
  square = square_at([1, 0, 2])
  estimate = Estimate { center: 1007.0, slope_x: 2.4, slope_y: -0.7 }
  plane = Plane.near(estimate, ladder_of_tens(), square) else panic("it isn't steep")
  expect (plane.rung, plane.fine, plane.rise_x, plane.rise_y) == (100, 1, 4, -1)

  // That's 1006 at the center, with slopes of 2.5 and -0.625.
  expect plane.depth_at(32, 8) == 999 and plane.depth_at(39, 8) == 1017
  expect plane.depth_at(32, 15) == 995
}

test "a depth is held within the range of readings" {
  estimate = Estimate { center: 30_000.0, slope_x: 2000.0, slope_y: 0.0 }
  plane = Plane.near(estimate, ladder_of_tens(), square_at([])) else panic("it isn't too steep")
  expect plane.depth_at(0, 0) == 1 and plane.depth_at(63, 0) == 65_535
}

test "a plane that the format lacks is refused" {
  square = square_at([])
  steep = Estimate { center: 30_000.0, slope_x: 0.0, slope_y: -2049.0 }
  expect Plane.near(steep, ladder_of_tens(), square) is none
  expect Plane.of(ladder_of_tens(), square, each(-1, 6554), 0, 0, 0) is none
}

type Order = Int where 1 <= it <= 6

test "reading undoes writing" (center: Depth, slope_x: i8, slope_y: i8, order: Order) {
  ladder = Ladder.new(Tolerance.standard())
  square = square_at(List.filled(6 - order, 3))
  estimate = Estimate { center: F64(center), slope_x: F64(slope_x), slope_y: F64(slope_y) / 9.0 }
  plane = Plane.near(estimate, ladder, square) else panic("it isn't steep")

  var output = Writer.new(), written_rung: RungIndex = 77, read_rung: RungIndex = 77
  plane.write(square, edit written_rung, edit output)
  bytes = output.finish()
  var input = Reader.new(bytes)
  expect Plane.read(ladder, square, edit read_rung, edit input) == plane
  expect read_rung == written_rung and input.rest().is_empty()
}
