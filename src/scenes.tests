// Pictures, squares and tolerances for the other tests.

import random
import ./picture { Picture }
import ./square { Square }
import ./tolerance { Tolerance }

pub fn drawn(width: Int, height: Int, depth_at: fn(Int, Int) -> Int) -> Picture {
  depths = List.filled_by(width * height, i => u16(depth_at(i % width, i / width)))
  Picture.new(width, height, depths) catch _ { panic("there's a depth for each pixel") }
}

// This reaches into a third tile.
pub type SmallSide = Int where 0 <= it <= 140

pub type Quarter = Int where 0 <= it < 4
pub type Quarters = List<Quarter> where it.size <= 6

// Returns the square that's reached by taking each of these quarters in turn.
pub fn square_at(quarters: [Int]) -> Square {
  var square = Square.whole_tile()
  for quarter in quarters { square = square.quarter(quarter) }
  square
}

// Draws sloping slabs that hide parts of each other, with noise, holes and stray readings.
pub fn cluttered(width: Int, height: Int, seed: u32) -> Picture {
  var rng = random.new(seed), depths = List.filled(width * height, 0)
  for _ in 0..rng.between(1, 5) {
    (across, down) = (rng.between(-9, 9), rng.between(-9, 9))
    (edge_x, edge_y) = (rng.between(0, width), rng.between(0, height))
    start = 1 << rng.between(4, 16)
    (slope_x, slope_y) = (3.0 * rng.normal(), 9.0 * rng.normal())
    (noise, odd_share) = (rng.below(9), 0.1 * rng.float().powi(4))
    for i, edit depth in depths {
      (x, y) = (i % width - edge_x, i / width - edge_y)
      if across * x + down * y < 0 { continue }
      depth = start + (slope_x * F64(x) + slope_y * F64(y)).to_int_clamped() + rng.between(0, noise)
      if rng.chance(odd_share) {
        depth = if rng.chance(0.8) { 0 } else { rng.below(65_536) }
      }
    }
  }

  drawn(width, height, (x, y) => depths[y * width + x].clamp(0, 65_535))
}

pub type SmallTerm = u16 where it <= 20

pub fn tolerance_of(terms: [u16]) -> Tolerance {
  require terms.size == 3

  Tolerance { base: terms[0], per_meter: terms[1], per_square_meter: terms[2] }
}

// Each term has up to `most_bits` bits, and is as likely to have few as many. Most terms that are
// drawn from a whole u16 would allow any error at any depth.
pub fn any_tolerance(edit rng: random.Rng, most_bits: Int) -> Tolerance {
  tolerance_of(List.filled_by(3, _ => u16(rng.below(1 << rng.below(most_bits + 1)))))
}
