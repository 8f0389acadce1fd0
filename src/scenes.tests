// Pictures and helpers for the other tests.

import crc
import ./picture { Picture }
import ./square { Square }

pub fn drawn(width: Int, height: Int, depth_at: fn(Int, Int) -> Int) -> Picture {
  depths = List.filled_by(width * height, i => u16(depth_at(i % width, i / width)))
  Picture.new(width, height, depths) catch _ { panic("there's a depth for each pixel") }
}

pub type Quarter = Int where 0 <= it < 4
pub type Quarters = List<Quarter> where it.size <= 6

// Returns the square that's reached by taking each of these quarters in turn.
pub fn square_at(quarters: [Int]) -> Square {
  var square = Square.whole_tile()
  for quarter in quarters { square = square.quarter(quarter) }
  square
}

// Replaces the last four bytes with the right checksum, as someone who forged a file would.
pub fn resealed(file: [u8]) -> List<u8> {
  var bytes = copy file[..file.size - 4]
  bytes.put_le32(crc.crc32(0, bytes))
  bytes
}
