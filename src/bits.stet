// Writes and reads fields of bits, lowest bit first.
//
// A number of no fixed width is an exponential Golomb code: k zeros, a one, and then a field of k
// bits, which together stand for 2^k - 1 + field. A signed number is first mapped from
// 0, -1, 1, -2, 2… to 0, 1, 2, 3, 4….

must not panic

import ./damaged { Damaged }

// With this many zeros, a code still fits in what one 64-bit load gives at any bit position.
const max_zeros = 24

pub type Width = Int where 0 <= it <= 32
pub type Natural = Int where 0 <= it < (2 << max_zeros) - 1
pub type Signed = Int where -(1 << max_zeros) < it < 1 << max_zeros

pub type Writer { bytes: List<u8>, pending: u64, pending_width: Width } where pending_width < 32

pub fn Writer.new() -> Writer { Writer { bytes: [], pending: 0, pending_width: 0 } }

pub fn Writer.field(edit self, value: Int, width: Width) {
  require 0 <= value < 1 << width

  pending = @pending | (u64(value) <<% @pending_width)
  total = @pending_width + width
  if total >= 32 { @bytes.put_le32(u32.wrap(pending)) }
  @pending = if total >= 32 { pending >> 32 } else { pending }
  @pending_width = total % 32
}

pub fn Writer.flag(edit self, is_set: Bool) { @field(Int(is_set), 1) }

pub fn Writer.natural(edit self, value: Natural) {
  zeros = (value + 1).bit_width() - 1
  @field(1 << zeros, zeros + 1)
  @field(value + 1 - (1 << zeros), zeros)
}

pub fn Writer.signed(edit self, value: Signed) {
  @natural(if value < 0 { -2 * value - 1 } else { 2 * value })
}

// Returns all that was written, padded with zeros to a whole byte.
pub fn Writer.finish(take self) -> List<u8> {
  var bytes = take @bytes
  for shift in 0..@pending_width by 8 { bytes.push(u8.wrap(@pending >> shift)) }
  bytes
}

// The position counts bits.
pub type Reader { bytes: [u8], position: Int } where 0 <= position <= 8 * bytes.size

pub fn Reader.new(bytes: [u8]) -> Reader { Reader { bytes, position: 0 } }

// Returns at least the next 57 bits, with zeros for any that are past the end.
inline fn Reader.peek(self) -> u64 {
  at = @position / 8
  word = if at + 8 <= @bytes.size { @bytes.load_le64(at) } else { @bytes[at..].load_le64_padded() }
  word >> (@position % 8)
}

inline fn Reader.advance(edit self, count: Size) fails Damaged {
  if @position + count > 8 * @bytes.size { fail :malformed }
  @position += count
}

pub inline fn Reader.field(edit self, width: Width) -> u32 fails Damaged {
  claim if succeeds { Int(result) < 1 << width }

  value = u32.wrap(@peek() & ((u64(1) << width) - 1))
  @advance(width)
  value
}

pub inline fn Reader.flag(edit self) -> Bool fails Damaged { @field(1) == 1 }

pub inline fn Reader.natural(edit self) -> Natural fails Damaged {
  word = @peek()
  zeros = word.trailing_zeros()
  if zeros > max_zeros { fail :malformed }
  @advance(2 * zeros + 1)
  low_bits = (u64(1) << zeros) - 1
  Int(low_bits + ((word >> (zeros + 1)) & low_bits))
}

pub inline fn Reader.signed(edit self) -> Signed fails Damaged {
  code = @natural()
  if code % 2 == 1 { -(code + 1) / 2 } else { code / 2 }
}

// Returns the whole bytes that follow the one that's being read.
pub fn Reader.rest(self) -> [u8] { @bytes[(@position + 7) / 8..] }
