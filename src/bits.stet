// Writes and reads fields of bits, lowest bit first.
//
// A number of no fixed width is an exponential Golomb code: k zeros, a one, and then a field of k
// bits, which together stand for 2^k - 1 + field. A signed number is first mapped from
// 0, -1, 1, -2, 2… to 0, 1, 2, 3, 4….

part proofs/bits

must not panic

import cursor/low_bits { bit_at, number_at, word_at, written_bit }
import ./damaged { Damaged }

// With this many zeros, a code still fits in what one 64-bit load gives at any bit position.
const max_zeros = 24
pub const longest_code = 2 * max_zeros + 1

pub type Width = Int where 0 <= it <= 32
pub type Natural = Int where 0 <= it < (2 << max_zeros) - 1
pub type Signed = Int where -(1 << max_zeros) < it < 1 << max_zeros

// Each spec function whose name ends in `_at` says what a file has at a position in bits, and where
// that ends. It's none if the file breaks the format there. A reader claims to return just that,
// and a writer claims that it's what any file has which starts with the bits written so far.
pub spec fn field_at(file: [u8], at: Int, width: Width) -> (Int, Int)? {
  opaque

  claim if result is some((value, end)) { 0 <= value < 1 << width and end == at + width }

  if at < 0 or at + width > 8 * file.size { return none }
  (number_at(file, at, width), at + width)
}

pub spec fn flag_at(file: [u8], at: Int) -> (Bool, Int)? {
  (bit, end) = try field_at(file, at, 1)
  (bit == 1, end)
}

pub spec fn natural_at(file: [u8], at: Int) -> (Natural, Int)? {
  opaque
  zeros = word_at(file, at).trailing_zeros()
  if zeros > max_zeros { return none }
  (field, end) = try field_at(file, at + zeros + 1, zeros)
  ((1 << zeros) - 1 + field, end)
}

pub spec fn signed_at(file: [u8], at: Int) -> (Signed, Int)? {
  opaque
  (code, end) = try natural_at(file, at)
  (if code % 2 == 1 { -(code + 1) / 2 } else { code / 2 }, end)
}

pub type Writer { bytes: List<u8>, pending: u64, pending_width: Width } where pending_width < 32
  claim low_bits.is_clean_word(@pending, @pending_width)

// How many bits have been written.
pub spec fn Writer.position(self) -> Int { 8 * @bytes.size + @pending_width }

// Whether the file starts with the bits that have been written.
pub spec fn Writer.starts(self, file: [u8]) -> Bool {
  opaque
  @position() <= 8 * file.size and every i in 0..@position() {
    bit_at(file, i) == written_bit(@bytes, @bytes.size, @pending, i)
  }
}

pub fn Writer.new() -> Writer {
  claim result.position() == 0

  Writer { bytes: [], pending: 0, pending_width: 0 }
}

pub fn Writer.field(edit self, value: Int, width: Width) {
  require 0 <= value < 1 << width
  claim @position() == (old self).position() + width
  claim every file: List<u8> {
    if @starts(file) {
      (old self).starts(file)
        and field_at(file, (old self).position(), width) == some((value, @position()))
    }
  }

  spec before = self
  pending = @pending | (u64(value) <<% @pending_width)
  total = @pending_width + width
  prove pending == low_bits.word_with_bits(@pending, @pending_width, u64(value), width)
  proof low_bits.append_keeps_bits(@bytes, @bytes.size, @pending, @pending_width, u64(value), width)
  prove pow2(width) == 1 << width
  if total >= 32 { @bytes.put_le32(u32.wrap(pending)) }
  proof low_bits.flush_keeps_bits(
    @bytes,
    before.bytes,
    before.bytes.size,
    pending,
    total,
    total / 32 * 4,
  )
  @pending = if total >= 32 { pending >> 32 } else { pending }
  @pending_width = total % 32
  prove every file: List<u8> {
    if @starts(file) {
      before.starts(file) and number_at(file, before.position(), width) == value
    }
  } by {
    low_bits.written_number_reads_back(
      file,
      before.bytes,
      before.bytes.size,
      pending,
      before.position(),
      width,
    )
  }
}

pub fn Writer.flag(edit self, is_set: Bool) {
  claim @position() == (old self).position() + 1
  claim every file: List<u8> {
    if @starts(file) {
      (old self).starts(file)
        and flag_at(file, (old self).position()) == some((is_set, @position()))
    }
  }

  @field(Int(is_set), 1)
}

pub fn Writer.natural(edit self, value: Natural) {
  claim @position() <= (old self).position() + longest_code
  claim every file: List<u8> {
    if @starts(file) {
      (old self).starts(file)
        and natural_at(file, (old self).position()) == some((value, @position()))
    }
  }

  zeros = (value + 1).bit_width() - 1
  spec start = @position()
  @field(1 << zeros, zeros + 1)
  prove every file: List<u8> {
    if @starts(file) { word_at(file, start).trailing_zeros() == zeros }
  } by {
    zeros_then_one(file, start, zeros)
  }

  @field(value + 1 - (1 << zeros), zeros)
}

pub fn Writer.signed(edit self, value: Signed) {
  claim @position() <= (old self).position() + longest_code
  claim every file: List<u8> {
    if @starts(file) {
      (old self).starts(file)
        and signed_at(file, (old self).position()) == some((value, @position()))
    }
  }

  @natural(if value < 0 { -2 * value - 1 } else { 2 * value })
}

// Returns all that was written, padded with zeros to a whole byte.
pub fn Writer.finish(take self) -> List<u8> {
  claim result.size == ((old self).position() + 7) / 8
  claim every file: List<u8> {
    if file.starts_with(result) { (old self).starts(file) }
  }

  spec before = self
  var bytes = take @bytes
  for k in 0..(@pending_width + 7) / 8 {
    invariant bytes.size == before.bytes.size + k and bytes[..before.bytes.size] == before.bytes

    bytes.push(u8.wrap(@pending >> (8 * k)))
  }

  proof low_bits.flush_keeps_bits(
    bytes,
    before.bytes,
    before.bytes.size,
    before.pending,
    before.pending_width,
    (before.pending_width + 7) / 8,
  )

  bytes
}

// The position counts bits.
pub type Reader { pub readonly bytes: [u8], pub readonly position: Int }
  where 0 <= position <= 8 * bytes.size

pub fn Reader.new(bytes: [u8]) -> Reader { Reader { bytes, position: 0 } }

// Returns at least the next 57 bits, with zeros for any that are past the end.
inline fn Reader.peek(self) -> u64 {
  claim low_bits.word_matches(result, @bytes, @position, 0, 57)

  at = @position / 8
  word = if at + 8 <= @bytes.size { @bytes.load_le64(at) } else { @bytes[at..].load_le64_padded() }
  proof low_bits.same_bytes_match(word, @bytes, at)
  word >> (@position % 8)
}

inline fn Reader.advance(edit self, count: Size) fails Damaged {
  if @position + count > 8 * @bytes.size { fail :malformed }
  @position += count
}

pub inline fn Reader.field(edit self, width: Width) -> u32 fails Damaged {
  claim if succeeds { Int(result) < 1 << width }
  claim field_at(@bytes, old @position, width)
    == if succeeds { some((Int(result), @position)) } else { none }

  proof low_bits.field_is_number(@peek(), @bytes, @position, 0, width)
  value = u32.wrap(@peek() & ((u64(1) << width) - 1))
  @advance(width)
  value
}

pub inline fn Reader.flag(edit self) -> Bool fails Damaged {
  claim flag_at(@bytes, old @position) == if succeeds { some((result, @position)) } else { none }

  @field(1) == 1
}

pub inline fn Reader.natural(edit self) -> Natural fails Damaged {
  claim natural_at(@bytes, old @position) == if succeeds { some((result, @position)) } else { none }

  word = @peek()
  zeros = word.trailing_zeros()
  proof same_zeros(word, @bytes, @position)
  if zeros > max_zeros { fail :malformed }
  proof low_bits.field_is_number(word, @bytes, @position, zeros + 1, zeros)
  @advance(2 * zeros + 1)
  mask = (u64(1) << zeros) - 1
  Int(mask + ((word >> (zeros + 1)) & mask))
}

pub inline fn Reader.signed(edit self) -> Signed fails Damaged {
  claim signed_at(@bytes, old @position) == if succeeds { some((result, @position)) } else { none }

  code = @natural()
  if code % 2 == 1 { -(code + 1) / 2 } else { code / 2 }
}

// Returns the whole bytes that follow the one that's being read.
pub fn Reader.rest(self) -> [u8] { @bytes[(@position + 7) / 8..] }
