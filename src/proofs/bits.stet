// Why counting the zeros in one word finds the length of a code.

part of bits

proof fn zeros_then_one(file: [u8], at: Int, zeros: Int) {
  require 0 <= zeros <= max_zeros, number_at(file, at, zeros + 1) == 1 << zeros
  claim word_at(file, at).trailing_zeros() == zeros

  low_bits.number_is_in_word(file, at, 0, zeros + 1)
}

// The bits that `peek` gives are enough to count a code's zeros.
proof fn same_zeros(word: u64, file: [u8], at: Int) {
  require low_bits.word_matches(word, file, at, 0, 57)
  claim min(word.trailing_zeros(), 57) == min(word_at(file, at).trailing_zeros(), 57)

  low_bits.field_is_number(word, file, at, 0, 57)
  low_bits.number_is_in_word(file, at, 0, 57)
}
