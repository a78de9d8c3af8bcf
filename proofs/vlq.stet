// Steps in the proofs that numbers are written and read as the standard says.

part of vlq

// A number reads back as itself, after any others.
pub proof fn spelling_reads_back(field: [u8], number: Int) {
  require numbers_in(field) is not none, -Size.largest() <= number <= Size.largest()
  claim numbers_in(field) is some(earlier)
    and numbers_in(field + spelling(number)) == earlier + [number]

  digits_read_back(field, if number < 0 { 1 - 2 * number } else { 2 * number }, number)
}

proof fn digits_read_back(field: [u8], rest: Int, number: Int) {
  require rest >= 0, -Size.largest() <= number <= Size.largest()
  require digits_in(field) is some(read)
    and read.shift <= last_shift
    and read.bits + (rest << read.shift) == if number < 0 { 1 - 2 * number } else { 2 * number }
  decreases rest
  claim digits_in(field) is some(read)
    and numbers_in(field + digits_of(rest)) == read.numbers + [number]

  if rest >= 32 {
    digit_is_base64(32 + rest % 32)
    digits_read_back(field + [digits[32 + rest % 32]], rest / 32, number)
  } else {
    digit_is_base64(rest)
  }
}

proof fn digit_is_base64(value: Int) {
  require 0 <= value < 64
  claim base64_digit(digits[value]) == value
}

proof fn table_is_base64(byte: u8) { claim digit_values[byte] == base64_digit(byte) }

proof fn or_adds(bits: Int, digit: Int, shift: Int) {
  require 0 <= shift <= last_shift, 0 <= bits < 1 << shift, 0 <= digit < 32
  claim (bits | (digit << shift)) == bits + (digit << shift)
}

proof fn malformed_from(text: [u8], end: Int) {
  require 0 <= end <= text.size
  claim if digits_in(text[..end]) is none { digits_in(text) is none }

  if end < text.size { malformed_from(text[..text.size - 1], end) }
}
