// What Source Map version 3 (ECMA-426) means, written as a plain reader for the claims. It calls
// nothing of the encoder's or the decoder's, so that a slip in one of those can't change it too.

// The numbers in a segment, or none if it's malformed.
pub spec fn numbers_in(field: [u8]) -> List<Int>? {
  read = try digits_in(field)
  if read.shift == 0 { read.numbers } else { none }
}

// The numbers that have ended, and the low `shift` bits of the next one.
pub spec data Digits { numbers: List<Int>, bits: Int, shift: Int }

// Each digit has five bits of a number, from the low end, and a sixth that says that more follow.
// The number's lowest bit is its sign, and it's no larger than a position can be.
pub spec fn digits_in(field: [u8]) -> Digits? {
  claim if result is some(read) {
    read.shift >= 0 and read.shift % 5 == 0 and 0 <= read.bits < 1 << read.shift
  }

  last = field.last() else return Digits { numbers: [], bits: 0, shift: 0 }
  read = try digits_in(field[..field.size - 1])
  digit = try base64_digit(last)
  bits = read.bits + ((digit % 32) << read.shift)
  if bits / 2 > Size.largest() { return none }
  if digit >= 32 {
    return Digits { numbers: read.numbers, bits, shift: read.shift + 5 }
  }

  number = if bits % 2 == 0 { bits / 2 } else { -(bits / 2) }
  Digits { numbers: read.numbers + [number], bits: 0, shift: 0 }
}

pub spec fn base64_digit(byte: u8) -> Int? {
  match byte {
    'A'..='Z' => Int(byte) - Int('A')
    'a'..='z' => Int(byte) - Int('a') + 26
    '0'..='9' => Int(byte) - Int('0') + 52
    '+' => 62
    '/' => 63
    else => none
  }
}
