// The numbers in an encoded map. Each is its magnitude doubled, plus 1 if it's negative, written
// five bits to a base64 digit from the low end. A digit's sixth bit says that another follows.

part proofs/vlq

must only panic explicitly

import ./standard { base64_digit, digits_in, numbers_in }

const digits = "ABCDEFGHIJKLMNOPQRSTUVWXYZabcdefghijklmnopqrstuvwxyz0123456789+/"
const digit_values: List<Int?> = List.filled_by(256, byte => digits.find(u8(byte)))

// A Delta and its sign take 58 bits, which is 12 digits.
const last_shift = 55

// The difference between two Sizes.
pub type Delta = Int where -Size.largest() <= it <= Size.largest()

pub fn write(edit out: Text, number: Delta) {
  claim out.bytes == (old out).bytes + spelling(number)

  var rest = 2 * number.abs() + Int(number < 0)
  while rest >= 32 {
    invariant rest >= 0 and out.bytes + digits_of(rest) == (old out).bytes + spelling(number)

    out.push(digits[32 + rest % 32])
    rest /= 32
  }

  out.push(digits[rest])
}

// Replaces the list's items with the numbers in `text`. Returns false if that has something other
// than digits, stops inside a number, or holds one that's too large.
pub fn read_all(text: [u8], edit numbers: List<Delta>) -> Bool {
  claim result == (numbers_in(text) is not none)
  claim if result { numbers_in(text) == numbers }

  numbers.clear()
  var bits = 0, shift = 0
  for at, byte in text {
    invariant shift >= 0 and shift % 5 == 0 and 0 <= bits < 1 << shift
    invariant if bits / 2 <= Size.largest() {
      digits_in(text[..at]) is some(read)
        and read.numbers == numbers
        and read.bits == bits
        and read.shift == shift
    } else {
      digits_in(text[..at]) is none
    }

    proof malformed_from(text, at + 1)
    proof table_is_base64(byte)
    digit = digit_values[byte] else return false

    // A number can be padded with any count of zero digits.
    if digit % 32 > 0 {
      if shift > last_shift { return false }
      proof or_adds(bits, digit % 32, shift)
      bits |= (digit % 32) << shift
    }

    shift += 5
    if digit < 32 {
      numbers.push(Delta.of(if bits % 2 == 1 { -(bits / 2) } else { bits / 2 }) else return false)
      (bits, shift) = (0, 0)
    }
  }

  shift == 0
}

// What `write` appends, for the proofs.
pub spec fn spelling(number: Int) -> [u8] {
  digits_of(if number < 0 { 1 - 2 * number } else { 2 * number })
}

spec fn digits_of(bits: Int) -> [u8] {
  require bits >= 0
  claim result.size > 0 and every byte in result { byte != ',' and byte != ';' }

  if bits < 32 { [digits[bits]] } else { [digits[32 + bits % 32]] + digits_of(bits / 32) }
}

fn written(number: Delta) -> Text {
  var out = ""
  write(edit out, number)
  out
}

test written {
  0         => "A"
  1         => "C"
  -1        => "D"
  15        => "e"
  16        => "gB"
  -16       => "hB"
  123       => "2H"
  123456789 => "qxmvrH"
}

test "numbers read back as they were written" (numbers: List<Delta>) {
  var found = List<Delta>()
  expect read_all(numbers.map(written).join(""), edit found)
  expect found == numbers
}
