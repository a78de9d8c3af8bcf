// The numbers in an encoded map. Each is its magnitude doubled, plus 1 if it's negative, written
// five bits to a base64 digit from the low end. A digit's sixth bit says that another follows.

const digits = "ABCDEFGHIJKLMNOPQRSTUVWXYZabcdefghijklmnopqrstuvwxyz0123456789+/"
const digit_values: List<Int?> = List.filled_by(256, byte => digits.find(u8(byte)))

// A Delta and its sign take 58 bits, which is 12 digits.
const last_shift = 55

// The difference between two Sizes.
pub type Delta = Int where -Size.largest() <= it <= Size.largest()

pub fn write(edit out: Text, number: Delta) {
  var rest = 2 * number.abs() + Int(number < 0)
  while rest >= 32 {
    out.push(digits[32 + rest % 32])
    rest /= 32
  }

  out.push(digits[rest])
}

// Replaces the list's items with the numbers in `text`. Returns false if that has something other
// than digits, stops inside a number, or holds one that's too large.
pub fn read_all(text: [u8], edit numbers: List<Delta>) -> Bool {
  numbers.clear()
  var bits = 0, shift = 0
  for byte in text {
    digit = digit_values[byte] else return false

    // A number can be padded with any count of zero digits.
    if digit % 32 > 0 {
      if shift > last_shift { return false }
      bits |= (digit % 32) << shift
    }

    shift += 5
    if digit < 32 {
      numbers.push(Delta.of(if bits % 2 == 1 { -(bits / 2) } else { bits / 2 }) else return false)
      (bits, shift) = (0, 0)
    }
  }

  shift == 0
}

fn written(number: Delta) -> Text {
  var out = ""
  write(edit out, number)
  out
}

test written {
  0         => "A"
  1         => "C"
  -1        => "D"
  15        => "e"
  16        => "gB"
  -16       => "hB"
  123       => "2H"
  123456789 => "qxmvrH"
}

test "numbers read back as they were written" (numbers: List<Delta>) {
  var found = List<Delta>()
  expect read_all(numbers.map(written).join(""), edit found)
  expect found == numbers
}
