// The numbers in an encoded map. Each is its magnitude doubled, plus 1 if it's negative, written
// five bits to a base64 digit from the low end. A digit's sixth bit says that another follows.

const digits = "ABCDEFGHIJKLMNOPQRSTUVWXYZabcdefghijklmnopqrstuvwxyz0123456789+/"

// The difference between two Sizes.
pub type Delta = Int where -Size.largest() <= it <= Size.largest()

pub fn write(edit out: Text, number: Delta) {
  var rest = 2 * number.abs() + Int(number < 0)
  while rest >= 32 {
    out.push(digits[32 + rest % 32])
    rest /= 32
  }

  out.push(digits[rest])
}

fn written(number: Delta) -> Text {
  var out = ""
  write(edit out, number)
  out
}

test written {
  0         => "A"
  1         => "C"
  -1        => "D"
  15        => "e"
  16        => "gB"
  -16       => "hB"
  123       => "2H"
  123456789 => "qxmvrH"
}
