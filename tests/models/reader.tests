// A plain reader of an encoded map, written from the format's description. It shares nothing with
// the package's.

import json
import sourcemap { Origin, Position }
import ../helpers { at }

const base64 = "ABCDEFGHIJKLMNOPQRSTUVWXYZabcdefghijklmnopqrstuvwxyz0123456789+/"

fn plain_numbers(segment: Str) -> List<Int> {
  var numbers = List<Int>(), value = 0, weight = 1
  for letter in segment.bytes {
    digit = base64.find(letter) else panic("not a base64 digit")
    value += digit % 32 * weight
    weight *= 32
    if digit < 32 {
      numbers.push(value / 2 * (1 - 2 * (value % 2)))
      (value, weight) = (0, 1)
    }
  }

  numbers
}

// Returns where each segment starts, and its origin, in the order that they're written.
pub fn plain_read(encoded: Str) -> List<(Position, Origin?)> {
  document = json.parse(encoded)
  var found = List<(Position, Origin?)>(), totals = [0; 5]
  for line, group in document.at("mappings").text().split_text(";") {
    totals[0] = 0
    if group.is_empty() { continue }
    for segment in group.split(',') {
      numbers = plain_numbers(segment)
      for field, number in numbers { totals[field] += number }
      var tag: Origin? = none
      if numbers.size > 1 {
        source = document.at("sources").item(totals[1]).text()
        name: Text? = if numbers.size > 4 {
          document.at("names").item(totals[4]).text()
        } else {
          none
        }

        tag = Origin { source, line: totals[2], column: totals[3], name }
      }

      found.push((at(line, totals[0]), tag))
    }
  }

  found
}
