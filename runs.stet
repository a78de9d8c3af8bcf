// Cuts runs off the front of a text. A run is a piece of one line, and the builder writes one at a
// time.

import ./positions { columns_for }

// The line includes its line break, if it has one.
pub fn first_line(text: Str) -> Str {
  claim result.bytes.is_prefix_of(text) and is_run(result) and result.is_empty() == text.is_empty()
  claim result.size == text.size or result.bytes.last() == '\n'

  if text.find('\n') is some(at) { text[..at + 1] } else { text }
}

// Returns the characters of the first line that start in its first `count` columns.
pub fn first_columns(text: Str, count: Int) -> Str {
  require count > 0
  claim result.bytes.is_prefix_of(text) and is_run(result) and result.is_empty() == text.is_empty()
  claim every at in 0..result.size {
    columns_for(result[at]) == 0 or result.bytes[..at].sum(byte => columns_for(byte)) < count
  }

  var column = 0
  for at, byte in text.bytes {
    if column >= count and text.is_boundary(at) { return text[..at] }
    if byte == '\n' { return text[..at + 1] }
    column += columns_for(byte)
  }

  text
}

// Whether only the last byte may be a line break.
pub spec fn is_run(text: [u8]) -> Bool {
  every at in 0..text.size - 1 { text[at] != '\n' }
}
