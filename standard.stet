// What Source Map version 3 (ECMA-426) means, written as a plain reader for the claims. It calls
// nothing of the encoder's or the decoder's, so that a slip in one of those can't change it too.

import ./positions { Origin, Position }
import ./segments { Segment, Tag }

// The fields of a map that say where its output came from.
pub spec data Fields { root: Text, sources: List<Text?>, names: List<Text>, mappings: List<u8> }

pub spec fn Fields.segments(self) -> List<Segment>? {
  segments_in(@mappings, @sources.size, @names.size)
}

// Whether a reader finds this answer at this position.
pub spec fn Fields.gives(self, position: Position, answer: Origin?) -> Bool {
  list = @segments() else return false
  @names_origin(covering(list, position)?.tag, answer)
}

pub spec fn Fields.names_origin(self, tag: Tag?, answer: Origin?) -> Bool {
  known = tag else return answer is none
  origin = answer else return false
  known.source < @sources.size
    and origin.source.bytes == rooted(@root, @sources[known.source])
    and origin.line == known.line
    and origin.column == known.column
    and if known.name is some(index) {
      index < @names.size and origin.name == @names[index]
    } else {
      origin.name is none
    }
}

// A null source is unknown, so it isn't under the root. Its name is empty. Nor is a full URL.
pub spec fn rooted(root: [u8], source: Text?) -> [u8] {
  known = source else return []
  path = known.bytes
  if starts_with_scheme(path) { return path }
  if root.size == 0 or root[root.size - 1] == '/' { root + path } else { root + ['/'] + path }
}

// A scheme is a letter, then any letters, digits, "+", "-" or ".", and then ":".
pub spec fn starts_with_scheme(path: [u8]) -> Bool {
  any colon in 1..path.size {
    path[colon] == ':' and path[0] is 'a'..='z' | 'A'..='Z' and every at in 1..colon {
      path[at] is 'a'..='z' | 'A'..='Z' | '0'..='9' | '+' | '-' | '.'
    }
  }
}

// The nearest segment that starts at this position or earlier on its line. The list can be in any
// order, and of two that start together, the later one wins.
pub spec fn covering(list: [Segment], position: Position) -> Segment? {
  last = list.last() else return none
  best = covering(list[..list.size - 1], position)
  if last.start.line != position.line or last.start.column > position.column { return best }
  if best is some(other) and other.start.column > last.start.column { best } else { last }
}

// Some readers depart from the standard, and take the last segment that has started, even if it's
// on an earlier line.
pub spec fn Fields.suits_searching_back(self, position: Position) -> Bool {
  @segments() is some(list) and last_started(list, position)?.tag == covering(list, position)?.tag
}

pub spec fn last_started(list: [Segment], position: Position) -> Segment? {
  last = list.last() else return none
  has_started = (last.start.line, last.start.column) <= (position.line, position.column)
  if has_started { last } else { last_started(list[..list.size - 1], position) }
}

// The segments in the order that they're written, or none if one is malformed or out of range.
pub spec fn segments_in(mappings: [u8], source_count: Int, name_count: Int) -> List<Segment>? {
  (try after_lines(mappings.parts(';'), source_count, name_count)).list
}

// The segments so far, and the last number of each kind.
pub spec data Reading {
  list: List<Segment> = [],
  output_column: Int = 0,
  source: Int = 0,
  line: Int = 0,
  column: Int = 0,
  name: Int = 0,
}

// Only the output's column starts again on each line.
pub spec fn after_lines(lines: [[u8]], source_count: Int, name_count: Int) -> Reading? {
  last = lines.last() else return Reading {}
  earlier = try after_lines(lines[..lines.size - 1], source_count, name_count)
  start = Reading { ..earlier, output_column: 0 }
  after_fields(start, lines.size - 1, last.parts(','), source_count, name_count)
}

pub spec fn after_fields(
  start: Reading,
  output_line: Int,
  fields: [[u8]],
  source_count: Int,
  name_count: Int,
) -> Reading? {
  last = fields.last() else return start
  earlier =
    try after_fields(start, output_line, fields[..fields.size - 1], source_count, name_count)
  if last.size == 0 { return earlier }
  after_segment(earlier, output_line, try numbers_in(last), source_count, name_count)
}

// A segment has an output column, then perhaps a source, a line and a column, and then perhaps a
// name. Each is a difference from the last one of its kind.
pub spec fn after_segment(
  earlier: Reading,
  output_line: Int,
  numbers: [Int],
  source_count: Int,
  name_count: Int,
) -> Reading? {
  if numbers.size != 1 and numbers.size != 4 and numbers.size != 5 { return none }
  var next = earlier, tag: Tag? = none
  next.output_column += numbers[0]
  if numbers.size >= 4 {
    next.source += numbers[1]
    next.line += numbers[2]
    next.column += numbers[3]
    var name: Size? = none
    if numbers.size == 5 {
      next.name += numbers[4]
      name = try below(next.name, name_count)
    }

    source = try below(next.source, source_count)
    tag = Tag { source, line: try as_size(next.line), column: try as_size(next.column), name }
  }

  start = Position { line: try as_size(output_line), column: try as_size(next.output_column) }
  Reading { ..next, list: earlier.list + [Segment { start, tag }] }
}

spec fn as_size(number: Int) -> Size? {
  if 0 <= number <= Size.largest() { number } else { none }
}

spec fn below(index: Int, count: Int) -> Size? {
  if index < count { as_size(index) } else { none }
}

// The numbers in a segment, or none if it's malformed.
pub spec fn numbers_in(field: [u8]) -> List<Int>? {
  read = try digits_in(field)
  if read.shift == 0 { read.numbers } else { none }
}

// The numbers that have ended, and the low `shift` bits of the next one.
pub spec data Digits { numbers: List<Int>, bits: Int, shift: Int }

// Each digit has five bits of a number, from the low end, and a sixth that says that more follow.
// The number's lowest bit is its sign, and it's no larger than a position can be.
pub spec fn digits_in(field: [u8]) -> Digits? {
  claim if result is some(read) {
    read.shift >= 0 and read.shift % 5 == 0 and 0 <= read.bits < 1 << read.shift
  }

  last = field.last() else return Digits { numbers: [], bits: 0, shift: 0 }
  read = try digits_in(field[..field.size - 1])
  digit = try base64_digit(last)
  bits = read.bits + ((digit % 32) << read.shift)
  if bits / 2 > Size.largest() { return none }
  if digit >= 32 {
    return Digits { numbers: read.numbers, bits, shift: read.shift + 5 }
  }

  number = if bits % 2 == 0 { bits / 2 } else { -(bits / 2) }
  Digits { numbers: read.numbers + [number], bits: 0, shift: 0 }
}

pub spec fn base64_digit(byte: u8) -> Int? {
  match byte {
    'A'..='Z' => Int(byte) - Int('A')
    'a'..='z' => Int(byte) - Int('a') + 26
    '0'..='9' => Int(byte) - Int('0') + 52
    '+' => 62
    '/' => 63
    else => none
  }
}
