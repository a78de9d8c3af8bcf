// Steps in the proof that a map is written as the standard says.

part of encoding

spec fn reading_of(text: [u8], source_count: Int, name_count: Int) -> Reading? {
  after_lines(text.parts(';'), source_count, name_count)
}

// The numbers that `mappings` writes for a segment.
spec fn differences(segment: Segment, column: Int, previous: Tag, name: Int) -> [Int] {
  start: [Int] = [segment.start.column - column]
  tag = segment.tag else return start
  place =
    start + [tag.source - previous.source, tag.line - previous.line, tag.column - previous.column]
  if tag.name is some(index) { place + [index - name] } else { place }
}

spec fn spelled(numbers: [Int]) -> [u8] {
  last = numbers.last() else return []
  spelled(numbers[..numbers.size - 1]) + vlq.spelling(last)
}

proof fn numbers_read_back(numbers: [Int]) {
  require every number in numbers { -Size.largest() <= number <= Size.largest() }
  claim numbers_in(spelled(numbers)) == numbers
  claim not spelled(numbers).has(',') and not spelled(numbers).has(';')
  claim spelled(numbers).size >= numbers.size

  if numbers.last() is some(last) {
    numbers_read_back(numbers[..numbers.size - 1])
    vlq.spelling_reads_back(spelled(numbers[..numbers.size - 1]), last)
  }
}

proof fn adding_lines(text: [u8], count: Int, source_count: Int, name_count: Int) {
  require count > 0

  spec longer = text + repeated_byte(';', count)
  claim longer.parts(';').size == text.parts(';').size + count
  claim if reading_of(text, source_count, name_count) is some(reading) {
    reading_of(longer, source_count, name_count) == Reading { ..reading, output_column: 0 }
  }

  if count > 1 { adding_lines(text, count - 1, source_count, name_count) }
  prove longer == text + repeated_byte(';', count - 1) + [';'] + []
  parts_join(text + repeated_byte(';', count - 1), ';', [])
  parts_one([], ',')
}

proof fn adding_a_comma(text: [u8], source_count: Int, name_count: Int) {
  claim (text + [',']).parts(';').size == text.parts(';').size
  claim reading_of(text + [','], source_count, name_count)
    == reading_of(text, source_count, name_count)

  last_part_grows(text, [','], ';')
}

proof fn adding_a_segment(text: [u8], numbers: [Int], source_count: Int, name_count: Int) {
  require text.size == 0 or text[text.size - 1] == ',' or text[text.size - 1] == ';'
  require numbers.size > 0, every number in numbers { -Size.largest() <= number <= Size.largest() }

  spec lines = text.parts(';')
  spec longer = text + spelled(numbers)
  claim longer.parts(';').size == lines.size
  claim if reading_of(text, source_count, name_count) is some(reading) {
    reading_of(longer, source_count, name_count)
      == after_segment(reading, lines.size - 1, numbers, source_count, name_count)
  }

  numbers_read_back(numbers)
  last_part_grows(text, spelled(numbers), ';')
  spec line = lines[lines.size - 1]
  last_part_grows(line, spelled(numbers), ',')
  last_part_ends_text(text, ';')
  last_part_ends_text(line, ',')
  spec fields = line.parts(',')
  prove fields[fields.size - 1] == []
}

proof fn last_part_grows(text: [u8], more: [u8], separator: u8) {
  require not more.has(separator)
  decreases text.size

  spec parts = text.parts(separator)
  claim parts.size > 0
    and (text + more).parts(separator) == parts[..parts.size - 1] + [parts[parts.size - 1] + more]

  if text.find_where(byte => byte == separator) is some(at) {
    last_part_grows(text[at + 1..], more, separator)
  }
}

proof fn last_part_ends_text(text: [u8], separator: u8) {
  spec parts = text.parts(separator)
  claim parts.size > 0
    and parts[parts.size - 1].last() == if text.last() == separator { none } else { text.last() }
}

proof fn covering_in_order(list: [Segment], position: Position) {
  require is_ascending(list)
  claim covering(list, position)?.tag == tag_in(list, position)
  claim if covering(list, position) is some(found) {
    list.has(found) and found.start.line == position.line
  }

  if list.size > 0 { covering_in_order(list[..list.size - 1], position) }
}

proof fn searching_back_finds_the_tag(list: [Segment], position: Position) {
  require has_no_gaps(list)
  require list.last() is not some(last) or last.tag is none or position.line <= last.start.line
  claim last_started(list, position)?.tag == tag_in(list, position)

  if list.last() is some(last) and position.is_before(last.start) {
    searching_back_finds_the_tag(list[..list.size - 1], position)
  }
}
