// Steps in the proof that a map is read as the standard says.

part of decoding

spec fn Totals.reading(self, list: [Segment]) -> Reading {
  Reading {
    list,
    output_column: @output_column,
    source: @source,
    line: @line,
    column: @column,
    name: @name,
  }
}

proof fn bad_field_spoils_line(
  start: Reading,
  line: Int,
  fields: [[u8]],
  end: Int,
  source_count: Int,
  name_count: Int,
) {
  require 0 <= end <= fields.size
  claim if after_fields(start, line, fields[..end], source_count, name_count) is none {
    after_fields(start, line, fields, source_count, name_count) is none
  }

  if end < fields.size {
    bad_field_spoils_line(start, line, fields[..fields.size - 1], end, source_count, name_count)
  }
}

proof fn bad_line_spoils_map(lines: [[u8]], end: Int, source_count: Int, name_count: Int) {
  require 0 <= end <= lines.size
  claim if after_lines(lines[..end], source_count, name_count) is none {
    after_lines(lines, source_count, name_count) is none
  }

  if end < lines.size {
    bad_line_spoils_map(lines[..lines.size - 1], end, source_count, name_count)
  }
}

spec fn is_covering(list: [Segment], index: Int, position: Position) -> Bool {
  0 <= index < list.size and reaches(list[index], position) and every other in 0..list.size {
    if reaches(list[other], position) {
      list[other].start.column < list[index].start.column
        or (list[other].start.column == list[index].start.column and other <= index)
    }
  }
}

spec fn reaches(segment: Segment, position: Position) -> Bool {
  segment.start.line == position.line and segment.start.column <= position.column
}

proof fn covering_has_an_index(list: [Segment], position: Position) {
  claim if covering(list, position) is some(found) {
    any index in 0..list.size { is_covering(list, index, position) and list[index] == found }
  } else {
    every segment in list { not reaches(segment, position) }
  }

  if list.size > 0 { covering_has_an_index(list[..list.size - 1], position) }
}

proof fn sorting_keeps_covering(sorted: [Segment], written: [Segment], position: Position) {
  require keeps_ties(sorted, written, (a, b) => a.start.is_before(b.start))
  claim covering(sorted, position) == covering(written, position)

  covering_has_an_index(sorted, position)
  covering_has_an_index(written, position)
}

// Whether they say where the table keeps each of the document's labels.
spec fn Indexes.translate(self, fields: Fields, table: Segments) -> Bool {
  @sources.size == fields.sources.size
    and @names.size == fields.names.size
    and (every at, index in @sources {
      index < table.sources.size
        and table.sources.key_at(index).bytes == rooted(fields.root, fields.sources[at])
    })
    and every at, index in @names {
      index < table.names.size and table.names.key_at(index) == fields.names[at]
    }
}

spec fn Indexes.are_in(self, table: Segments) -> Bool {
  (every index in @sources { index < table.sources.size })
    and every index in @names { index < table.names.size }
}

// Whether they turn a document's tag into the table's.
spec fn Indexes.renumber(self, given: Tag?, kept: Tag?) -> Bool {
  from = given else return kept is none
  to = kept else return false
  @sources.get(from.source) == to.source
    and from.position() == to.position()
    and if from.name is some(index) {
      index < @names.size and to.name == @names[index]
    } else {
      to.name is none
    }
}

// Counts a separator after each part.
spec fn length_of(parts: [[u8]]) -> Int { parts.sum(part => part.size + 1) }

spec fn is_within(tag: Tag?, source_count: Int, name_count: Int) -> Bool {
  known = tag else return true
  known.source < source_count and (known.name is not some(name) or name < name_count)
}
