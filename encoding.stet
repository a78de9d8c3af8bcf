// Writes a map as Source Map version 3 (ECMA-426).

part proofs/encoding

must only panic explicitly

import json { Json }
import ./details { Details }
import ./positions { Position }
import ./segments { Segment, Segments, Tag, has_no_gaps, is_ascending, tag_in }
import ./standard {
  Fields, Reading, after_fields, after_lines, after_segment, covering, last_started, numbers_in,
  segments_in,
}
import ./vlq

// A field that's none is left out.
pub data Document {
  version: Int,
  file: Text?,
  sources: List<Text>,
  sources_content: List<Text?>?,
  names: List<Text>,
  mappings: Text,
  ignore_list: List<Size>?,
}

pub Document is Json { casing = :camel }

pub spec fn Document.fields(self) -> Fields {
  Fields {
    root: "",
    sources: @sources.map(source => some(source)),
    names: @names,
    mappings: @mappings.bytes,
  }
}

// Whether a reader finds just these texts and marks, for the source at each index. A field that
// would say nothing is left out.
pub spec fn Document.holds_details(self, details_at: pure fn(Int) -> Details) -> Bool {
  (texts, ignored) = (@sources_content else [], @ignore_list else [])
  (every at in 0..@sources.size {
    (texts.get(at) else none) == details_at(at).text()
      and ignored.has(at) == details_at(at).is_ignored
  })
    and (@sources_content is none
      or (texts.size == @sources.size and texts.any(text => text is not none)))
    and (@ignore_list is none or ignored.size > 0)
    and (every index in ignored { index < @sources.size })
    and every i in 1..ignored.size { ignored[i - 1] < ignored[i] }
}

// `details` goes by each source's index in the table.
pub fn to_json(segments: Segments, details: Map<Size, Details>, file: Str?) -> Text {
  proved require segments.is_closed()
  proved require every index, _ in details { index < segments.sources.size }
  claim any document: Document {
    json.spells(result, document)
      and document.version == 3
      and document.file == file
      and document.sources == segments.sources.keys()
      and document.names == segments.names.keys()
      and document.holds_details(at => details.get(at) else Details {})
      and every position: Position { document.fields().gives(position, segments.lookup(position)) }
      and every position: Position { document.fields().suits_searching_back(position) }
  }

  prove every position: Position {
    covering(segments.list, position)?.tag == tag_in(segments.list, position)
  } by {
    covering_in_order(segments.list, position)
  }

  prove every position: Position {
    last_started(segments.list, position)?.tag == tag_in(segments.list, position)
  } by {
    searching_back_finds_the_tag(segments.list, position)
  }

  json.encode(Document {
    version: 3,
    file,
    sources: segments.sources.keys(),
    sources_content: sources_content(details, segments.sources.size),
    names: segments.names.keys(),
    mappings: mappings(segments),
    ignore_list: ignore_list(details, segments.sources.size),
  })
}

fn sources_content(details: Map<Size, Details>, source_count: Size) -> List<Text?>? {
  proved require every index, _ in details { index < source_count }
  claim every at in 0..source_count {
    ((result else []).get(at) else none) == (details.get(at) else Details {}).text()
  }

  claim if result is some(written) {
    written.size == source_count and written.any(text => text is not none)
  }

  if not details.any((_, each) => each.content is :known(_)) { return none }
  texts = List.filled_by(source_count, index => (try details.get(index)).text())
  prove every index, each in details { texts[index] == each.text() }
  texts
}

fn ignore_list(details: Map<Size, Details>, source_count: Size) -> List<Size>? {
  spec indexes = result else []
  claim result is none or indexes.size > 0
  claim every at in 0..source_count { indexes.has(at) == (details.get(at)?.is_ignored == true) }
  claim every index in indexes { index < source_count }
  claim every i in 1..indexes.size { indexes[i - 1] < indexes[i] }

  var ignored = List<Size>()
  for index in 0..source_count {
    if details.get(index)?.is_ignored == true { ignored.push(index) }
  }

  if ignored.is_empty() { none } else { ignored }
}

// Each number is written as its difference from the last one of its kind.
fn mappings(segments: Segments) -> Text {
  spec source_count = segments.sources.size
  spec name_count = segments.names.size
  claim segments_in(result, source_count, name_count) == segments.list

  list = segments.list
  var out = "", line = 0, column = 0, name = 0
  var previous = Tag { source: 0, line: 0, column: 0, name: none }
  for index, segment in list {
    invariant out.bytes.parts(';').size == line + 1
    invariant if index == 0 { out == "" and line == 0 } else { line == list[index - 1].start.line }
    invariant 0 <= column <= Size.largest() and 0 <= name <= Size.largest()
    invariant reading_of(out, source_count, name_count) == Reading {
      list: list[..index],
      output_column: column,
      source: previous.source,
      line: previous.line,
      column: previous.column,
      name,
    }

    spec before = out
    if segment.start.line > line {
      proof adding_lines(out, segment.start.line - line, source_count, name_count)
      out.add(";".repeat(segment.start.line - line))
      prove out.bytes == before.bytes + repeated_byte(';', segment.start.line - line)
      (line, column) = (segment.start.line, 0)
    } else if index > 0 {
      proof adding_a_comma(out, source_count, name_count)
      out.push(',')
    }

    spec (opened, numbers) = (out, differences(segment, column, previous, name))
    vlq.write(edit out, segment.start.column - column)
    column = segment.start.column

    if segment.tag is some(tag) {
      vlq.write(edit out, tag.source - previous.source)
      vlq.write(edit out, tag.line - previous.line)
      vlq.write(edit out, tag.column - previous.column)
      previous = tag

      if tag.name is some(next_name) {
        vlq.write(edit out, next_name - name)
        name = next_name
      }
    }

    prove out.bytes == opened.bytes + spelled(numbers) by { unfold spelled(numbers) 6 }
    proof adding_a_segment(opened, numbers, source_count, name_count)
  }

  // Some readers only recognize an untagged segment by the separator that follows it.
  proof adding_lines(out, 1, source_count, name_count)
  if not list.is_empty() { out.push(';') }
  out
}
