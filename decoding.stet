// Reads a Source Map version 3 (ECMA-426), such as one that another tool wrote.

import json { Json }
import ./positions { Position }
import ./segments { Segment, Segments, Tag }
import ./vlq

// An offset is where the bad segment starts, in bytes from the beginning of "mappings".
pub type DecodeError =
  | not_a_map(reason: Text)
  | unsupported_version(Int)
  | has_sections
  | malformed_segment(offset: Int)
  | segment_out_of_range(offset: Int)

DecodeError is Shown {
  fn text(self) -> Text {
    match self {
      :not_a_map(reason) => "this isn't a source map: {reason}"
      :unsupported_version(version) => "the source map has version {version}, and not 3"
      :has_sections => "an index map, which has sections, isn't supported"
      :malformed_segment(offset) => "the segment at byte {offset} of the mappings is malformed"
      :segment_out_of_range(offset) => "the segment at byte {offset} of the mappings has a position or an index that's out of range"
    }
  }
}

data Document {
  version: Int,
  source_root: Text? = none,
  sources: List<Text?> = [],
  names: List<Text> = [],
  mappings: Text? = none,
  sections: json.RawJson? = none,
}

Document is Json { casing = :camel }

pub fn from_json(encoded: Str) -> Segments fails DecodeError {
  document = json.decode<Document>(encoded) catch problem {
    fail DecodeError.not_a_map("{problem}")
  }

  if document.version != 3 { fail DecodeError.unsupported_version(document.version) }
  mappings = document.mappings else {
    if document.sections is not none { fail DecodeError.has_sections }
    fail DecodeError.not_a_map("it has no mappings")
  }

  var segments = Segments()
  root = document.source_root else ""
  sources = document.sources.map(source => segments.add_source(under(root, source else "")))
  names = document.names.map(name => segments.add_name(name))

  // The format lets a line's segments come in any order. The sort is stable, so of two that start
  // together, the later one wins.
  var list = read_mappings(mappings, sources, names)
  list.sort_with((a, b) => a.start.is_before(b.start))
  for segment in list { segments.mark_tag(segment.start, segment.tag) }
  segments
}

fn under(root: Str, source: Str) -> Text {
  if root.is_empty() or root.ends_with("/") { root + source } else { "{root}/{source}" }
}

// A segment's numbers are differences, which are added to these, in this order.
type Totals { output_column: Size, source: Size, line: Size, column: Size, name: Size }

// `sources` and `names` translate the document's indexes into the table's.
fn read_mappings(mappings: Str, sources: [Size], names: [Size]) -> List<Segment> {
  var list = List<Segment>(), offset = 0, line = 0
  var totals = Totals { output_column: 0, source: 0, line: 0, column: 0, name: 0 }
  var deltas = List<vlq.Delta>()
  for group in mappings.split(';') {
    totals.output_column = 0
    for field in group.split(',') {
      if not field.is_empty() {
        if not vlq.read_all(field, edit deltas) or deltas.size is not 1 | 4 | 5 {
          fail DecodeError.malformed_segment(offset)
        }

        segment = totals.next_segment(line, deltas, sources, names)
        list.push(segment else fail DecodeError.segment_out_of_range(offset))
      }

      offset += field.size + 1
    }

    line += 1
  }

  list
}

// Returns none if a number is out of range.
fn Totals.next_segment(
  edit self,
  line: Size,
  deltas: [vlq.Delta],
  sources: [Size],
  names: [Size],
) -> Segment? {
  require deltas.size is 1 | 4 | 5

  @output_column = try Size.of(@output_column + deltas[0])
  start = Position { line, column: @output_column }
  if deltas.size == 1 { return Segment { start, tag: none } }

  @source = try Size.of(@source + deltas[1])
  @line = try Size.of(@line + deltas[2])
  @column = try Size.of(@column + deltas[3])
  var tag = Tag { source: try sources.get(@source), line: @line, column: @column, name: none }
  if deltas.size == 5 {
    @name = try Size.of(@name + deltas[4])
    tag.name = try names.get(@name)
  }

  Segment { start, tag }
}
