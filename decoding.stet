// Reads a Source Map version 3 (ECMA-426), such as one that another tool wrote.

part proofs/decoding

// The input comes from outside.
must only panic explicitly

import json { Json }
import ./decoding_details { ListedDetails, read_details }
import ./details { Catalog, Details }
import ./drafts { Draft }
import ./positions { Position }
import ./segments { Segment, Segments, Tag, tag_in }
import ./standard {
  Fields, Reading, after_fields, after_lines, after_segment, covering, rooted, segments_in,
  starts_with_scheme,
}
import ./vlq

// In bytes of UTF-8. Each source gets a copy of the root, so a long one would let a small map fill
// the memory.
const max_root_size = 1024

const in_scheme = ascii_set_where(byte => byte.is_letter() or byte is '0'..='9' | '+' | '-' | '.')

// An offset is where the bad segment starts, in bytes from the beginning of "mappings".
pub type DecodeError =
  | not_a_map(reason: Text)
  | unsupported_version(Int)
  | has_sections
  | source_root_too_long(limit: Int)
  | malformed_segment(offset: Int)
  | segment_out_of_range(offset: Int)

DecodeError is Shown {
  fn text(self) -> Text {
    match self {
      :not_a_map(reason) => "this isn't a source map: {reason}"
      :unsupported_version(version) => "the source map has version {version}, and not 3"
      :has_sections => "an index map, which has sections, isn't supported"
      :source_root_too_long(limit) => "the source map's sourceRoot is longer than {limit} bytes"
      :malformed_segment(offset) => "the segment at byte {offset} of the mappings is malformed"
      :segment_out_of_range(offset) => "the segment at byte {offset} of the mappings has a position or an index that's out of range"
    }
  }
}

pub data Document {
  version: Int,
  source_root: Text? = none,
  sources: List<Text?> = [],
  names: List<Text> = [],
  mappings: Text? = none,
  sections: List<json.RawJson>? = none,
}

pub Document is Json { casing = :camel }

pub spec fn Document.fields(self) -> Fields {
  Fields {
    root: @source_root else "",
    sources: @sources,
    names: @names,
    mappings: (@mappings else "").bytes,
  }
}

// A map that has sections keeps its origins there, and `fields` would lose them.
pub spec fn Document.is_valid(self) -> Bool {
  @version == 3
    and @sections is none
    and @fields().root.size <= 1024
    and @mappings is not none
    and @fields().segments() is not none
}

// Whether `details` is the least that includes those of each source that has this name.
pub spec fn Document.gives_details(
  self,
  listed: ListedDetails,
  name: Str,
  details: Details,
) -> Bool {
  every bound: Details {
    bound.includes(details) == every at, source in @sources {
      if rooted(@fields().root, source) == name.bytes { bound.includes(listed.details_at(at)) }
    }
  }
}

// The most that a decoded map's labels may take. A root and its slash add up to 1,025 bytes to each
// source.
pub spec fn label_bytes_allowed(sources: [Text?], names: [Text]) -> Int {
  sources.sum(source => 1025 + (source?.size else 0)) + names.sum(name => name.size)
}

pub fn from_json(encoded: Str) -> Draft fails DecodeError {
  claim if succeeds { result.segments.is_closed() }
  claim succeeds == (json.decode<Document>(encoded) returns document and document.is_valid())
  claim if succeeds and json.decode<Document>(encoded) returns document {
    every position: Position {
      document.fields().gives(position, result.segments.lookup(position))
    } and result.segments.label_bytes() <= label_bytes_allowed(document.sources, document.names)
  }

  claim if succeeds and json.decode<Document>(encoded) returns document {
    every name: Text {
      document.gives_details(read_details(encoded), name, result.catalog.details_of(name))
    }
  }

  document = json.decode<Document>(encoded) catch problem {
    fail DecodeError.not_a_map("{problem}")
  }

  segments = from_document(document)
  Draft { segments, catalog: catalog_of(document, read_details(encoded)) }
}

fn catalog_of(document: Document, listed: ListedDetails) -> Catalog {
  proved require document.fields().root.size <= 1024
  claim every name: Text {
    document.gives_details(listed, name, result.details_of(name))
  }

  root = document.source_root else ""
  var catalog = Catalog()
  for at, source in document.sources {
    invariant every name: Text, bound: Details {
      bound.includes(catalog.details_of(name)) == every done in 0..at {
        if rooted(root, document.sources[done]) == name.bytes {
          bound.includes(listed.details_at(done))
        }
      }
    }

    details = listed.details_at(at)
    if not details.is_blank() { catalog.add(under(root, source), details) }
  }

  catalog
}

fn from_document(document: Document) -> Segments {
  claim if succeeds { result.is_closed() }
  claim succeeds == document.is_valid()
  claim if succeeds {
    result.label_bytes() <= label_bytes_allowed(document.sources, document.names)
  }

  claim if succeeds {
    every position: Position { document.fields().gives(position, result.lookup(position)) }
  }

  check_header(document)
  mappings = document.mappings else fail DecodeError.not_a_map("it has no mappings")

  var segments = Segments()
  indexes = add_labels(edit segments, document)
  list = read_mappings(mappings, document.sources.size, document.names.size)
  add_segments(edit segments, list, indexes)
  segments
}

fn check_header(document: Document) {
  claim succeeds
    == (document.version == 3 and document.sections is none and document.fields().root.size <= 1024)

  if document.version != 3 { fail DecodeError.unsupported_version(document.version) }
  if document.sections is not none { fail DecodeError.has_sections }
  if (document.source_root?.size else 0) > max_root_size {
    fail DecodeError.source_root_too_long(max_root_size)
  }
}

// Where a table keeps each of a document's sources and names. A document may list one twice.
data Indexes { sources: List<Size>, names: List<Size> }

fn add_labels(edit segments: Segments, document: Document) -> Indexes {
  proved require document.fields().root.size <= 1024 and segments.label_bytes() == 0
  claim result.translate(document.fields(), segments)
  claim segments.label_bytes() <= label_bytes_allowed(document.sources, document.names)

  root = document.source_root else ""
  var sources = List<Size>(), names = List<Size>()
  for at, source in document.sources {
    invariant segments.label_bytes() <= label_bytes_allowed(document.sources[..at], [])

    sources.push(segments.add_source(under(root, source)))
  }

  for at, name in document.names {
    invariant segments.label_bytes() <= label_bytes_allowed(document.sources, document.names[..at])

    names.push(segments.add_name(name))
  }

  Indexes { sources, names }
}

// Gives each position the tag of the segment in `list` that covers it.
fn add_segments(edit segments: Segments, take list: List<Segment>, indexes: Indexes) {
  proved require segments.list.is_empty() and indexes.are_in(segments)
  proved require every segment in list {
    is_within(segment.tag, indexes.sources.size, indexes.names.size)
      and segment.start.line < Size.largest()
  }

  claim segments.is_closed() and segments.has_labels_of(old segments)
  claim every position: Position {
    indexes.renumber(covering(old list, position)?.tag, tag_in(segments.list, position))
  }

  // The format lets a line's segments come in any order. The sort is stable, so of two that start
  // together, the later one wins.
  list.sort_with((a, b) => a.start.is_before(b.start))
  for at, segment in list {
    invariant at > 0 or segments.is_closed()
    invariant every position: Position {
      indexes.renumber(covering(list[..at], position)?.tag, tag_in(segments.list, position))
    }

    tag = segment.tag.map(given => given.renumbered(indexes.sources, indexes.names))
    segments.tag_rest_of_line(segment.start, tag)
  }

  // The last tag is ended too, as it is in a built map.
  if list.last() is some(last) {
    segments.tag_rest_of_line(Position { line: last.start.line + 1, column: 0 }, none)
  }

  prove every position: Position { covering(list, position) == covering(old list, position) } by {
    sorting_keeps_covering(list, old list, position)
  }
}

fn under(root: Str, source: Text?) -> Text {
  // This runs for every source, even in a map that's refused later.
  proved require root.size <= 1024
  claim result.bytes == rooted(root, source)

  path = source else return ""
  if has_scheme(path) { return path }
  if root.is_empty() or root.ends_with("/") { root + path } else { "{root}/{path}" }
}

fn has_scheme(path: Str) -> Bool {
  claim result == starts_with_scheme(path)

  end = path.bytes.skip(0, in_scheme)
  path.get(end) == ':' and path[0].is_letter()
}

// A segment's numbers are differences, which are added to these, in this order.
type Totals { output_column: Size, source: Size, line: Size, column: Size, name: Size }

fn read_mappings(mappings: Str, source_count: Size, name_count: Size) -> List<Segment> {
  claim succeeds == (segments_in(mappings, source_count, name_count) is not none)
  claim if succeeds { segments_in(mappings, source_count, name_count) == result }
  claim if succeeds {
    every segment in result { is_within(segment.tag, source_count, name_count) }
  }

  claim if succeeds {
    every segment in result { segment.start.line <= mappings.size }
  }

  spec lines = mappings.bytes.parts(';')
  var list = List<Segment>(), offset = 0, line = 0
  var totals = Totals { output_column: 0, source: 0, line: 0, column: 0, name: 0 }
  var deltas = List<vlq.Delta>()
  for group in mappings.split(';') {
    invariant 0 <= line <= lines.size and _rest.remaining() == lines[line..]
    invariant offset == length_of(lines[..line]) and line <= offset
    invariant after_lines(lines[..line], source_count, name_count) == totals.reading(list)

    totals.output_column = 0
    spec (start, fields) = (totals.reading(list), group.bytes.parts(','))
    spec var done = 0
    for field in group.split(',') {
      invariant 0 <= done <= fields.size and _rest.remaining() == fields[done..]
      invariant offset == length_of(lines[..line]) + length_of(fields[..done])
      invariant after_fields(start, line, fields[..done], source_count, name_count)
        == totals.reading(list)

      spec done += 1
      proof bad_field_spoils_line(start, line, fields, done, source_count, name_count)
      proof bad_line_spoils_map(lines, line + 1, source_count, name_count)
      if not field.is_empty() {
        if not vlq.read_all(field, edit deltas) or deltas.size is not 1 | 4 | 5 {
          fail DecodeError.malformed_segment(offset)
        }

        segment = totals.next_segment(line, deltas, source_count, name_count)
        list.push(segment else fail DecodeError.segment_out_of_range(offset))
      }

      offset += field.size + 1
    }

    line += 1
  }

  list
}

// Returns none if a number is out of range.
fn Totals.next_segment(
  edit self,
  line: Size,
  deltas: [vlq.Delta],
  source_count: Size,
  name_count: Size,
) -> Segment? {
  require deltas.size is 1 | 4 | 5

  @output_column = try Size.of(@output_column + deltas[0])
  start = Position { line, column: @output_column }
  if deltas.size == 1 { return Segment { start, tag: none } }

  @source = try Size.of(@source + deltas[1])
  @line = try Size.of(@line + deltas[2])
  @column = try Size.of(@column + deltas[3])
  if @source >= source_count { return none }
  var tag = Tag { source: @source, line: @line, column: @column, name: none }
  if deltas.size == 5 {
    @name = try Size.of(@name + deltas[4])
    if @name >= name_count { return none }
    tag.name = @name
  }

  Segment { start, tag }
}
