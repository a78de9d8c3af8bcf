// A finished map, and its lookups.

part sources

import json
import ./carrying { Carrier }
import ./decoding
import ./details { Catalog, Details }
import ./drafts { Draft }
import ./encoding
import ./decoding_details { read_details }
import ./lines { line_in }
import ./positions { Origin, Position, Span }
import ./routes { Routes }
import ./segments { Segments, covers, tag_has_a_segment, tag_in, tag_is_last_started }

// A tagged segment, under the place in a source that it came from.
data Entry { source: Size, position: Position, segment: Size }

pub type SourceMap {
  internal readonly segments: Segments,
  by_origin: List<Entry>,
  details: Map<Size, Details>,  // By the source's index in `segments`.
}
  claim @by_origin.sorted((a, b) => a.is_before(b.source, b.position))
  claim @segments.is_closed()
  claim ties_are_in_output_order(@by_origin)
  claim every entry in @by_origin { describes(entry, @segments) }
  claim every index, segment in @segments.list {
    segment.tag is none or any entry in @by_origin { entry.segment == index }
  }

  // An unused file is never shipped, and nor is its name.
  claim @segments.lists_just_what_it_uses()
  claim every id, _ in @details { id < @segments.sources.size }

spec fn describes(entry: Entry, segments: Segments) -> Bool {
  entry.segment < segments.list.size
    and segments.list[entry.segment].tag is some(tag)
    and tag.source == entry.source
    and entry.position == Position { line: tag.line, column: tag.column }
}

spec fn ties_are_in_output_order(entries: [Entry]) -> Bool {
  every j in 0..entries.size {
    every i in 0..j {
      if entries[i].source == entries[j].source and entries[i].position == entries[j].position {
        entries[i].segment < entries[j].segment
      }
    }
  }
}

internal fn SourceMap.of(take draft: Draft) -> SourceMap {
  proved require draft.segments.is_closed()
  claim every position: Position {
    result.lookup(position) == (old draft).segments.lookup(position)
  }

  claim result.segments.label_bytes() <= (old draft).segments.label_bytes()
  claim result.keeps_from((old draft).catalog)

  var segments = take draft.segments
  catalog = draft.catalog
  segments.drop_unused()
  var map = SourceMap.from_segments(segments)
  for source, details in catalog.by_name {
    invariant every name: Text {
      map.details_of(name)
        == if map.maps_to(name) and not _rest.has(name) {
          catalog.details_of(name)
        } else {
          Details {}
        }
    }

    map.add_details(source, details)
  }

  map
}

// Indexes the segments by their origins. No source has any details yet.
fn SourceMap.from_segments(take segments: Segments) -> SourceMap {
  proved require segments.is_closed() and segments.lists_just_what_it_uses()
  claim identical(result.segments, old segments) and result.details.is_empty()

  var by_origin = List<Entry>()
  for index, segment in segments.list {
    if segment.tag is some(tag) {
      by_origin.push(Entry { source: tag.source, position: tag.position(), segment: index })
    }
  }

  by_origin.sort_with((a, b) => a.is_before(b.source, b.position))
  SourceMap { segments, by_origin, details: Map() }
}

fn Entry.is_before(self, source: Size, position: Position) -> Bool {
  @source < source or (@source == source and @position.is_before(position))
}

// Returns where the output at this position came from, or none if it's untagged.
pub fn SourceMap.origin_at(self, position: Position) -> Origin? {
  claim result == @lookup(position)

  @segments.origin_at(position)
}

// What `origin_at` returns, for claims to use.
pub spec fn SourceMap.lookup(self, position: Position) -> Origin? { @segments.lookup(position) }

// Returns all the output that came from exactly this position in a source, in the output's order.
pub fn SourceMap.spans_from(self, source: Str, position: Position) -> List<Span> {
  claim every output: Position {
    result.any(span => span.has(output))
      == (@lookup(output) is some(origin)
        and origin.source == source
        and origin.line == position.line
        and origin.column == position.column)
  }

  claim every j in 0..result.size {
    every i in 0..j { result[i].start.is_before(result[j].start) }
  }

  @spans_between(source, position, position)
}

// Returns all the output that came from this line of a source, ordered by its column there.
pub fn SourceMap.spans_from_line(self, source: Str, line: Size) -> List<Span> {
  claim every output: Position {
    result.any(span => span.has(output))
      == (@lookup(output) is some(origin) and origin.source == source and origin.line == line)
  }

  claim @are_in_order(result)

  @spans_between(source, Position { line, column: 0 }, Position { line, column: Size.largest() })
}

// Chains this map through an earlier stage, whose output this map calls `source`. Origins in other
// sources stay as they are. The text and the mark of `source` are dropped, and the earlier stage's
// sources bring their own.
pub fn SourceMap.through(self, source: Str, earlier: SourceMap) -> SourceMap {
  claim every position: Position {
    result.lookup(position) == match @lookup(position) {
      some(origin) if origin.source == source => {
        earlier.lookup(Position { line: origin.line, column: origin.column })
      }
      other => other
    }
  }

  claim result.gathers(position => {
    if @lookup(position) is some(origin) and origin.source == source {
      earlier.details_at(origin.position())
    } else {
      @details_at(position)
    }
  })

  // A line that the earlier stage would show is never swapped for another, and only a clash hides
  // it.
  claim every position: Position {
    if @lookup(position) is some(origin)
        and origin.source == source
        and earlier.original_line(origin.position()) is some(line) {
      result.original_line(position) == line or result.details_at(position).content is :clash
    }
  }

  var stages = Map<Size, Carrier>()
  if @segments.sources.position(source) is some(id) { stages[id] = Carrier(earlier) }
  Routes { own: Carrier(self), stages }.retagged()
}

// Chains this map through the stages that made its sources, each under the name of its output. An
// origin goes back one stage at most, even if it arrives in a source that has one of those names.
pub fn SourceMap.through_all(self, stages: Map<Text, SourceMap>) -> SourceMap {
  claim every position: Position {
    result.lookup(position) == in_turn(@lookup(position), stages)
  }

  claim result.gathers(position => {
    if @lookup(position) is some(origin) and stages.has(origin.source) {
      stages[origin.source].details_at(origin.position())
    } else {
      @details_at(position)
    }
  })

  // Composing never makes up an origin for untagged text.
  claim every position: Position {
    if @lookup(position) is none { result.lookup(position) is none }
  }

  var by_index = Map<Size, Carrier>()
  for id in 0..@segments.sources.size {
    invariant every index: Size {
      identical(
        by_index.get(index),
        if index < id and stages.get(@segments.sources.key_at(index)) is some(earlier) {
          Carrier(earlier)
        } else {
          none
        },
      )
    }

    if stages.get(@segments.sources.key_at(id)) is some(earlier) { by_index[id] = Carrier(earlier) }
  }

  Routes { own: Carrier(self), stages: by_index }.retagged()
}

// Takes one stage's answer, and looks it up in the stage before.
pub spec fn in_turn(answer: Origin?, stages: Map<Text, SourceMap>) -> Origin? {
  origin = try answer
  if not stages.has(origin.source) { return origin }
  stages[origin.source].lookup(Position { line: origin.line, column: origin.column })
}

// Returns the map as Source Map version 3 JSON. `file` is the name of the output that it describes.
pub fn SourceMap.encode(self, file: Str? = none) -> Text {
  // A reader that follows the standard finds the same answer as this map, at every position. So
  // does one that searches back through lines. It finds each source's text and mark too, and no
  // source or name that no position has.
  claim any document: encoding.Document {
    json.spells(result, document)
      and document.version == 3
      and document.file == file
      and (every source: Text { document.sources.has(source) == @maps_to(source) })
      and (every name in document.names { @segments.uses_name(name) })
      and document.holds_details(at => @details_of(document.sources.get(at) else ""))
      and every position: Position { document.fields().gives(position, @lookup(position)) }
      and every position: Position { document.fields().suits_searching_back(position) }
  }

  encoding.to_json(@segments, @details, file)
}

// Reads Source Map version 3 JSON. It keeps the positions, sources, names, texts and marks, and no
// other field.
pub fn SourceMap.decode(encoded: Str) -> SourceMap fails decoding.DecodeError {
  claim succeeds
    == (json.decode<decoding.Document>(encoded) returns document and document.is_valid())
  claim if succeeds and json.decode<decoding.Document>(encoded) returns document {
    every position: Position { document.fields().gives(position, result.lookup(position)) }
  }

  // A source that's used has the meeting of the texts and marks that are listed under its name.
  claim if succeeds and json.decode<decoding.Document>(encoded) returns document {
    every name: Text {
      not result.maps_to(name)
        or document.gives_details(read_details(encoded), name, result.details_of(name))
    }
  }

  // A small map can't make it keep a lot of bytes in labels.
  claim if succeeds and json.decode<decoding.Document>(encoded) returns document {
    result.segments.label_bytes() <= decoding.label_bytes_allowed(document.sources, document.names)
  }

  SourceMap.of(decoding.from_json(encoded))
}

// Both ends are included.
fn SourceMap.spans_between(self, source: Str, first: Position, last: Position) -> List<Span> {
  require not last.is_before(first)
  claim every output: Position {
    result.any(span => span.has(output)) == is_between(@lookup(output), source, first, last)
  }

  claim @are_in_order(result)

  id = @segments.sources.position(source) else return []
  low = @by_origin.partition_point(entry => entry.is_before(id, first))
  high = @by_origin.partition_point(entry => not entry.is_after(id, last))
  spans = @by_origin[low..high].map(entry => @segments.span(entry.segment))

  // No span is wrong.
  prove every output: Position {
    every at in low..high {
      if spans[at - low].has(output) { is_between(@lookup(output), source, first, last) }
    }
  } by {
    tag_is_last_started(@segments.list, output, @by_origin[at].segment + 1)
  }

  // No span is missing.
  prove every output: Position {
    if is_between(@lookup(output), source, first, last) { spans.any(span => span.has(output)) }
  } by {
    tag_has_a_segment(@segments.list, output)
  }

  prove every at in low..high {
    @lookup(spans[at - low].start) is some(origin) and origin.position() == @by_origin[at].position
  } by {
    tag_is_last_started(@segments.list, spans[at - low].start, @by_origin[at].segment + 1)
  }

  spans
}

// Whether the spans go by their places in the source, and those from one place by the output's
// order.
pub spec fn SourceMap.are_in_order(self, spans: [Span]) -> Bool {
  every j in 0..spans.size {
    every i in 0..j {
      @lookup(spans[i].start) is some(a)
        and @lookup(spans[j].start) is some(b)
        and (a.line, a.column, spans[i].start.line, spans[i].start.column)
          < (b.line, b.column, spans[j].start.line, spans[j].start.column)
    }
  }
}

spec fn is_between(answer: Origin?, source: Str, first: Position, last: Position) -> Bool {
  answer is some(origin)
    and origin.source == source
    and not origin.position().is_before(first)
    and not last.is_before(origin.position())
}

fn Entry.is_after(self, source: Size, position: Position) -> Bool {
  @source > source or (@source == source and position.is_before(@position))
}
