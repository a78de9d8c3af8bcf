// A finished map, and how a draft becomes one. Its public methods are in the parts.

part lookups, sources, retagging, map_json

import json
import ./carrying { Carrier }
import ./decoding
import ./decoding_details { read_details }
import ./details { Catalog, Details }
import ./drafts { Draft }
import ./encoding
import ./lines { line_in }
import ./positions { Origin, Position, Span }
import ./routes { Routes }
import ./segments { Segments, covers, tag_has_a_segment, tag_in, tag_is_last_started }

// A tagged segment, under the place in a source that it came from.
data Entry { source: Size, position: Position, segment: Size }

pub type SourceMap {
  internal readonly segments: Segments,
  by_origin: List<Entry>,
  details: Map<Size, Details>,  // By the source's index in `segments`.
}
  claim @by_origin.sorted((a, b) => a.is_before(b.source, b.position))
  claim @segments.is_closed()
  claim ties_are_in_output_order(@by_origin)
  claim every entry in @by_origin { describes(entry, @segments) }
  claim every index, segment in @segments.list {
    segment.tag is none or any entry in @by_origin { entry.segment == index }
  }

  // An unused file is never shipped, and nor is its name.
  claim @segments.lists_just_what_it_uses()
  claim every id, _ in @details { id < @segments.sources.size }

spec fn describes(entry: Entry, segments: Segments) -> Bool {
  entry.segment < segments.list.size
    and segments.list[entry.segment].tag is some(tag)
    and tag.source == entry.source
    and entry.position == Position { line: tag.line, column: tag.column }
}

spec fn ties_are_in_output_order(entries: [Entry]) -> Bool {
  every j in 0..entries.size {
    every i in 0..j {
      if entries[i].source == entries[j].source and entries[i].position == entries[j].position {
        entries[i].segment < entries[j].segment
      }
    }
  }
}

internal fn SourceMap.of(take draft: Draft) -> SourceMap {
  proved require draft.segments.is_closed()
  claim every position: Position {
    result.lookup(position) == (old draft).segments.lookup(position)
  }

  claim result.segments.label_bytes() <= (old draft).segments.label_bytes()
  claim result.keeps_from((old draft).catalog)

  var segments = take draft.segments
  catalog = draft.catalog
  segments.drop_unused()
  var map = SourceMap.from_segments(segments)
  for source, details in catalog.by_name {
    invariant every name: Text {
      map.details_of(name)
        == if map.maps_to(name) and not _rest.has(name) {
          catalog.details_of(name)
        } else {
          Details {}
        }
    }

    map.add_details(source, details)
  }

  map
}

// Indexes the segments by their origins. No source has any details yet.
fn SourceMap.from_segments(take segments: Segments) -> SourceMap {
  proved require segments.is_closed() and segments.lists_just_what_it_uses()
  claim identical(result.segments, old segments) and result.details.is_empty()

  var by_origin = List<Entry>()
  for index, segment in segments.list {
    if segment.tag is some(tag) {
      by_origin.push(Entry { source: tag.source, position: tag.position(), segment: index })
    }
  }

  by_origin.sort_with((a, b) => a.is_before(b.source, b.position))
  SourceMap { segments, by_origin, details: Map() }
}

fn Entry.is_before(self, source: Size, position: Position) -> Bool {
  @source < source or (@source == source and @position.is_before(position))
}

fn Entry.is_after(self, source: Size, position: Position) -> Bool {
  @source > source or (@source == source and position.is_before(@position))
}
