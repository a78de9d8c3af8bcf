// A finished map, and its lookups.

import ./decoding
import ./encoding
import ./positions { Origin, Position, Span }
import ./segments { Segments }

// A tagged segment, under the place in a source that it came from.
data Entry { source: Size, position: Position, segment: Size }

pub type SourceMap { internal readonly segments: Segments, by_origin: List<Entry> }

internal fn SourceMap.of(take segments: Segments) -> SourceMap {
  var by_origin = List<Entry>()
  for index, segment in segments.list {
    if segment.tag is some(tag) {
      position = Position { line: tag.line, column: tag.column }
      by_origin.push(Entry { source: tag.source, position, segment: index })
    }
  }

  by_origin.sort_with((a, b) => a.is_before(b.source, b.position))
  SourceMap { segments, by_origin }
}

fn Entry.is_before(self, source: Size, position: Position) -> Bool {
  @source < source or (@source == source and @position.is_before(position))
}

// Returns where the output at this position came from, or none if it's untagged.
pub fn SourceMap.origin_at(self, position: Position) -> Origin? { @segments.origin_at(position) }

// Returns all the output that came from exactly this position in a source, in the output's order.
pub fn SourceMap.spans_from(self, source: Str, position: Position) -> List<Span> {
  @spans_between(source, position, position)
}

// Returns all the output that came from this line of a source, ordered by its column there.
pub fn SourceMap.spans_from_line(self, source: Str, line: Size) -> List<Span> {
  @spans_between(source, Position { line, column: 0 }, Position { line, column: Size.largest() })
}

// Chains this map through an earlier stage, whose output this map calls `source`. Origins in other
// sources stay as they are.
pub fn SourceMap.through(self, source: Str, take earlier: SourceMap) -> SourceMap {
  var stages = Map<Text, SourceMap>()
  stages[source] = earlier
  @through_all(stages)
}

// Chains this map through the stages that made its sources, each under the name of its output. An
// origin goes back one stage at most, even if it arrives in a source that has one of those names.
pub fn SourceMap.through_all(self, stages: Map<Text, SourceMap>) -> SourceMap {
  var composed = Segments()
  for segment in @segments.list {
    origin = segment.tag.map(tag => @segments.origin_of(tag))
    composed.mark(segment.start, traced(origin, stages))
  }

  SourceMap.of(composed)
}

fn traced(origin: Origin?, stages: Map<Text, SourceMap>) -> Origin? {
  known = try origin
  if stages.get(known.source) is some(earlier) {
    earlier.origin_at(known.position())
  } else {
    known
  }
}

// Returns the map as Source Map version 3 JSON. `file` is the name of the output that it describes.
pub fn SourceMap.encode(self, file: Str? = none) -> Text { encoding.to_json(@segments, file) }

// Reads Source Map version 3 JSON. It keeps the positions, sources and names, and no other field.
pub fn SourceMap.decode(encoded: Str) -> SourceMap fails decoding.DecodeError {
  SourceMap.of(decoding.from_json(encoded))
}

// Both ends are included.
fn SourceMap.spans_between(self, source: Str, first: Position, last: Position) -> List<Span> {
  id = @segments.sources.position(source) else return []
  low = @by_origin.partition_point(entry => entry.is_before(id, first))
  high = @by_origin.partition_point(entry => not entry.is_after(id, last))
  @by_origin[low..high].map(entry => @segments.span(entry.segment))
}

fn Entry.is_after(self, source: Size, position: Position) -> Bool {
  @source > source or (@source == source and position.is_before(@position))
}
