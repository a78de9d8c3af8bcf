// Looks a finished map up in both directions.

part of maps

// Returns where the output at this position came from, or none if it's untagged.
pub fn SourceMap.origin_at(self, position: Position) -> Origin? {
  claim result == @lookup(position)

  @segments.origin_at(position)
}

// What `origin_at` returns, for claims to use.
pub spec fn SourceMap.lookup(self, position: Position) -> Origin? { @segments.lookup(position) }

// Returns all the output that came from exactly this position in a source, in the output's order.
pub fn SourceMap.spans_from(self, source: Str, position: Position) -> List<Span> {
  claim every output: Position {
    result.any(span => span.has(output))
      == (@lookup(output) is some(origin)
        and origin.source == source
        and origin.line == position.line
        and origin.column == position.column)
  }

  claim every j in 0..result.size {
    every i in 0..j { result[i].start.is_before(result[j].start) }
  }

  @spans_between(source, position, position)
}

// Returns all the output that came from this line of a source, ordered by its column there.
pub fn SourceMap.spans_from_line(self, source: Str, line: Size) -> List<Span> {
  claim every output: Position {
    result.any(span => span.has(output))
      == (@lookup(output) is some(origin) and origin.source == source and origin.line == line)
  }

  claim @are_in_order(result)

  @spans_between(source, Position { line, column: 0 }, Position { line, column: Size.largest() })
}

// Both ends are included.
fn SourceMap.spans_between(self, source: Str, first: Position, last: Position) -> List<Span> {
  require not last.is_before(first)
  claim every output: Position {
    result.any(span => span.has(output)) == is_between(@lookup(output), source, first, last)
  }

  claim @are_in_order(result)

  id = @segments.sources.position(source) else return []
  low = @by_origin.partition_point(entry => entry.is_before(id, first))
  high = @by_origin.partition_point(entry => not entry.is_after(id, last))
  spans = @by_origin[low..high].map(entry => @segments.span(entry.segment))

  // No span is wrong.
  prove every output: Position {
    every at in low..high {
      if spans[at - low].has(output) { is_between(@lookup(output), source, first, last) }
    }
  } by {
    tag_is_last_started(@segments.list, output, @by_origin[at].segment + 1)
  }

  // No span is missing.
  prove every output: Position {
    if is_between(@lookup(output), source, first, last) { spans.any(span => span.has(output)) }
  } by {
    tag_has_a_segment(@segments.list, output)
  }

  prove every at in low..high {
    @lookup(spans[at - low].start) is some(origin) and origin.position() == @by_origin[at].position
  } by {
    tag_is_last_started(@segments.list, spans[at - low].start, @by_origin[at].segment + 1)
  }

  spans
}

// Whether the spans go by their places in the source, and those from one place by the output's
// order.
pub spec fn SourceMap.are_in_order(self, spans: [Span]) -> Bool {
  every j in 0..spans.size {
    every i in 0..j {
      @lookup(spans[i].start) is some(a)
        and @lookup(spans[j].start) is some(b)
        and (a.line, a.column, spans[i].start.line, spans[i].start.column)
          < (b.line, b.column, spans[j].start.line, spans[j].start.column)
    }
  }
}

spec fn is_between(answer: Origin?, source: Str, first: Position, last: Position) -> Bool {
  answer is some(origin)
    and origin.source == source
    and not origin.position().is_before(first)
    and not last.is_before(origin.position())
}
