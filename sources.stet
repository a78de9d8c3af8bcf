// A finished map's sources, with their texts and marks.

part of maps

// A clash is a source that was given different texts, so neither can be trusted.
pub type SourceText = missing | known(Text) | clash

// A debugger skips a source that's ignored.
pub data Source { name: Text, text: SourceText, is_ignored: Bool }

// Lists the sources that some position maps to, ordered by the bytes of their names.
pub fn SourceMap.sources(self) -> List<Source> {
  claim every name: Text { result.any(source => source.name == name) == @maps_to(name) }
  claim every i in 1..result.size { result[i - 1].name < result[i].name }
  claim every source in result {
    details = @details_of(source.name)
    source.is_ignored == details.is_ignored and match source.text {
      :missing => details.content is :missing
      :known(text) => details.text() == text
      :clash => details.content is :clash
    }
  }

  @segments.sources.keys().sorted().map(name => {
    details = @details_of(name)
    text: SourceText = match details.content {
      :missing => :missing
      :known(lines) => :known(lines.text)
      :clash => :clash
    }

    Source { name, text, is_ignored: details.is_ignored }
  })
}

// Returns the whole line that the output at this position came from, without its line break. That's
// none if the position is untagged, or if its source has no text or no such line.
pub fn SourceMap.source_line_at(self, position: Position) -> Text? {
  claim result?.bytes == @original_line(position)

  tag = try @segments.tag_at(position)
  :known(lines) = (try @details.get(tag.source)).content else return none
  lines.line(tag.line)
}

// What `source_line_at` returns, for claims to use.
pub spec fn SourceMap.original_line(self, position: Position) -> [u8]? {
  origin = try @lookup(position)
  :known(lines) = @details_of(origin.source).content else return none
  line_in(lines.text, origin.line)
}

// Returns a map in which this source has this text, or is a clash if it had a different one.
// Nothing changes unless some position maps to the source.
pub fn SourceMap.with_source_text(take self, source: Str, take text: Text) -> SourceMap {
  claim result.is_with(old self, source, Details.of_text(old text))

  @add_details(source, Details.of_text(text))
  self
}

// Returns a map in which this source is ignored, if some position maps to it.
pub fn SourceMap.with_source_ignored(take self, source: Str) -> SourceMap {
  claim result.is_with(old self, source, Details { is_ignored: true })

  @add_details(source, Details { is_ignored: true })
  self
}

// Returns a map with no texts and no clashes, to publish. It keeps the marks.
pub fn SourceMap.without_texts(take self) -> SourceMap {
  claim identical(result.segments, old @segments)
  claim every name: Text {
    result.details_of(name) == Details { is_ignored: (old self).details_of(name).is_ignored }
  }

  @details.retain((_, details) => details.is_ignored)
  for _, edit details in @details { details.content = :missing }
  self
}

internal fn SourceMap.details_of(self, source: Str) -> Details {
  id = @segments.sources.position(source) else return Details {}
  @details.get(id) else Details {}
}

internal fn SourceMap.details_by_index(self, id: Size) -> read Details? { @details.get(id) }

fn SourceMap.add_details(edit self, source: Str, details: Details) {
  claim @is_with(old self, source, details)

  if @segments.sources.position(source) is some(id) {
    @details[id] = @details_of(source).met(details)
  }
}

// What a map's details mean, for the claims.

pub spec fn SourceMap.maps_to(self, source: Str) -> Bool { @segments.maps_to(source) }

internal spec fn SourceMap.details_at(self, position: Position) -> Details {
  if @lookup(position) is some(origin) { @details_of(origin.source) } else { Details {} }
}

// Whether each source's details are the meeting of those that its positions had. That's the least
// that includes them all, so none is lost, no clash is made up, and their order doesn't matter.
internal spec fn SourceMap.gathers(self, had: pure fn(Position) -> Details) -> Bool {
  every name: Text, bound: Details {
    bound.includes(@details_of(name)) == every position: Position {
      if @lookup(position) is some(origin) and origin.source == name {
        bound.includes(had(position))
      }
    }
  }
}

// Whether it has the catalog's details for the sources that some position maps to, and no others.
internal spec fn SourceMap.keeps_from(self, catalog: Catalog) -> Bool {
  every name: Text {
    @details_of(name) == if @maps_to(name) { catalog.details_of(name) } else { Details {} }
  }
}

// Whether it only differs from the other map in that this source, if it's used, has met `details`.
internal spec fn SourceMap.is_with(self, before: SourceMap, source: Str, details: Details) -> Bool {
  identical(@segments, before.segments) and every name: Text {
    had = before.details_of(name)
    @details_of(name) == if name == source and @maps_to(name) { had.met(details) } else { had }
  }
}
